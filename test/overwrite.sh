#!/bin/sh
# However the list of patches comes in, and whatever --out calls it, the list is left as it was.
# Any other file is replaced by the animation.
set -eu

printf 'red red red blue\nred red red red\n' > original

# Runs the program on the file `list`, which it reads by way of $1, with $2 as --out.
run() {
  case $1 in
    redirect) "$PROGRAM" - --grid 2x1 --out "$2" < list ;;
    pipe) cat list | "$PROGRAM" - --grid 2x1 --out "$2" ;;
    named-redirect) "$PROGRAM" /dev/stdin --grid 2x1 --out "$2" < list ;;
    named-pipe) cat list | "$PROGRAM" /dev/stdin --grid 2x1 --out "$2" ;;
    *) "$PROGRAM" "$1" --grid 2x1 --out "$2" ;;
  esac
}

failed=0
for input in list soft hard redirect pipe named-redirect named-pipe; do
  for out in list ./list "$PWD/list" soft hard other new; do
    rm -f list soft hard new
    cp original list
    ln -s list soft
    ln list hard
    tr r R < original > other  # It has the list's size.

    code=0
    run "$input" "$out" 2> err || code=$?
    case $out in
      other | new) [ "$code" = 0 ] && grep -q '^<svg ' "$out" ;;
      *) [ "$code" = 2 ] && grep -q 'would overwrite' err && cmp -s original "$out" ;;
    esac && cmp -s original list || { echo "$input to $out: exit code $code"; failed=1; }
  done
done

exit "$failed"
