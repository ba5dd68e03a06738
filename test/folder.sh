#!/bin/sh
# Saves slides on a real disk, among things that a fake one can't stand in for.
set -eu

printf 'red red red blue\nred red red red\n' > patches

# Saves slides in the folder $2, with any further options, and checks that the exit code is $1.
save() {
  expected_code=$1
  shift
  code=0
  "$PROGRAM" patches --grid 2x1 --slides "$@" 2> err || code=$?
  [ "$code" = "$expected_code" ] || { echo "$*: exit code $code: $(cat err)"; exit 1; }
}

# The folder can be reached by a link. A slide that she has linked to keeps what it had.
save 0 term/week/
ln -s term/week latest
ln latest/002.svg kept.svg
cp kept.svg copy.svg
save 0 latest --limit 0
[ "$(ls -A term/week | xargs)" = '001.svg 002.svg' ]
cmp kept.svg copy.svg

# A pipe isn't read, and a link isn't followed, even to a slide.
mkfifo latest/003.svg
ln -s ../../kept.svg latest/004.svg
save 2 latest
grep -q 003.svg err
save 0 latest --limit 0
[ -p latest/003.svg ]
rm latest/003.svg
save 2 latest
grep -q 004.svg err
[ -L latest/004.svg ]
cmp kept.svg copy.svg

# A refusal doesn't make the folder.
save 2 refused --ask 7
[ ! -e refused ]

save 3 patches
save 3 patches/lesson
