#!/bin/sh
# Runs a long search and a large quilt through the built program.
set -eu

# Too few sides differ for any layout, and there are far too many orders to try them all.
for _ in $(seq 25); do echo 'red red red navy'; done > hopeless
"$PROGRAM" hopeless --grid 5x5 --limit 3000000 --out long.svg 2> report
grep -q '^Undecided' report
grep -q '= 3,000,000 steps$' report
test "$(wc -c < long.svg)" -lt 1000000

# Unturned, each patch's red top meets a red bottom, so the search never gets past the first row.
"$PROGRAM" hopeless --grid 5x5 --no-turns --limit 3000000 --out long.svg 2> report
grep -q '^Undecided' report
grep -q '= 3,000,000 steps$' report

"$PROGRAM" hopeless --grid 5x5 --limit 300000 --slides long --ask 150000 2> report
grep -q 'asks step 150,000' report

"$PROGRAM" hopeless --grid 5x5 --limit 300000 --slides long --ask 1-300000 2> report && exit 1
grep -q '600,002 slides' report

# This is the most slides that there can be.
"$PROGRAM" "$(dirname "$0")/../examples/sampler.txt" --grid 3x3 --limit 997 --time 1h --slides long 2> report
grep -q 'Slide 999 of 999' long/999.svg

for patch in $(seq 2500); do echo "a$patch b$patch c$patch d$patch"; done > many
"$PROGRAM" many --grid 50x50 --time 1h --out large.svg 2> report
grep -q '^2,500 shown + 0 summarized' report
