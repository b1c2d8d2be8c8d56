#!/bin/sh
# Tests the output and exit codes of the built program, $PROGRAM. It runs in an empty folder.
set -eu

"$PROGRAM" --help > help
grep -q usage help
grep -q -e '--echoes .*(1 to 100)' help
grep -q -e '--near-misses .* to plant: more may come by chance, even with 0 (0 to 100)' help
grep -q -e '--rhythm LENGTHS .*q (quarter)' help
grep -q -e '--first-beat N .*beat' help
grep -q -e '--rhythm e,e,q,q,q,h --meter 3/4 --first-beat 3' help
grep -q -e '--cadence .*walking down five notes to home' help
grep -q 'clef is bass if the middle of the range is below middle C, so a higher --range' help

"$PROGRAM" C4 D4 E4 G4 D4 --seed 7 > printed.svg
"$PROGRAM" "C4 D4 E4 G4 D4" --seed 7 --out saved.svg
cmp printed.svg saved.svg

code=0
"$PROGRAM" C4 D4 2> err || code=$?
[ "$code" = 2 ]
grep -q 'five or six notes' err

# The key doesn't replace a worksheet that's printed to the same file.
code=0
"$PROGRAM" C4 D4 E4 G4 D4 --key puzzle.svg > puzzle.svg 2> err || code=$?
[ "$code" = 2 ]
grep -q -e '--key names the same file' err
[ "$(grep -c 'Answer key' puzzle.svg)" = 0 ]

# The most copies, each a whole range from the next, make about the longest sound. It fits in a WAV.
{
  "$PROGRAM" C0 C0 C0 D0 B9 B9 --upside-down --range C0-B9 --meter 3/4 --seed 1 \
    --echoes 100 --near-misses 100 --out long.svg --sound /dev/stdout
  touch finished
} | wc -c > size
[ -e finished ]
[ "$(cat size)" -gt 500000000 ]

# So does one with long notes in its rhythm.
{
  "$PROGRAM" C0 C0 C0 D0 B9 B9 --upside-down --range C0-B9 --rhythm w,w,w,w,w,e --seed 1 \
    --echoes 100 --near-misses 100 --out long.svg --key key.svg --sound /dev/stdout
  touch finished-in-rhythm
} | wc -c > size
[ -e finished-in-rhythm ]
[ "$(cat size)" -gt 500000000 ]
