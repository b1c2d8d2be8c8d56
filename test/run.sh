#!/bin/sh
# Tests the output and exit codes of the built program, $PROGRAM. It runs in an empty folder.
set -eu

"$PROGRAM" --help | grep -q usage

"$PROGRAM" C4 D4 E4 G4 D4 --seed 7 > printed.svg
"$PROGRAM" "C4 D4 E4 G4 D4" --seed 7 --out saved.svg
cmp printed.svg saved.svg

code=0
"$PROGRAM" C4 D4 2> err || code=$?
[ "$code" = 2 ]
grep -q 'five or six notes' err

# This melody is more than a day long. The page is kept, and no part of a WAV file is left.
code=0
"$PROGRAM" C4 D4 E4 G4 D4 --echoes 20000 --seed 1 --out long.svg --sound long.wav 2> err || code=$?
[ "$code" = 2 ]
grep -q 'too long for a WAV file' err
[ -s long.svg ]
[ ! -e long.wav ]
