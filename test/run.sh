#!/bin/sh
# Tests the output and exit codes of the built program, $PROGRAM. It runs in an empty folder.
set -eu

"$PROGRAM" --help | grep -q usage

"$PROGRAM" C4 D4 E4 G4 D4 --seed 7 > printed.svg
"$PROGRAM" "C4 D4 E4 G4 D4" --seed 7 --out saved.svg
cmp printed.svg saved.svg

code=0
"$PROGRAM" C4 D4 2> err || code=$?
[ "$code" = 2 ]
grep -q 'five or six notes' err
