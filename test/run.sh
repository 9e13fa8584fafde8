#!/bin/sh
# Tries the built program, $PROGRAM, in an empty folder.
set -eu

"$PROGRAM" --help | grep -q usage

"$PROGRAM" > printed
"$PROGRAM" --out saved
cmp printed saved

code=0
"$PROGRAM" --length 0 2> error || code=$?
[ "$code" = 2 ]
grep -q -- '--length must be' error
