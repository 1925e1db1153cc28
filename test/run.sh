#!/bin/sh
# Runs the built program, $PROGRAM, on the example.
set -eu

cp "$(dirname "$0")/../examples/nativity.txt" play.txt

code=0
"$PROGRAM" play.txt --sheet -o sheet.txt || code=$?
test "$code" = 1
grep -q 'of 24 roles cast among 9 performers' sheet.txt
