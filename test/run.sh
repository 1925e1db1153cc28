#!/bin/sh
# Runs the built program, $PROGRAM, on the example.
set -eu

cp "$(dirname "$0")/../examples/nativity.txt" play.txt

# The example has one conflict and one cut role, so each run exits with 1.
run() {
  code=0
  "$PROGRAM" "$@" 2> errors || code=$?
  test "$code" = 1
}

run play.txt --sheet > sheet.txt
grep -q '23 of 24 roles cast among 9 performers, including 4 of 4 leads' sheet.txt
grep -q '^Guard is cut$' sheet.txt
grep -q "Sam: Guard and Balthazar are on stage together in Herod's Court." sheet.txt

run play.txt -o chart.svg
diff - errors <<END
doubling: Conflict: Walter can't be fixed as Old Shepherd
END

# The same play always gets the same chart.
run - < play.txt > again.svg
cmp chart.svg again.svg
