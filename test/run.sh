#!/bin/sh
# Runs the built program, $PROGRAM, on a small oasis and on the example.
set -eu

printf 'source spring, usual 100 L/min, travel 10 min\ngarden Aicha, from spring, travel 5 min\n' > layout
printf '2027-03-01\n06:00 flow 1 L/s\n06:00 open Aicha\n07:00 no change\n' > log
"$PROGRAM" layout log > out
grep -qF '2027-03-01 06:15 to 07:00  2,700 L' out

# README.md quotes this report, and its settlement.
example=$(dirname "$0")/../example
"$PROGRAM" "$example/oasis.txt" "$example/log.txt" > out
diff "$example/report.txt" out
"$PROGRAM" --settle "$example/oasis.txt" "$example/log.txt" > out
diff "$example/settlement.txt" out

# Output that can't be written exits with 3.
status=0
"$PROGRAM" layout log >&- 2> err || status=$?
test "$status" = 3
grep -qF 'the output is incomplete' err
