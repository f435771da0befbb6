#!/bin/sh
# Runs the built program, $PROGRAM, on the example.
set -e
example=$(dirname "$0")/../example

"$PROGRAM" "$example/permit.json" "$example/stage-times.csv" "$example/readings.csv" \
  "$example/warnings.csv" > report.txt
diff "$example/report.txt" report.txt

code=0
"$PROGRAM" "$example/permit.json" "$example/stage-times.csv" "$example/readings.csv" \
  "$example/warnings.csv" > /dev/full 2> errors.txt || code=$?
test "$code" = 3
grep -q 'the report is incomplete' errors.txt
