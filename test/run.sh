#!/bin/sh
# Runs the built program, $PROGRAM, on the example.
set -e
example=$(dirname "$0")/../example

"$PROGRAM" "$example/permit.json" "$example/stage-times.csv" "$example/readings.csv" \
  "$example/warnings.csv" > report.txt
diff "$example/report.txt" report.txt

code=0
"$PROGRAM" "$example/permit.json" "$example/stage-times.csv" "$example/readings.csv" \
  "$example/warnings.csv" > /dev/full 2> errors.txt || code=$?
test "$code" = 3
grep -q 'the report is incomplete' errors.txt

"$PROGRAM" "$example/permit.json" "$example/stage-times.csv" "$example/readings.csv" \
  "$example/warnings.csv" --drops "$example/drops.csv" --at "2027-07-09 22:15" > report.txt
grep -qx '  Desk overall: 91.9 dB steady, 94.8 dB at most' report.txt
