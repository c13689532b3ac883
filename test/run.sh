#!/bin/sh
# Runs the built program, $PROGRAM, on the example. It starts in an empty folder.
set -eu

example=$(dirname "$0")/../example
cp "$example/tanks.csv" "$example/verbs.txt" "$example/deck.log" "$example/soundings.log" .

code=0
"$PROGRAM" --tanks tanks.csv --verbs verbs.txt deck.log > out || code=$?
diff "$example/report.txt" out
[ "$code" = 1 ] || { echo "expected exit code 1 for the findings, but got $code"; exit 1; }

head -n 4 deck.log > clean.log
"$PROGRAM" --tanks tanks.csv --verbs verbs.txt clean.log > out
grep -qxF '4 entries read: 2 transfers, 0 unresolved, 0 levels out of range, 0 soundings, 0 off.' out

code=0
"$PROGRAM" --tanks tanks.csv --verbs verbs.txt soundings.log > out || code=$?
diff "$example/soundings-report.txt" out
[ "$code" = 1 ] || { echo "expected exit code 1 for a sounding that is off, but got $code"; exit 1; }

if [ -w /dev/full ]; then
  code=0
  "$PROGRAM" --tanks tanks.csv --verbs verbs.txt clean.log > /dev/full 2> err || code=$?
  [ "$code" = 3 ] || { echo "expected exit code 3 for a lost report, but got $code"; exit 1; }
fi
