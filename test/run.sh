#!/bin/sh
# Runs the built program, $PROGRAM, over two mornings. It starts in an empty folder.
set -eu

cat > monday.json <<'BOOK'
{
  "holdings": [{"boat": "Pia", "stock": "cod/4a", "kg": 30}],
  "offers": [{"boat": "Pia", "stock": "cod/4a", "kg": 30, "price": 2}],
  "landings": [{"boat": "Ada", "stock": "cod/4a", "kg": 50, "form": "whole"}]
}
BOOK

"$PROGRAM" monday.json > monday.txt
grep -q '^Pia  *60.00$' monday.txt

"$PROGRAM" --output next monday.json > tuesday.json
"$PROGRAM" < tuesday.json > tuesday.txt
grep -q '^Loans: none$' tuesday.txt
grep -q '^Ada  *cod/4a  *20.000$' tuesday.txt

# A book that was cut short mustn't look as if it was saved.
if [ -w /dev/full ]; then
  status=0
  "$PROGRAM" --output next monday.json > /dev/full 2> lost.txt || status=$?
  [ "$status" = 3 ]
  grep -q 'the output is incomplete' lost.txt
fi
