#!/bin/sh
# Runs the built program, $PROGRAM, on a list the size of a city's.
set -e

expect_line() {
  grep -qxF -- "$1" out || { echo "expected '$1', but got: $(cat out)"; exit 1; }
}

cp "$(dirname "$0")/city.json" .

"$PROGRAM" city.json > out
expect_line '  Position 5001 in band C, with 10,000 people ahead.'
expect_line '  Plan for a wait of 47 to 50 months, though it could be longer.'

# The table has 60 months, and its chance never falls.
awk '/^ *[0-9]+ +[0-9.]+%$/ { if ($2 + 0 < last) fell = 1; last = $2 + 0; rows++ }
  END { exit fell || rows != 60 }' out

"$PROGRAM" city.json --even-chance > even
sed '/even chance or better by the end of month 49\.$/d' even | cmp - out
mv even out
expect_line "  There's an even chance or better by the end of month 49."

"$PROGRAM" - --months 12 < city.json > out
expect_line '  No date can be given with 90% confidence.'
