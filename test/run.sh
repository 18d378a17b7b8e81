#!/bin/sh
# Runs the built program, $PROGRAM, on a list the size of a city's.
set -e

expect_line() {
  grep -qxF -- "$1" out || { echo "expected '$1', but got: $(cat out)"; exit 1; }
}

cat > city.json <<'END'
{"lists": [{
  "name": "City", "band": "C", "position": 5001,
  "bands": [
    {"name": "A", "waiting": 1000, "arrivals": {"5": 50, "10": 50}},
    {"name": "B", "waiting": 4000, "arrivals": {"10": 30, "20": 40, "30": 30}},
    {"name": "C", "waiting": 20000}
  ],
  "vacancies": {"120": 30, "150": 40, "200": 30},
  "withdrawal_percent": 1.5, "decline_percent": 20,
  "promotions": [{"after_months": 24, "to": "B", "passes": "nobody"}]
}]}
END

"$PROGRAM" city.json > out
expect_line '  Position 5001 in band C, with 10,000 people ahead.'
expect_line '  Plan for a wait of 47 to 50 months, though it could be longer.'

# The table has 60 months, and its chance never falls.
awk '/^ *[0-9]+ +[0-9.]+%$/ { if ($2 + 0 < last) fell = 1; last = $2 + 0; rows++ }
  END { exit fell || rows != 60 }' out

"$PROGRAM" - --months 12 < city.json > out
expect_line '  No date can be given with 90% confidence.'
