#!/bin/sh
# Checks that the built program, $PROGRAM, warns of a large list while its forecast is still going.
set -e

# With a promotion that overtakes people, the city's list takes minutes.
sed 's/"nobody"/"lower_bands"/' "$(dirname "$0")/city.json" > city.json

mkfifo errors
timeout 60 "$PROGRAM" city.json > out 2> errors &
running=$!
trap 'kill "$running"' EXIT

read -r line < errors || { echo "expected a warning, but got none"; exit 1; }
[ "$line" = 'waitodds: City is a large list, so this may take minutes' ] ||
  { echo "expected a warning, but got: $line"; exit 1; }
[ ! -s out ] || { echo "the warning came after the report"; exit 1; }
