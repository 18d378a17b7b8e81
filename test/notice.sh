#!/bin/sh
# Checks that the built program, $PROGRAM, says that it's still working when a run is slow.
set -e

notice='waitodds: still working, and this may take minutes'

now_ms() { date +%s%3N; }

fail() { echo "$1"; exit 1; }

# Runs the program on a file for long enough to see a second notice, if there were one. It leaves
# standard error's first line in FILE.first, the time until then in FILE.ms and the rest in FILE.rest.
watch_run() {
  began=$(now_ms)
  timeout 11 "$PROGRAM" "$@" 2>&1 > "$1.out" | {
    read -r line || true
    echo $(($(now_ms) - began)) > "$1.ms"
    echo "$line" > "$1.first"
    cat > "$1.rest"
  }
}

expect_notice() {
  ms=$(cat "$1.ms")
  [ "$(cat "$1.first")" = "$notice" ] || fail "$1: after $ms ms, got '$(cat "$1.first")' and no notice"
  [ "$ms" -ge 5000 ] && [ "$ms" -le 7000 ] || fail "$1: the notice came after $ms ms"
  [ ! -s "$1.rest" ] || fail "$1: after the notice, got $(cat "$1.rest")"
}

# Prints a list where the household is in the last band, and moves up one band at a time. It takes
# a name, the bands above, the number waiting in each, their arrivals, the position, the vacancies
# and the months between promotions.
climbing() {
  bands='' promotions=''
  for rank in $(seq "$2"); do
    bands="$bands{\"name\": \"$rank\", \"waiting\": $3, \"arrivals\": $4}, "
    promotions="$promotions${promotions:+, }{\"after_months\": $((rank * $7)),
      \"to\": \"$(($2 + 1 - rank))\", \"passes\": \"lower_bands\"}"
  done

  echo "{\"name\": \"$1\", \"bands\": [$bands{\"name\": \"Own\", \"waiting\": 1000}],
    \"band\": \"Own\", \"position\": $5, \"vacancies\": $6, \"promotions\": [$promotions],
    \"withdrawal_percent\": 1.5, \"decline_percent\": 20}"
}

file_of() { echo "{\"lists\": [$1]}"; }

file_of "$(climbing Town 7 1 '{"0": 95, "1": 5}' 2 '{"0": 50, "1": 50}' 6)" > eight-ahead
watch_run eight-ahead
expect_notice eight-ahead
