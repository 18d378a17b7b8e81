#!/bin/sh
# Checks that the built program, $PROGRAM, is never silent for long, whatever makes a run slow, and
# that it says it's still working only when that's due.
set -e

notice='waitodds: still working, and this may take minutes'

now_ms() { date +%s%3N; }

fail() { echo "$1"; exit 1; }

# Runs the program on a file for long enough to see a second notice, if there were one. It leaves
# standard error's first line in FILE.first, the wait for it in FILE.ms and the rest in FILE.rest.
watch_run() {
  began=$(now_ms)
  timeout 11 "$PROGRAM" "$@" 2>&1 > "$1.out" | {
    read -r line || true
    echo $(($(now_ms) - began)) > "$1.ms"
    echo "$line" > "$1.first"
    cat > "$1.rest"
  }
}

expect_notice() {
  ms=$(cat "$1.ms")
  [ "$(cat "$1.first")" = "$notice" ] || fail "$1: after $ms ms, got '$(cat "$1.first")'"
  [ "$ms" -ge 5000 ] && [ "$ms" -le 7000 ] || fail "$1: the notice came after $ms ms"
  [ ! -s "$1.rest" ] || fail "$1: after the notice, got $(cat "$1.rest")"
}

# Any run that isn't warned of either prints its report within seconds, or gets the notice.
expect_report_or_notice() {
  if [ -s "$1.out" ] && [ -z "$(cat "$1.first")" ] && [ "$(cat "$1.ms")" -le 7000 ]; then return; fi
  expect_notice "$1"
}

# Prints a list where the household is in the last band, and moves up one band at a time. It takes
# a name, the bands above, the number waiting in each, their arrivals, the position, the vacancies,
# the months between promotions and any changes.
climbing() {
  bands='' promotions=''
  for rank in $(seq "$2"); do
    bands="$bands{\"name\": \"$rank\", \"waiting\": $3, \"arrivals\": $4}, "
    promotions="$promotions${promotions:+, }{\"after_months\": $((rank * $7)),
      \"to\": \"$(($2 + 1 - rank))\", \"passes\": \"lower_bands\"}"
  done

  echo "{\"name\": \"$1\", \"bands\": [$bands{\"name\": \"Own\", \"waiting\": 1000}],
    \"band\": \"Own\", \"position\": $5, \"vacancies\": $6, \"promotions\": [$promotions],
    \"withdrawal_percent\": 1.5, \"decline_percent\": 20, \"changes\": [$8]}"
}

file_of() { echo "{\"lists\": [$1]}"; }

# Its chance creeps up toward 25%, which takes more places to settle with every month.
nobody_ahead() {
  echo '{"name": "'"$1"'", "band": "B", "position": 1, "vacancies": {"0": 80, "1": 20},
    "bands": [{"name": "A", "waiting": 0, "arrivals": {"0": 50, "1": 50}},
    {"name": "B", "waiting": 1}], "withdrawal_percent": 0, "decline_percent": 0}'
}

# Sets $drawn to one of its arguments, the same way on every run.
seed=1
draw() {
  seed=$(((seed * 1103515245 + 12345) % 2147483648))
  shift $((seed / 65536 % $#))
  drawn=$1
}

few='{"0": 95, "1": 5}'
many='{"0": 40, "1": 40, "2": 20}'
scarce='{"0": 50, "1": 50}'
plenty='{"2": 20, "4": 40, "6": 30, "8": 10}'
block='{"name": "Block", "from": 24, "until": 24, "extra_homes": {"0": 50, "500": 50}}'

file_of "$(climbing Town 7 1 "$few" 2 "$scarce" 6)" > eight-ahead
file_of "$(climbing Town 3 50 "$many" 50 "$plenty" 12)" > three-promotions
file_of "$(climbing Town 2 125 "$many" 250 "$plenty" 36 "$block")" > big-block
file_of "$(nobody_ahead Town)" > nobody-ahead
for name in eight-ahead three-promotions big-block; do watch_run $name & done
watch_run nobody-ahead --months 3000
wait
for name in eight-ahead three-promotions big-block nobody-ahead; do expect_notice $name; done

# These are drawn from lists that aren't large, some quick and some slow.
for at in $(seq 10); do
  draw 2 4 8 && bands=$drawn
  draw 0 1 10 50 && waiting=$drawn
  draw "$few" "$many" && arrivals=$drawn
  draw 1 10 100 && position=$drawn
  draw "$scarce" "$plenty" && vacancies=$drawn
  draw 1 6 24 && step=$drawn
  draw '' "$block" && changes=$drawn
  draw 24 60 600 && months=$drawn
  list=$(climbing Town "$bands" "$waiting" "$arrivals" "$position" "$vacancies" "$step" "$changes")
  file_of "$list" > drawn-$at
  watch_run drawn-$at --months "$months" &
done

wait
for at in $(seq 10); do expect_report_or_notice drawn-$at; done

# The five seconds are for all of the lists together, though each of these is quick.
others=$(for at in $(seq 999); do nobody_ahead "Town $at" && echo ,; done)
file_of "$others$(nobody_ahead Town)" > quick
watch_run quick --months 600 &

# One large list's warning does for the whole file, even if another list is the slow one.
large=$(climbing Large 1 0 "$few" 502 "$scarce" 12)
file_of "$(climbing Town 7 1 "$few" 2 "$scarce" 6), $large" > warned
watch_run warned &

# Waiting for the file doesn't count, and nor does waiting for the reader of a long report.
example=$(dirname "$0")/../examples/two-lists.json
{ sleep 8 && cat "$example"; } | "$PROGRAM" - > slow-writer.out 2> slow-writer.errors &
file_of "$(climbing Town 0 0 "$few" 1 '{"1": 100}' 0)" > certain
"$PROGRAM" certain --months 12000 2> slow-reader.errors | { sleep 8 && cat > slow-reader.out; }
wait

expect_notice quick
errors=$(cat warned.first warned.rest)
[ "$errors" = 'waitodds: Large is a large list, so this may take minutes' ] || fail "warned: $errors"
for name in slow-writer slow-reader; do
  [ -s $name.out ] && [ ! -s $name.errors ] || fail "$name: got '$(cat $name.errors)', or no report"
done

# A pause makes a run slow on any machine. Its report is the same, even if the notice is lost.
paused_run() {
  "$PROGRAM" nobody-ahead --months 1200 > "$1.out" 2> "$2" &
  sleep 0.3 && kill -STOP $! && sleep 5 && kill -CONT $!
  wait $! || fail "$1: exited with $?"
}

paused_run told told.errors &
told=$!
paused_run untold /dev/full &
untold=$!
"$PROGRAM" nobody-ahead --months 1200 > usual.out
wait $told
wait $untold
[ "$(cat told.errors)" = "$notice" ] || fail "told: got '$(cat told.errors)'"
cmp told.out usual.out
cmp untold.out usual.out
