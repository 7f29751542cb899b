#!/bin/sh
# Tests the output and exit codes of the built command.
set -eu

# A package's scripts start in its folder, and have to build its command.
folder=$(mktemp -d)
trap 'rm -rf "$folder"' EXIT
export PROGRAM="$folder/taxi-fare"
stet build src/taxi-fare/main.stet -o "$PROGRAM"
examples=$PWD/examples
readme=$PWD/README.md
cd "$folder"

# Runs a command, saves what it prints in the files out and err, and checks its exit code.
expect_exit() {
  expected_code=$1
  shift
  code=0
  "$@" > out 2> err || code=$?
  if [ "$code" != "$expected_code" ]; then
    echo "$*: expected exit code $expected_code, but got $code: $(cat err)"
    exit 1
  fi
}

expect_text() {
  grep -qF -- "$2" "$1" || { echo "expected '$2' in $1, but got: $(cat "$1")"; exit 1; }
}

# Runs a command, which has to give this reason and print no receipt.
expect_refusal() {
  reason=$1
  shift
  expect_exit 2 "$@"
  expect_text err "$reason"
  [ ! -s out ] || { echo "$*: expected no output, but got: $(cat out)"; exit 1; }
}

cat > tariff.json <<'END'
{
  "currency": "USD", "distance_unit": "mi", "time_zone": "America/New_York", "zones": ["city"],
  "rates": [
    {"name": "standard", "opening_fare": 3, "step": {"price": 0.70, "distance": 0.2, "seconds": 60}}
  ]
}
END

# Five steps for the mile, and two for the wait.
cat > trip.json <<'END'
{
  "distance_unit": "mi", "start_zone": "city",
  "readings": [
    {"at": "2027-01-07T09:00:00-05:00", "odometer": 100},
    {"at": "2027-01-07T09:03:00-05:00", "odometer": 101},
    {"at": "2027-01-07T09:05:30-05:00", "odometer": 101}
  ]
}
END

expect_exit 0 "$PROGRAM" tariff.json trip.json --steps
expect_text out 'Total USD  7.90'
expect_text out '7  09:05:00'

expect_exit 1 "$PROGRAM" tariff.json trip.json --charged 8.60
expect_text out '0.70 too much'

expect_exit 1 "$PROGRAM" tariff.json trip.json --charged 7.20
expect_text out '0.70 too little'

# README.md shows just the example trip, and just what the command prints for it.
sed -n '/^```json/,/^```$/p' "$readme" | sed '1d;$d' | diff - "$examples/trip.json"
expect_exit 1 "$PROGRAM" "$examples/tariff.json" "$examples/trip.json" --charged 14.00
sed -n '/^\$ tmp/,/^```$/p' "$readme" | sed '1d;$d' | diff - out

# A tick and a margin.
expect_exit 0 "$PROGRAM" "$examples/tariff.json" "$examples/coarse-trip.json" --charged 7.30 --margin 5
expect_text out 'Charged 7.30, which is 0.30 over, and within the margin of 0.35.'

# A passenger who got out sooner.
expect_exit 1 "$PROGRAM" "$examples/tariff.json" "$examples/trip.json" --until 2027-01-07T21:59:30Z --charged 12.80
expect_text out 'The record runs on until 2027-01-07 22:02:00 GMT.'
expect_text out 'Charged 12.80, which is 5.70 too much.'

sed '/12:06:00/s/1\.0/0.95/' "$examples/coarse-trip.json" > backward.json
expect_refusal 'readings[2] is lower' "$PROGRAM" "$examples/tariff.json" backward.json

# A receipt that was lost mustn't look like a verdict on the amount.
if [ -c /dev/full ]; then
  expect_exit 3 sh -c '"$PROGRAM" tariff.json trip.json --charged 7.20 > /dev/full'
  expect_text err 'the output is incomplete'
fi

sed 's/"odometer": 101/"odometer": 600/' trip.json > wild.json
expect_refusal 'too fast: readings[1]' "$PROGRAM" tariff.json wild.json

# This gets one second of processor time. Replaying its 8,000 years of nights would take longer.
sed 's/2027-01-07T22:02/9999-01-01T00:00/' "$examples/trip.json" > endless.json
expect_refusal 'too long' sh -c 'ulimit -t 1; "$PROGRAM" "$1" endless.json' sh "$examples/tariff.json"

expect_exit 2 "$PROGRAM" tariff.json missing
expect_text err 'no such file or folder'

expect_exit 0 "$PROGRAM" --help
expect_text out usage
