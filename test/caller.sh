#!/bin/sh
# Adds the library to another program, as a taxi company would, and runs that program.
set -eu

library=$PWD
folder=$(mktemp -d)
trap 'rm -rf "$folder"' EXIT

stet new "$folder/caller" tool empty
cd "$folder/caller"
stet add "$library" cabs/taxi_fare
cp "$library/examples/tariff.json" "$library/examples/trip.json" src

cat > src/main.stet <<'END'
import json
import cabs/taxi_fare { Tariff, Trip }

const tariff_json: Str = embed "tariff.json"
const trip_json: Str = embed "trip.json"

fn main() {
  prices = json.decode_strict<Tariff>(tariff_json)
  receipt = taxi_fare.replay(prices, json.decode_strict<Trip>(trip_json))
  Console.print(taxi_fare.receipt_text(receipt))
}
END

stet run src/main.stet > out
grep -q '^Total GBP  *12\.80$' out
