#!/bin/sh
# Runs the built program on a reading every second for a week, with the most work for each: the car
# stops and starts at every reading, and the rate changes twice a day.
set -eu

# A package's scripts start in its folder, and have to build its command.
folder=$(mktemp -d)
trap 'rm -rf "$folder"' EXIT
export PROGRAM="$folder/taxi-fare"
stet build src/taxi-fare/main.stet -o "$PROGRAM"
examples=$PWD/examples
cd "$folder"

cat > tariff.json <<'END'
{
  "currency": "GBP", "distance_unit": "km", "time_zone": "Europe/London", "zones": ["city"],
  "rates": [
    {
      "name": "night", "hours": [{"from": "18:00", "until": "06:00"}], "opening_fare": 4,
      "step": {"price": 0.30, "distance": 0.2, "seconds": 40}
    },
    {"name": "day", "opening_fare": 3, "step": {"price": 0.20, "distance": 0.25, "seconds": 60}}
  ]
}
END

# Writes trip.json, given some more of its fields, and a formula for the odometer after t seconds.
write_trip() {
  awk -v fields="$1" 'BEGIN {
    print "{" fields "\"distance_unit\": \"km\", \"start_zone\": \"city\", \"readings\": ["
    for (t = 0; t <= 7 * 86400; t++) {
      printf "%s{\"at\": \"2027-01-%02dT%02d:%02d:%02dZ\", \"odometer\": %.6f}\n", (t ? "," : ""),
        1 + int(t / 86400), int(t / 3600) % 24, int(t / 60) % 60, t % 60, '"$2"'
    }
    print "]}"
  }' > trip.json
}

# Each rate has 151,200 seconds of standing and 1,512 km. That's 3,780 + 7,560 night steps and
# 2,520 + 6,048 day steps, so the fare is 4 + 11,340 * 0.30 + 8,568 * 0.20.
write_trip '' 'int(t / 2) / 100'
"$PROGRAM" tariff.json trip.json --steps --charged 5119.60 > out
tail -n 1 out | grep -q '^19908 .* 5119\.60 '

# A slow search for the steadiest drive would need more processor time than this.
run_quickly() { (ulimit -t 5; "$PROGRAM" tariff.json trip.json "$@" > out); }

# The last hour is at the night rate, with 45 steps for standing and 90 for its 18 km.
run_quickly --until 2027-01-07T23:00:00Z --charged 5079.10

# With its tick, that trip is a steady 18 km/h, so the fare is 4 + 7,560 * 0.30 + 6,048 * 0.20.
write_trip '"odometer_tick": 0.01, ' 'int(t / 2) / 100'
run_quickly --charged 3481.60
run_quickly --until 2027-01-07T23:00:00Z --charged 3454.60

# This car gains speed all week, so the drive has many corners, and none is certain until thousands
# of readings later. It follows the tops of the ranges, and stops crawling after 41,666 seconds.
write_trip '"odometer_tick": 1, ' 'int(t * t / 20) / 1000000'
run_quickly
grep -q '^day  *distance  *11:34:26  *18:00:00  *123\.149 ' out

# This one is the same in reverse, so the drive follows the bottoms.
write_trip '"odometer_tick": 1, ' 'int(t * (14 * 86400 - t) / 20) / 1000000'
run_quickly
grep -q '^day  *distance  *06:00:00  *12:25:34  *123\.149 ' out

# Here the readings come at odd microseconds, and the car enters or leaves the country between two
# of them every minute. Its 10,080 exact places mustn't slow the other legs. The fare is from a
# separate model, worked to 60 decimal places.
cp "$examples/tariff.json" tariff.json
awk 'function at(t, micros) {
  return sprintf("\"at\": \"2027-01-%02dT%02d:%02d:%02d.%06dZ\"",
    1 + int(t / 86400), int(t / 3600) % 24, int(t / 60) % 60, t % 60, micros)
}
BEGIN {
  print "{\"distance_unit\": \"km\", \"start_zone\": \"suburbs\", \"readings\": ["
  for (t = 0; t < 7 * 86400; t++)
    printf "%s{%s, \"odometer\": %.2f}\n", (t ? "," : ""), at(t, t * t % 399989), int(t / 2) / 100
  print "], \"crossings\": ["
  for (t = 1; t < 7 * 86400; t += 60)
    printf "%s{%s, \"into\": \"%s\"}\n", (t > 1 ? "," : ""), at(t, 500000),
      (t % 120 == 1 ? "country" : "suburbs")
  print "]}"
}' > trip.json
run_quickly --charged 9366.10
