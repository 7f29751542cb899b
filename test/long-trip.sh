#!/bin/sh
# Runs the built program on a reading every second for a week, with the most work for each: the car
# stops and starts at every reading, and the rate changes twice a day.
set -eu

# A package's scripts start in its folder, and have to build its command.
folder=$(mktemp -d)
trap 'rm -rf "$folder"' EXIT
export PROGRAM="$folder/taxi-fare"
stet build src/taxi-fare/main.stet -o "$PROGRAM"
cd "$folder"

cat > tariff.json <<'END'
{
  "currency": "GBP", "distance_unit": "km", "time_zone": "Europe/London", "zones": ["city"],
  "rates": [
    {
      "name": "night", "hours": [{"from": "18:00", "until": "06:00"}], "opening_fare": 4,
      "step": {"price": 0.30, "distance": 0.2, "seconds": 40}
    },
    {"name": "day", "opening_fare": 3, "step": {"price": 0.20, "distance": 0.25, "seconds": 60}}
  ]
}
END

awk 'BEGIN {
  print "{\"distance_unit\": \"km\", \"start_zone\": \"city\", \"readings\": ["
  for (t = 0; t <= 7 * 86400; t++) {
    printf "%s{\"at\": \"2027-01-%02dT%02d:%02d:%02dZ\", \"odometer\": %.2f}\n", (t ? "," : ""),
      1 + int(t / 86400), int(t / 3600) % 24, int(t / 60) % 60, t % 60, int(t / 2) / 100
  }
  print "]}"
}' > trip.json

# Each rate has 151,200 seconds of standing and 1,512 km. That's 3,780 + 7,560 night steps and
# 2,520 + 6,048 day steps, so the fare is 4 + 11,340 * 0.30 + 8,568 * 0.20.
"$PROGRAM" tariff.json trip.json --steps --charged 5119.60 > out
tail -n 1 out | grep -q '^19908 .* 5119\.60 '
