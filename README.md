# Taxi fare from a trip

This library and its small command check a disputed taxi fare against what the car recorded. They replay timed odometer readings through a meter that charges by distance when the car moves quickly, and by time when it crawls. Then they add tolls, zone charges and extras, and substitute any fixed fare. [NOTES.md](NOTES.md) has the finer rules.

## Check a disputed fare

You need two JSON files: a tariff, such as [examples/tariff.json](examples/tariff.json), and the car's record of the trip. This is [examples/trip.json](examples/trip.json):

```json
{
  "distance_unit": "km",
  "readings": [
    {"at": "2027-01-07T21:55:00Z", "odometer": 48210.0},
    {"at": "2027-01-07T21:57:00Z", "odometer": 48211.1},
    {"at": "2027-01-07T21:59:30Z", "odometer": 48211.2},
    {"at": "2027-01-07T22:02:00Z", "odometer": 48212.7}
  ],
  "start_zone": "center",
  "crossings": [{"at": "2027-01-07T22:01:00Z", "into": "suburbs"}],
  "extras": {"Bag": 2}
}
```

Say that the passenger paid 14.00. In this folder, build the command with `stet build src/taxi-fare/main.stet -o tmp/taxi-fare`, and run it:

```console
$ tmp/taxi-fare examples/tariff.json examples/trip.json --charged 14.00
Pickup    center   2027-01-07 21:55:00 GMT  48210.000 km
Drop-off  suburbs  2027-01-07 22:02:00 GMT  48212.700 km

Rate   By            From      Until        km  Steps  Each  Meter
day    opening fare                                           3.00
day    distance      21:55:00  21:57:00  1.100      2  0.40   3.80
day    time          21:57:00  21:59:30  0.100      2  0.40   4.60
day    distance      21:59:30  22:00:00  0.300      2  0.40   5.40
night  distance      22:00:00  22:02:00  1.200      6  0.40   7.80

Meter               7.80
Tunnel              2.50
Congestion charge   1.50
Bag, 2 at 0.50      1.00
Total GBP          12.80

Charged 14.00, which is 1.20 too much.
```

Each row after the opening fare is a *leg*, which has one rate and is charged either by time or by distance. A *step* is one rise of the meter.

- `--steps` also lists when and where each step was charged.
- `--margin 5` lets `--charged` be off, either way, by 5% of the metered fare. A fixed fare has no margin.
- `--until 2027-01-07T21:59:30Z` prices the trip as if the record stopped then, for a meter that was left running. If the car's place then can only be estimated, the receipt says so.

The exit code is 1 if the charge is off by more than any margin, 2 if the input is refused, 3 if output is lost, and otherwise 0.

**If the car rounds its odometer down,** say to tenths, add `"odometer_tick": 0.1` to the trip. Otherwise the log looks like stops and dashes, which overstates the fare. Each reading then stands for a range, up to one tick further, and the trip is priced as the *steadiest drive*. On a plot of distance against time, that's a string pulled tight from the first reading to the last, both as recorded, through all the other ranges.

## The files

A trip's times are RFC 3339, and its `crossings` and `extras` are optional. Money has up to two decimal places, and distances and seconds have up to six. An unknown field is refused. These are a tariff's fields, where ? marks one that's optional.

| Field | Meaning |
|-|-|
| `currency`, `distance_unit`, `time_zone` | These are like `GBP`, `km` or `mi`, and `Europe/London`. |
| `zones` | This names every zone. The car is in one at a time. |
| `rates` | Each is `{name, zones?, hours?, opening_fare, allowance?, step}`. The `allowance` is the distance that the opening fare pays for. |
| a rate's `step` | In `{price, distance, seconds}`, the price buys that distance, or that time when crawling. |
| a rate's `hours` | Each is `{from?, until?, days?, dates?}`, in local time, with days from `mon` to `sun`. Hours may run past midnight, and belong to the day on which they begin. |
| `charge_steps`? | This is `when_completed` by default, or `when_begun` for a tariff that says "or part thereof". |
| `tolls`? | Each is `{name, from?, to, price}`, and is charged at every such crossing. |
| `zone_charges`? | Each is `{name, zone, on?, price}`, and is charged once, on a `visit` (the default), `pickup` or `dropoff`. |
| `extras`? | Each is `{name, price}`, and is charged as often as the trip says. |
| `fixed_fares`? | Each is `{name, from, to, both_ways?, price, includes?}`, and goes by the zones of the pickup and the drop-off. `includes` names the charges that it pays for. |

## Use the library

In your own project, run `stet add DIR cabs/taxi_fare`, with this folder as DIR. The library does no input or output, and fails with a reason if it refuses a trip.

```stet
import json
import cabs/taxi_fare { Tariff, Trip }

pub fn show(tariff_json: Str, trip_json: Str) {
  tariff = json.decode_strict<Tariff>(tariff_json)
  receipt = taxi_fare.replay(tariff, json.decode_strict<Trip>(trip_json))
  Console.print(taxi_fare.receipt_text(receipt))
  receipt.each_step(step => Console.print("{step.reading.at}: {step.fare}"))
}
```

[taxi_fare.stet](taxi_fare.stet) lists the whole interface, including `replay_until` and the margin.

## Limits

- **A trip may last at most 168 hours.** Between any two readings, the odometer may gain at most 1 km plus 5 km a minute, or 1 mile plus 3 miles a minute. A wrong reading within those limits is priced as if it were true.
- **The car is taken to keep one speed between two readings,** so a sparse log misses stops, and can give a lower fare than an honest meter did.
- **`--until` between two readings can charge for some later driving,** if the car stood and then sped off. To avoid that, give the earlier reading's time. A fault later in the record still gets the trip refused.
- **With a tick, the fare tends to be low.** On simulated town drives in tenths of a km, it was about 5% low when they were logged each second, and 15% when each minute.
- **A tick can also overstate the fare.** It can move distance to a dearer rate. Even at one rate, it can charge for up to a tick's distance too much, since the first and last readings are taken as exact.
- **A log that wavers on a zone's edge pays the toll each time.**
- **A step such as a ninth of a mile can't be written exactly,** so a whole mile can be a step out. Round it up for `when_begun` (0.111112), and down for `when_completed` (0.111111).
- **A margin can hide a small wrong charge.**
- **A rate that can never apply isn't always noticed.** It's refused as *hidden* only if each of its zones has an earlier rate with no `hours`.
- **The time zones are built in.** If a country changes its clocks, the wrong rate can be used until the program is built with newer ones.
- **Very many changes of rate are slow.** A week of readings, one a second, takes about half a second and 400 MB. Time can grow as the square of the changes that fall between readings. With readings at odd microseconds, that week took 0.6 s with 10,000 changes, 10 s with 100,000, and a minute with one each second.

## What's proved

The proofs begin at a `Tariff` and a `Trip`, and end at the `Receipt`, its meter's list of steps and its margin. They're about the *drive* that's rebuilt from the readings, which may not be what the car really did.

- **The drive is as recorded, or with a tick the steadiest.** It never goes backward.
- **No moment is charged for both time and distance.** Each is in exactly one leg, which is charged by time just if the drive is slower than one step's distance in one step's time.
- **Each moment has the first rate that's for the car's zone and the local time.** The first moment's rate gives the opening fare and the allowance. Deleting an item from one of a rate's lists never makes it apply more widely.
- **The meter rises only in whole steps, and never falls.** Its list of steps has each one in order.
- **A part of a step is carried over exactly when the rate changes.** Each leg is worth an exact fraction of its rate's steps. Their sum, less the allowance in the first rate's steps, is rounded down, or up for `when_begun`.
- **An extra reading exactly along a stretch of constant speed never changes the fare.**
- **The bill has every toll, zone charge and extra that's owed, and no others.** The total is those plus the meter. If the journey has a fixed fare, that replaces the meter and the charges that it includes.
- **The margin is its percentage of the metered fare, rounded down,** or nothing with a fixed fare. A charge is within it just when it's no further than that from the total.
- **With a time to stop at, all this holds for the shorter trip.** No later crossing is charged for, nor is any reading beyond the first that's at or after that time. The drop-off is marked as an estimate just when it's between two readings with different odometers.
- **A record that can't be true is refused.** It needs a reading, neither time nor the odometer may run backward or pass the limits above, and no moment may have two different readings. Crossings have to be in order, within the trip, and each into a different zone. A time to stop at has to be within the record.
- **So is a trip that the tariff can't price,** because of its unit, an unknown zone or extra, or a moment before the drop-off that no rate covers.
- **So is a faulty tariff.** That's one that names an unknown time zone, zone or charge, gives two zones, rates or charges one name, or has two fixed fares for one journey, a toll from a zone to itself, a hidden rate or an empty list in a rate.
- **Any other trip gets a receipt, unless its amounts are huge.** For example, that's proved for up to a day and 1,000 km, if the step prices add up to at most a million, and the opening fares, fixed fares and charges owed to at most a trillion.
- **Pricing always finishes, and never panics,** unless it runs out of memory, or of stack on very large integers.

## What's only tested

Reading the files and the options, the printed text, the reason given for a refusal, the exit codes, large inputs and adding the library to another program all have example tests. The times above were measured by hand. These rules are tried on generated trips:

- At one rate, no other drive that fits, from the first reading to the last, costs less than the steadiest. Nor does a larger tick or an earlier drop-off then raise the metered fare.
- Multiplying every distance by one factor never changes the fare.
- Each step reaches the caller, with the right moment and odometer reading.
- Listing the steps and printing don't panic.

In case a claim misstates its rule, the fare, the steadiest drive, the rates, the bill and the limits on a trip are also compared with simple models that share no code with the library.
