# Taxi fare from a trip

A library that checks a disputed taxi fare against what the car recorded, and a small command that drives it. It replays timed odometer readings through a meter that charges by distance when the car moves quickly and by time when it crawls. Then it adds tolls, zone charges and extras, and substitutes any fixed fare. [NOTES.md](NOTES.md) has the decisions that the spec left open.

## The command

Build it with `stet build`, and then:

    $ tmp/main examples/tariff.json examples/trip.json --charged 14.00
    Pickup    center   2027-01-07 21:55:00 GMT  48210.000 km
    Drop-off  suburbs  2027-01-07 22:02:00 GMT  48212.700 km

    Rate   By            From      Until        km  Steps  Each  Meter
    day    opening fare                                           3.00
    day    distance      21:55:00  21:57:00  1.100      2  0.40   3.80
    day    time          21:57:00  21:59:30  0.100      2  0.40   4.60
    day    distance      21:59:30  22:00:00  0.300      2  0.40   5.40
    night  distance      22:00:00  22:02:00  1.200      6  0.40   7.80

    Meter               7.80
    Tunnel              2.50
    Congestion charge   1.50
    Bag, 2 at 0.50      1.00
    Total GBP          12.80

    Charged 14.00, which is 1.20 too much.

`--steps` also lists when and where each step of the meter was charged. The exit code is 1 if `--charged` differs from the total, 2 if the input is refused, and otherwise 0, unless output is lost.

## The library

`fare.replay` takes a `Tariff` and a `Trip`, and returns a `Receipt` or fails with the reason. It does no input or output. From a module in src/:

```stet
import json
import ./fare { Trip }
import ./printing
import ./tariff { Tariff }

pub fn show(tariff_json: Str, trip_json: Str) {
  prices = json.decode_strict<Tariff>(tariff_json)
  receipt = fare.replay(prices, json.decode_strict<Trip>(trip_json))
  Console.print(printing.receipt_text(receipt))
  receipt.each_step(step => Console.print("{step.reading.at}: {step.fare}"))
}
```

## The files

[examples/](examples) has one of each. Money has up to two decimal places, and distances and seconds up to six. An unknown field is refused. Fields marked ? are optional.

| A trip's field | Meaning |
|-|-|
| `distance_unit` | `km` or `mi`, the same as the tariff's |
| `readings` | `{at, odometer}`, in order. Times are RFC 3339. Speed is taken to be constant between two readings |
| `start_zone` | The zone of the pickup. The car is in one zone at a time |
| `crossings`? | `{at, into}`, in order |
| `extras`? | A count for each extra's name |

| A tariff's field | Meaning |
|-|-|
| `currency`, `distance_unit`, `time_zone` | Such as `GBP`, `km` and `Europe/London` |
| `zones` | Every zone's name |
| `rates` | `{name, zones?, hours?, opening_fare, allowance?, step}`. At each moment, the first that applies is used. `allowance` is the distance that the opening fare pays for |
| a rate's `step` | `{price, distance, seconds}`: the price of that distance, or of that time when crawling |
| a rate's `hours` | A list of `{from?, until?, days?, dates?}` in local time. They may run past midnight, and belong to the day on which they begin. A time that's left out is midnight, and days are `mon` to `sun` |
| `charge_steps`? | `when_completed`, the default, or `when_begun` for a tariff that says "or part thereof" |
| `tolls`? | `{name, from?, to, price}`, charged at every such crossing |
| `zone_charges`? | `{name, zone, on?, price}`, charged once, on a `visit` (the default), `pickup` or `dropoff` |
| `extras`? | `{name, price}`, charged for each one |
| `fixed_fares`? | `{name, from, to, both_ways?, price, includes?}`, by the zones of the pickup and drop-off. `includes` names the charges that it pays for |

## What's proved

These hold for every trip that gets a receipt.

- **No moment is charged for both time and distance.** Each moment of the trip is in exactly one leg, which has one basis. A leg earns no more steps than its own time or distance pays for, apart from one that was partly run up before it.
- **The meter rises only in whole steps, and never falls.** Its fare is the opening fare plus a whole number of each leg's step price.
- **An extra reading along a stretch of constant speed changes nothing** on the receipt.
- **The count toward the next step loses nothing and gains nothing,** whatever amounts and step sizes it's given, and no step is counted early or left uncounted. That the meter gives it the right ones is only tested.
- **The total is the fixed fare or else the meter, plus the receipt's lines.** Each line is its count times its price, or nothing if it's marked as included.
- **The readings are accepted exactly when they're possible:** there is at least one, neither time nor the odometer runs backward, and no moment has two different readings.

## What's only tested

- The rate and the basis that each leg gets, the allowance, and the time and running fare of each listed step. These are compared with a simple meter that runs a second at a time, on generated tariffs and trips.
- Weekdays, dates and clock changes, which charges and fixed fare apply, the checks on tariffs and crossings, reading the files and printing. These have example tests.
- Size. A week of readings, one a second, takes about a second and under 400 MB.

Some indexes and internal preconditions are checked at run time. Time zones come from a copy of the tz database that's built into the program.
