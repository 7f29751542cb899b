# Taxi fare from a trip

A library that checks a disputed taxi fare against what the car recorded, and a small command that drives it. It replays timed odometer readings through a meter that charges by distance when the car moves quickly and by time when it crawls. Then it adds tolls, zone charges and extras, and substitutes any fixed fare. [NOTES.md](NOTES.md) has the decisions that the spec left open.

## The command

Build it with `stet build src/taxi-fare/main.stet -o tmp/taxi-fare`, and then:

    $ tmp/taxi-fare examples/tariff.json examples/trip.json --charged 14.00
    Pickup    center   2027-01-07 21:55:00 GMT  48210.000 km
    Drop-off  suburbs  2027-01-07 22:02:00 GMT  48212.700 km

    Rate   By            From      Until        km  Steps  Each  Meter
    day    opening fare                                           3.00
    day    distance      21:55:00  21:57:00  1.100      2  0.40   3.80
    day    time          21:57:00  21:59:30  0.100      2  0.40   4.60
    day    distance      21:59:30  22:00:00  0.300      2  0.40   5.40
    night  distance      22:00:00  22:02:00  1.200      6  0.40   7.80

    Meter               7.80
    Tunnel              2.50
    Congestion charge   1.50
    Bag, 2 at 0.50      1.00
    Total GBP          12.80

    Charged 14.00, which is 1.20 too much.

The times above the legs show any part of a second, as in `12:05:00.4`, while legs and steps drop it. `--steps` also lists when and where each step of the meter was charged. The exit code is 1 if `--charged` differs from the total by more than any margin, 2 if the input is refused, 3 if output is lost, and otherwise 0.

## A coarse odometer, and a margin

Real cars log the odometer rounded down, often to a tenth of a km. Taken as exact, such a log is all stops and dashes, which overstates the fare. This trip gives `"odometer_tick": 0.1`, and would cost 7.40 without it:

    $ tmp/taxi-fare examples/tariff.json examples/coarse-trip.json --charged 7.30 --margin 5
    Pickup    suburbs  2027-01-07 12:00:00 GMT  0.000 km
    Drop-off  suburbs  2027-01-07 12:07:00 GMT  2.000 km
    Priced as the steadiest drive for an odometer tick of 0.1 km.

    Rate  By            From      Until        km  Steps  Each  Meter
    day   opening fare                                           3.00
    day   distance      12:00:00  12:01:00  1.000      2  0.40   3.80
    day   time          12:01:00  12:06:00  0.100      5  0.40   5.80
    day   distance      12:06:00  12:07:00  0.900      3  0.40   7.00

    Meter      7.00
    Total GBP  7.00

    Charged 7.30, which is 0.30 over, and within the margin of 0.35.

**The tick** is a distance from 0 to 1, in the trip's unit. It says that the car was at least as far as each reading, and at most one tick further. Readings needn't be multiples of it. The trip is then priced as the *steadiest drive* that fits. Plot distance against time, and pull a string tight from the first reading to the last, both as recorded, through every other reading's range. Legs, steps and the car's place at a change of rate all follow that string. A record is still refused by its readings as recorded.

**The margin** says how far off a charge may be, either way. `--margin` is a percentage from 0 to 100, with up to two decimal places. It needs `--charged`, and works with or without a tick. The margin is that percentage of the metered fare, opening fare included, rounded down to a hundredth. Tolls, zone charges and extras add nothing to it, and with a fixed fare it's 0.00.

Both have their limits:

- **The steadiest drive misses short stops, so its fare tends to be low.** On simulated town drives, logged in tenths of a km, it was about 5% low when they were logged each second, and 15% when each minute.
- **Where the rate changes, a tick can also raise the fare,** since it can move distance to the dearer rate.
- **A margin can hide a small wrong charge.**

## A meter that was left running

`--until TIME` prices the trip as if the record stopped at that time, which is written as a reading's is. Here the passenger of the first example got out at 21:59:30:

    $ tmp/taxi-fare examples/tariff.json examples/trip.json --until 2027-01-07T21:59:30Z --charged 12.80
    Pickup    center  2027-01-07 21:55:00 GMT  48210.000 km
    Drop-off  center  2027-01-07 21:59:30 GMT  48211.200 km
    The record runs on until 2027-01-07 22:02:00 GMT.

    Rate  By            From      Until        km  Steps  Each  Meter
    day   opening fare                                           3.00
    day   distance      21:55:00  21:57:00  1.100      2  0.40   3.80
    day   time          21:57:00  21:59:30  0.100      2  0.40   4.60

    Meter              4.60
    Congestion charge  1.50
    Bag, 2 at 0.50     1.00
    Total GBP          7.10

    Charged 12.80, which is 5.70 too much.

Tolls, zone charges and any fixed fare are those of the shorter trip, with a crossing at just that time counted. Extras are charged in full. `--steps`, `--charged` and `--margin` all go by the shorter trip. The time of the last reading changes nothing, and one before the first reading or after the last is refused.

- **Between two readings, the drop-off's odometer is an estimate.** The car is taken to keep a constant speed from one to the next, so if it stood and then sped off, a share of that is charged. Unless the two have the same odometer, the receipt says so, and gives the earlier one: `The drop-off's odometer is an estimate. The last reading before it is 2.000 km, at 2027-01-07 12:05:00 GMT.` To avoid an estimate, give that reading's time.
- **The whole record is still checked.** One that contradicts itself, is too fast or too long, or names an unknown zone is refused, even if the fault comes later.

## The library

`taxi_fare.replay` takes a `Tariff` and a `Trip`, and returns a `Receipt` or fails with the reason. It does no input or output. [taxi_fare.stet](taxi_fare.stet) lists the whole interface. In your own project, run `stet add DIR cabs/taxi_fare`, with this folder as DIR and any scope in place of `cabs`. Then:

```stet
import json
import cabs/taxi_fare { Tariff, Trip }

pub fn show(tariff_json: Str, trip_json: Str) {
  prices = json.decode_strict<Tariff>(tariff_json)
  receipt = taxi_fare.replay(prices, json.decode_strict<Trip>(trip_json))
  Console.print(taxi_fare.receipt_text(receipt))
  receipt.each_step(step => Console.print("{step.reading.at}: {step.fare}"))
}
```

A `Trip` has an `odometer_tick`, as its file does. `taxi_fare.margin_amount(receipt, 5)` is a margin of 5% as money, and `taxi_fare.is_within_margin(receipt, charged, 5)` says whether a charge is within it. `taxi_fare.verdict(receipt, charged, 5)` puts that in words.

`taxi_fare.replay_until(prices, trip, got_out)` prices a trip up to a `Moment`, as `--until` does. The receipt's `record_end` is the time of the record's last reading. Its `estimated_from` is the last reading before the drop-off if the drop-off's odometer is an estimate, and otherwise none.

Between two readings, the car can be between two millionths of the unit. The fare goes by its exact place. A `Reading` on a receipt is rounded down, and the `beyond` of the receipt's `trace`, or of a leg's `stretch`, is the fraction of a millionth by which it really ends further on.

## The files

[examples/](examples) has samples of both. Money has up to two decimal places, and distances and seconds up to six. An unknown field is refused. Fields marked ? are optional.

| A trip's field | Meaning |
|-|-|
| `distance_unit` | `km` or `mi`, the same as the tariff's |
| `readings` | `{at, odometer}`, in order. Times are RFC 3339. Speed is taken to be constant between two readings. With no tick, each is taken as exact |
| `odometer_tick`? | How far the car may have been beyond each reading, from 0, the default, to 1 |
| `start_zone` | The zone of the pickup. The car is in one zone at a time |
| `crossings`? | `{at, into}`, in order |
| `extras`? | A count for each extra's name |

| A tariff's field | Meaning |
|-|-|
| `currency`, `distance_unit`, `time_zone` | Such as `GBP`, `km` and `Europe/London` |
| `zones` | Every zone's name |
| `rates` | `{name, zones?, hours?, opening_fare, allowance?, step}`. At each moment, the first that applies is used. `allowance` is the distance that the opening fare pays for at this rate. If the rate changes, what's left is carried over as steps |
| a rate's `step` | `{price, distance, seconds}`: the price of that distance, or of that time when crawling |
| a rate's `hours` | A list of `{from?, until?, days?, dates?}` in local time. They may run past midnight, and belong to the day on which they begin. A time that's left out is midnight, and days are `mon` to `sun`. With both `days` and `dates`, a day has to be in both. `days`, `dates` and a rate's `zones` and `hours` restrict nothing if they're left out. If one is given but empty, the tariff is refused |
| `charge_steps`? | `when_completed`, the default, or `when_begun` for a tariff that says "or part thereof" |
| `tolls`? | `{name, from?, to, price}`, charged at every such crossing. If `from` is the same as `to`, the tariff is refused |
| `zone_charges`? | `{name, zone, on?, price}`, charged once, on a `visit` (the default), `pickup` or `dropoff` |
| `extras`? | `{name, price}`, charged for each one |
| `fixed_fares`? | `{name, from, to, both_ways?, price, includes?}`, by the zones of the pickup and drop-off. `includes` names the charges that it pays for |

A tariff is refused if one of its rates is *hidden*: each zone that it's for has an earlier rate with no `hours`. A rate with no `zones` is for all of the tariff's zones. A rate that's hidden only with the help of rates that have `hours` isn't noticed, and never applies.

## The limits on a trip

These are the same for every tariff, and apply with a fixed fare too. A trip that's exactly at a limit is priced.

- **Speed.** Between any two readings, next to each other or not, the odometer may gain at most 1 km plus 5 km a minute, pro rata. For a trip in miles, it's 1 mile plus 3 miles a minute. The spare km or mile allows for the tick of a coarse odometer. The refusal names the earliest reading that's too far beyond an earlier one.
- **Length.** The last reading may be at most 168 hours of elapsed time after the first.

A wrong reading within these limits isn't noticed, and is priced as if it were true.

## What's proved

These hold for every receipt that `replay` or `replay_until` returns. The *drive* is the car's movement as it's rebuilt from the readings.

- **With no tick, the drive is as recorded. With one, it's the steadiest.** That runs from the first reading to the last, never goes backward, and is within every reading's range. It speeds up only at the top of a range, and slows only at the bottom of one.
- **No moment is charged for both time and distance.** Each moment is in exactly one leg, which ends exactly where the drive puts the car. The leg is charged by time if the drive is slower than one step's distance in one step's time, and otherwise by distance.
- **Each moment has the right rate:** the first that's for the car's zone and the local time, by its hours, days and dates. The opening fare and the allowance are those of the first moment's rate.
- **The meter has exactly the steps that its legs add up to, so a part of a step is carried over when the rate changes.** Count each leg's time or unrounded distance as an exact fraction of its own rate's step, add them up, and take off the allowance, counted in the first rate's steps. After every leg, the steps so far are that sum rounded down, or up for `when_begun`, and none while it's negative.
- **The meter rises only in whole steps, and never falls.** From the opening fare, each leg adds its steps at its price. The meter's list of single steps has each one in order, one step's price above the one before, and ends at the meter's fare.
- **An extra reading along a stretch of constant speed changes nothing** on the receipt, with a tick or without, except whether the drop-off is an estimate, and from which reading. It has to be exactly on the way between the readings on either side. One that's been rounded can change the fare.
- **The bill has every toll, zone charge and extra that's owed, and no others,** each with its count and the tariff's price. It has a fixed fare just when the tariff has one from the pickup's zone to the drop-off's, and no journey has two.
- **The total is the fixed fare or else the meter, plus the receipt's lines.** Each line is its count times its price, or nothing if there's a fixed fare that lists it as included.
- **The margin is its percentage of the metered fare, rounded down, or nothing with a fixed fare.** A charge is within it just when it differs from the total by no more than that. So the right charge always is, and with a fixed fare no other is.

These hold when a trip is priced up to the time at which the passenger got out.

- **The record is cut at that time, and the rules above hold for the shorter trip.** It keeps the first reading, those before that time at which the speed changes, and the crossings up to and at that time. It ends exactly where the readings put the car then. Giving the last reading's time changes nothing.
- **If there's a reading at just that time, nothing that the car did later is charged for.** Later readings and crossings can get the record refused, but change nothing on its receipt except when the record ends.
- **If that time is between two readings, the later of the two counts as well.** So the passenger can be charged for a share of the distance that the car covered after they got out.
- **The receipt marks the drop-off as an estimate just when it's between two readings with different odometers,** and has the earlier of them as it was recorded.

These hold for every tariff and trip, with or without a tick or a time to stop at.

- **A record that contradicts itself is refused.** There has to be a reading, neither time nor the odometer may run backward, and no moment may have two different readings. Crossings have to be in order, within the trip, and each into a different zone.
- **So is a trip that's too fast or too long** by the limits above, and a time that's outside the record.
- **So is a trip that the tariff can't price:** one in another unit, with an unknown zone or extra, or with a moment of the priced part that no rate covers.
- **So is a faulty tariff:** one that names an unknown time zone, zone or charge, gives two zones, rates or charges the same name, or has fixed fares that overlap, a toll from a zone to itself, a hidden rate, or a rate with an empty list of `zones`, `hours`, `days` or `dates`.
- **Any other trip gets a receipt, unless its amounts are huge.** For example, that's proved for a trip of up to a day and 1,000 km or miles, if the rates' step prices add up to at most a million, and the opening fares, fixed fares and charges owed to at most a trillion.
- **Deleting an item from a rate's `zones`, `hours`, `days` or `dates` never makes that list match more,** even if it's the last.
- **`replay` and `replay_until` always finish, and never panic.** That leaves out running out of memory, or out of stack in the arithmetic of very large integers.

All of these have the same limits.

- **They're about the drive, which may not be what the car really did.** A stop between two readings isn't seen, so with a tick or without, a sparse log can give a lower fare than an honest meter showed.
- **Local time comes from a copy of the tz database that's built into the program.** If a country then changes its clocks, the wrong rate can be used until the program is built with a newer copy.
- **Reading the files and printing are only tested.** The proofs begin at a `Tariff` and a `Trip`, and end at the `Receipt`, its meter's list of steps and its margin.

## What's only tested

- That on a trip at one rate, no other drive that fits costs less than the steadiest, and a larger tick never raises the fare. These are tried on generated tariffs, trips and rival drives.
- That multiplying every distance in a tariff and a trip by one factor never changes the fare. This is tried on generated trips of a few millionths, where any rounding would show.
- That at one rate, an earlier drop-off never raises the metered fare. This is tried on generated trips.
- The moment and the odometer reading of each listed step, and that `Receipt.each_step` passes on the meter's whole list. These are compared with a simple meter that runs a second at a time, on generated tariffs and trips.
- That listing the steps and printing don't panic, on generated numbers of any size. Their indexes and sums are checked at run time.
- Reading the files and the options, the printed receipt and verdict, the reason that's given for a refusal, and the exit codes. These have example tests.
- Size. A week of readings, one a second, takes about a second and 400 MB, with a tick or without. A tariff with a fixed fare between every two of 260 zones takes a tenth of a second.
- Thousands of changes of rate. Exact places cost time that can grow as the square of the number of changes that fall between readings. With readings at odd microseconds, which are the slow kind, 1,000 changes added nothing that could be measured, 10,000 added 0.15 s, 100,000 added 10 s, and one each second for a week took three minutes instead of one second. With readings on whole seconds, that week takes about a fifth longer than it would with rounded places. These were timed by hand, and a test runs 10,000.
- That another program can add the library, and use all of its interface.

In case a claim misstates its rule, the fare, the steadiest drive, the rates, the bill and the limits are also compared with simple models that share no code with the library.
