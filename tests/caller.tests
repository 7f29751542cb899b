// Does what README.md offers a caller. This imports the library by its name, so it sees only what
// another program would.
import json
import taxi_fare {
  Crossing, Extra, FixedFare, Fraction, Hours, Rate, Reading, StepSize, Stretch, Tariff, Toll, Trip,
  ZoneCharge,
}
import time { TimeOfDay }

const example_tariff: Str = embed "../examples/tariff.json"

// A time counted from noon UTC on Thursday, 7 January 2027.
fn after(seconds: Int) -> Moment {
  (time.parse("2027-01-07T12:00:00Z") else never) + seconds * 1s
}

fn tariff() -> Tariff {
  daytime = Hours { until: TimeOfDay { hour: 18, minute: 0, second: 0, ms: 0 }, days: [:thu] }
  step = StepSize { price: 0.40, distance: 0.5, seconds: 60 }
  Tariff {
    currency: "GBP",
    distance_unit: :km,
    time_zone: "Europe/London",
    zones: ["town", "airport"],
    rates: [Rate { name: "day", hours: [daytime], opening_fare: 3, step }],
    charge_steps: :when_begun,
    tolls: [Toll { name: "Bridge", to: "airport", price: 2 }],
    zone_charges: [ZoneCharge { name: "Rank", zone: "town", on: :pickup, price: 1 }],
    extras: [Extra { name: "Bag", price: 0.50 }],
    fixed_fares: [FixedFare { name: "Flat", from: "town", to: "airport", price: 20 }],
  }
}

fn trip() -> Trip {
  Trip {
    distance_unit: :km,
    readings: [Reading { at: after(0), odometer: 10 }, Reading { at: after(100), odometer: 11 }],
    start_zone: "town",
    crossings: [Crossing { at: after(50), into: "airport" }],
    extras: Map.of_pairs([("Bag", 2)]),
  }
}

test "a caller can build a tariff and a trip, and read every part of the receipt" {
  receipt = taxi_fare.replay(tariff(), trip())
  expect receipt.total == 24 and receipt.fixed_fare?.name == "Flat"
  expect receipt.lines.map(line => (line.charge.name, line.amount))
    == [("Bridge", 2), ("Rank", 1), ("Bag", 1)]
  expect receipt.tariff == tariff()
  expect receipt.trace.end().odometer == 11 and receipt.route.end_zone() == "airport"
  expect receipt.meter.fare == 3.80
  expect receipt.meter.legs.map(each => (each.leg.stretch.length(), each.step_count())) == [(1, 2)]

  var fares = List<taxi_fare.Money>()
  receipt.each_step(step => fares.push(step.fare))
  expect fares == [3.40, 3.80]
}

test "a caller can print the receipt, its steps and a verdict" {
  receipt = taxi_fare.replay(tariff(), trip())
  expect taxi_fare.receipt_text(receipt).ends_with(" 24.00\n")
  expect taxi_fare.verdict(receipt, 25) == "Charged 25.00, which is 1.00 too much."

  var steps = ""
  taxi_fare.write_steps(receipt, line => steps.add(line))
  expect steps.ends_with("3.80  distance  day\n")
}

test "a caller can give an odometer tick, and read the drive that was priced" {
  tick: taxi_fare.OdometerTick = 0.5
  var coarse = Trip { ..trip(), odometer_tick: tick }
  coarse.readings.insert(1, Reading { at: after(80), odometer: 10 })
  receipt = taxi_fare.replay(tariff(), coarse)
  expect receipt.odometer_tick == tick
  expect receipt.trace.corners.map(corner => corner.odometer) == [10, 10.5, 11]
}

test "a caller can get the margin, and whether a charge is within it" {
  percent: taxi_fare.Percent = 10
  receipt = taxi_fare.replay(Tariff { ..tariff(), fixed_fares: [] }, trip())
  expect receipt.total == 7.80 and taxi_fare.margin_amount(receipt, percent) == 0.38
  expect taxi_fare.is_within_margin(receipt, 8.18, percent)
  expect not taxi_fare.is_within_margin(receipt, 8.19, percent)
  expect taxi_fare.verdict(receipt, 8, percent)
    == "Charged 8.00, which is 0.20 over, and within the margin of 0.38."
}

test "a caller can price a trip up to a time, and see where the record ends" {
  receipt = taxi_fare.replay_until(tariff(), trip(), after(40))
  expect receipt.total == 5.40 and receipt.route.end_zone() == "town"
  expect receipt.trace.end() == Reading { at: after(40), odometer: 10.4 }
  expect receipt.record_end == after(100) and receipt.estimated_from == trip().readings[0]
  expect taxi_fare.replay_until(
    tariff(),
    trip(),
    after(101),
  ) fails taxi_fare.ReadingProblem.outside_record(_)
}

test "a caller can read just where the drive and each of its legs end" {
  ride = Trip {
    distance_unit: :km,
    readings: [Reading { at: after(0), odometer: 0 }, Reading { at: after(90), odometer: 1 }],
    start_zone: "suburbs",
  }

  example = json.decode_strict<Tariff>(example_tariff)
  receipt = taxi_fare.replay_until(example, ride, after(60))
  expect receipt.trace.end().odometer == 0.666666 and receipt.total == 3
  expect receipt.trace.beyond == Fraction { parts: 2, per_whole: 3 }

  Stretch { from, to, beyond } = receipt.meter.legs[0].leg.stretch
  expect from == receipt.trace.start() and to == receipt.trace.end()
  expect beyond.is_small() and beyond.in_lowest_terms() == receipt.trace.beyond
}

test "a caller can tell each kind of refusal from the others" {
  nowhere = Tariff { ..tariff(), time_zone: "Moon" }
  expect taxi_fare.replay(nowhere, trip()) fails taxi_fare.TariffProblem.unknown_time_zone("Moon")

  no_rates = Tariff { ..tariff(), rates: [] }
  expect taxi_fare.replay(no_rates, trip()) fails taxi_fare.NoRate { .. }

  no_extras = Tariff { ..tariff(), extras: [] }
  expect taxi_fare.replay(no_extras, trip()) fails taxi_fare.UnknownExtra { name: "Bag" }

  unrecorded = Trip { ..trip(), readings: [] }
  expect taxi_fare.replay(tariff(), unrecorded) fails taxi_fare.ReadingProblem.no_readings

  var wild = trip()
  wild.readings[1].odometer = 500
  expect taxi_fare.replay(tariff(), wild) fails taxi_fare.ReadingProblem.too_fast(1)

  wild.readings[1].at += 168h
  expect taxi_fare.replay(tariff(), wild) fails taxi_fare.ReadingProblem.too_long

  from_airport = Trip { ..trip(), start_zone: "airport" }
  expect taxi_fare.replay(tariff(), from_airport) fails taxi_fare.RouteProblem.already_there(0)

  in_miles = Trip { ..trip(), distance_unit: :mi }
  expect taxi_fare.replay(tariff(), in_miles) fails taxi_fare.WrongUnit { .. }

  overloaded = Trip { ..trip(), extras: Map.of_pairs([("Bag", 1 << 62)]) }
  expect taxi_fare.replay(tariff(), overloaded) fails taxi_fare.TooLarge {}
}
