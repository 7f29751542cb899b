import json
import ./fare { Trip }
import ./route { Crossing }
import ./samples {
  after, city_tariff, evening_trip, heading, leg_list, moment, priced, reading, steps_text,
  tariff_json, text_with_steps, trip_of,
}
import ./tariff { Tariff }

// By hand: 1.1 km is the allowance and 2.4 steps. Crawling for 150 s makes that 4.9, and 0.3 km
// before 22:00 makes it 6.1. The last 1.2 km are 6 night steps, the first of which needs 0.18 km.
test "the sample trip's receipt" {
  expect receipt_text(priced(evening_trip())) == """
    Pickup    center   2027-01-07 21:55:00 GMT  48210.000 km
    Drop-off  suburbs  2027-01-07 22:02:00 GMT  48212.700 km

    Rate   By            From      Until        km  Steps  Each  Meter
    day    opening fare                                           3.00
    day    distance      21:55:00  21:57:00  1.100      2  0.40   3.80
    day    time          21:57:00  21:59:30  0.100      2  0.40   4.60
    day    distance      21:59:30  22:00:00  0.300      2  0.40   5.40
    night  distance      22:00:00  22:02:00  1.200      6  0.40   7.80

    Meter               7.80
    Tunnel              2.50
    Congestion charge   1.50
    Bag, 2 at 0.50      1.00
    Total GBP          12.80

    """
}

test "the sample trip's steps" {
  text = steps_text(priced(evening_trip()))
  expect text.lines()[..8] == [
    "Step  At          Odometer    Meter  By        Rate",
    "   1  21:56:21   48210.750     3.40  distance  day",
    "   2  21:56:49   48211.000     3.80  distance  day",
    "   3  21:57:36   48211.124     4.20  time      day",
    "   4  21:58:36   48211.164     4.60  time      day",
    "   5  21:59:32   48211.225     5.00  distance  day",
    "   6  21:59:57   48211.475     5.40  distance  day",
    "   7  22:00:18   48211.680     5.80  distance  night",
  ]
  expect text.ends_with("  12  22:01:58   48212.680     7.80  distance  night\n")
}

test "a fixed fare's bill says what it replaces and includes" {
  var trip = evening_trip()
  trip.crossings.push(Crossing { at: moment("2027-01-07T22:02:00Z"), into: "airport" })
  expect receipt_text(priced(trip)).ends_with("""
    Airport fare, in place of the meter     32.00
    Tunnel                                   2.50
    Congestion charge                        1.50
    Airport drop-off                     included
    Bag, 2 at 0.50                           1.00
    Total GBP                               37.00

    """)
}

test "the verdict gives the difference" {
  receipt = priced(evening_trip())
  expect verdict(receipt, 14) == "Charged 14.00, which is 1.20 too much."
  expect verdict(receipt, 12.79) == "Charged 12.79, which is 0.01 too little."
  expect verdict(receipt, 12.80) == "Charged 12.80, which is correct."
}

test "with a margin, the verdict says whether the difference is within it" {
  receipt = priced(evening_trip())
  expect verdict(receipt, 13.19, 5)
    == "Charged 13.19, which is 0.39 over, and within the margin of 0.39."
  expect verdict(receipt, 12.41, 5)
    == "Charged 12.41, which is 0.39 under, and within the margin of 0.39."
  expect verdict(receipt, 13.20, 5)
    == "Charged 13.20, which is 0.40 too much, and outside the margin of 0.39."
  expect verdict(receipt, 12.40, 5)
    == "Charged 12.40, which is 0.40 too little, and outside the margin of 0.39."
  expect verdict(receipt, 12.80, 5) == "Charged 12.80, which is correct."
  expect verdict(receipt, 13, 2.5)
    == "Charged 13.00, which is 0.20 too much, and outside the margin of 0.19."
  expect verdict(receipt, 13, 0)
    == "Charged 13.00, which is 0.20 too much, and outside the margin of 0.00."
}

// The sample trip, in miles and five hours behind UTC, with the car in the country until 16:56.
fn american_receipt() -> Receipt {
  prices = Tariff {
    ..city_tariff(),
    currency: "USD",
    distance_unit: :mi,
    time_zone: "America/New_York",
  }

  var trip = Trip { ..evening_trip(), distance_unit: :mi, start_zone: "country" }
  trip.readings[3].odometer = 48212.7006
  trip.crossings[0].at = moment("2027-01-07T21:56:00Z")
  fare.replay(prices, trip)
}

// By hand: 0.55 miles are 2.75 country steps. At the day rate, 0.55 miles make that 4.95, 150 s of
// crawling make it 7.45, and 1.5006 miles make it 13.4524.
test "a receipt has the tariff's clock, unit and currency, and each leg's own price" {
  expect receipt_text(american_receipt()) == """
    Pickup    country  2027-01-07 16:55:00 EST  48210.000 mi
    Drop-off  suburbs  2027-01-07 17:02:00 EST  48212.701 mi

    Rate     By            From      Until        mi  Steps  Each  Meter
    country  opening fare                                           4.00
    country  distance      16:55:00  16:56:00  0.550      2  0.50   5.00
    day      distance      16:56:00  16:57:00  0.550      2  0.40   5.80
    day      time          16:57:00  16:59:30  0.100      3  0.40   7.00
    day      distance      16:59:30  17:02:00  1.501      6  0.40   9.40

    Meter            9.40
    Bag, 2 at 0.50   1.00
    Total USD       10.40

    """

  steps = steps_text(american_receipt())
  expect steps.lines()[1] == "   1  16:55:21   48210.200     4.50  distance  country"
}

test "the receipt gives the whole tick in the trip's unit, even if it made no difference" {
  prices = Tariff { ..city_tariff(), distance_unit: :mi }
  parked = trip_of([reading(0, 0)], tick: 0.000001, unit: :mi)
  expect receipt_text(fare.replay(prices, parked)).lines()[2]
    == "Priced as the steadiest drive for an odometer tick of 0.000001 mi."
}

test "a trip with no legs still shows its opening rate" {
  var trip = Trip { ..evening_trip(), crossings: [] }
  trip.readings.truncate(1)
  expect receipt_text(priced(trip)).contains("\nday   opening fare  ")
}

test "a name can't add a line to the receipt or to its steps" {
  forged = "\nTotal GBP 0.00"
  prices = json.decode_strict<Tariff>(tariff_json.replace(`"day"`, json.encode("day" + forged)))
  expect not text_with_steps(fare.replay(prices, evening_trip())).contains(forged)
}

test "a printed distance that's a tie goes to the even thousandth" {
  receipt = priced(trip_of([reading(0, 0.0005), reading(120, 1.0015)]))
  expect heading(receipt) == [
    "Pickup    suburbs  2027-01-07 12:00:00 GMT  0.000 km",
    "Drop-off  suburbs  2027-01-07 12:02:00 GMT  1.002 km",
  ]
  expect receipt_text(receipt).contains("  12:00:00  12:02:00  1.001  ") and receipt.total == 3.80
}

test "the times of legs and steps go back when the clocks do" {
  start = Reading { at: moment("2027-10-31T00:58:00Z"), odometer: 0 }
  receipt = priced(trip_of([start, Reading { ..start, at: start.at + 4m }]))
  expect heading(receipt) == [
    "Pickup    suburbs  2027-10-31 01:58:00 BST  0.000 km",
    "Drop-off  suburbs  2027-10-31 01:02:00 GMT  0.000 km",
  ]
  expect leg_list(receipt) == [("night", :time, 4)] and receipt.total == 5.60
  expect receipt_text(receipt).contains("  01:58:00  01:02:00  ")
  expect steps_text(receipt).lines()[1..] == [
    "   1  01:00:00       0.000     4.40  time      night",
    "   2  01:00:40       0.000     4.80  time      night",
    "   3  01:01:20       0.000     5.20  time      night",
    "   4  01:02:00       0.000     5.60  time      night",
  ]
}

test "the record's end is given by the local clock as it is then" {
  start = Reading { at: moment("2027-03-27T23:59:00Z"), odometer: 0 }
  receipt = priced(trip_of([start, Reading { ..start, at: start.at + 2h }]), start.at)
  expect receipt_text(receipt).lines()[2] == "The record runs on until 2027-03-28 02:59:00 BST."
}

test "the heading's times show any part of a second, and legs and steps don't" {
  end = Reading { at: after(300) + 400ms, odometer: 2 }
  trip = trip_of([reading(0, 0), end])
  whole = priced(trip)
  expect whole.total == 5.40
    and heading(whole) == [
      "Pickup    suburbs  2027-01-07 12:00:00 GMT    0.000 km",
      "Drop-off  suburbs  2027-01-07 12:05:00.4 GMT  2.000 km",
    ]
  expect text_with_steps(whole).contains("  12:00:00  12:05:00  2.000  ")
  expect text_with_steps(whole).contains("\n   6  12:05:00       2.000  ")
  expect text_with_steps(priced(trip, end.at)) == text_with_steps(whole)

  sooner = priced(trip, after(300))
  expect sooner.total == 5
    and heading(sooner)[2..] == [
      "The record runs on until 2027-01-07 12:05:00.4 GMT.",
      "The drop-off's odometer is an estimate. "
        + "The last reading before it is 0.000 km, at 2027-01-07 12:00:00 GMT.",
    ]
}

test "a time that's finer than a microsecond is cut, and not rounded up to a step" {
  end = json.decode_strict<Reading>(`{"at": "2027-01-07T12:02:59.9999999Z", "odometer": 0}`)
  receipt = priced(trip_of([reading(0, 0), end]))
  expect heading(receipt)[1] == "Drop-off  suburbs  2027-01-07 12:02:59.999999 GMT  0.000 km"
  expect leg_list(receipt) == [("day", :time, 0)] and receipt.total == 3
}

// Up to a minute, with any number of zeros at its end.
data Gap { micros: Micros, zeros: Zeros }
type Micros = Int where 1 <= it <= 60_000_000
type Zeros = Int where 0 <= it <= 7

fn Gap.duration(self) -> Duration { @micros.round_up(10.pow(@zeros)) * 1us }

// The time before "GMT" in a line, which has to be written in the shortest way.
fn time_in(line: Str) -> Moment {
  words = line.cut_text(" GMT").0.words().list()
  [.., date, clock] = words[..] else panic("the line has no time")
  expect not (clock.contains(".") and clock.ends_with("0"))
  moment("{date}T{clock}Z")
}

test "each time in the heading reads back as just the moment that it stands for" (gaps: [Gap; 4]) {
  pickup = moment(each("2027-01-07T12:00:00Z", "1960-01-07T12:00:00Z")) + gaps[0].duration()
  last_before = pickup + gaps[1].duration()
  dropoff = last_before + gaps[2].duration()
  end = dropoff + gaps[3].duration()
  readings: List<Reading> = [
    Reading { at: pickup, odometer: 0 },
    Reading { at: last_before, odometer: 0.1 },
    Reading { at: end, odometer: 0.2 },
  ]

  lines = heading(priced(trip_of(readings), dropoff))
  expect lines.map(line => time_in(line)) == [pickup, dropoff, end, last_before]
}
