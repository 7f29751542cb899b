import ./drawn_trips { Case, Drive, TickMeters }
import ./fare { Receipt, Trip }
import ./fraction { Fraction }
import ./printing
import ./samples {
  after, city_tariff, crossing, drive_on, evening_trip, heading, last_reading, moment, priced,
  reading, stop_and_go, text_with_steps, trip_of,
}
import ./steadiest { OdometerTick }
import ./tariff { Tariff }
import ./route
import ./schedule
import ./units { Length, Money }

test "a drive that's cut short ends where the car then was" {
  path = Trace.new([reading(0, 5), reading(30, 6), reading(60, 6), reading(63, 6.03)])
  expect cut(path, after(0)).corners == [reading(0, 5)]
  expect cut(path, after(20)).corners == [reading(0, 5), reading(20, 5.666666)]
  expect cut(path, after(30)).corners == [reading(0, 5), reading(30, 6)]
  expect cut(path, after(45)).corners == [reading(0, 5), reading(30, 6), reading(45, 6)]
  expect cut(path, after(63)) == path
  expect cut(path, after(each(-1, 64))) fails :outside_record(_)
}

test "it keeps the part of a millionth that's rounded away, and goes by that" {
  short = cut(Trace.new([reading(0, 0), reading(12, 0.000002)]), after(10))
  expect short.end() == reading(10, 0.000001)
  expect short.beyond == Fraction { parts: 2, per_whole: 3 }
  expect short.reading_at(after(6)) == reading(6, 0.000001)
  expect short.first_reaches(0.000001) == after(6)
}

fn evening_until(time: Str) -> Receipt { priced(evening_trip(), moment("2027-01-07T{time}Z")) }

fn Receipt.bill(self) -> List<Text> { @lines.map(line => "{line.charge.name} {line.amount}") }

test "the receipt is that of the shorter trip, and says that the record runs on" {
  expect printing.receipt_text(evening_until("21:59:30")) == """
    Pickup    center  2027-01-07 21:55:00 GMT  48210.000 km
    Drop-off  center  2027-01-07 21:59:30 GMT  48211.200 km
    The record runs on until 2027-01-07 22:02:00 GMT.

    Rate  By            From      Until        km  Steps  Each  Meter
    day   opening fare                                           3.00
    day   distance      21:55:00  21:57:00  1.100      2  0.40   3.80
    day   time          21:57:00  21:59:30  0.100      2  0.40   4.60

    Meter              4.60
    Congestion charge  1.50
    Bag, 2 at 0.50     1.00
    Total GBP          7.10

    """
}

test "until the last reading, the receipt is that of the whole record" {
  expect text_with_steps(evening_until("22:02:00")) == text_with_steps(priced(evening_trip()))
}

test "until the first reading, there's only the opening fare and the charges" {
  receipt = evening_until("21:55:00")
  expect receipt.meter.legs.is_empty() and receipt.meter.fare == 3
  expect receipt.bill() == ["Congestion charge 1.50", "Bag 1.00"] and receipt.total == 5.50
}

test "a time outside the record is refused" {
  expect evening_until(each("21:54:59.999999", "22:02:00.000001")) fails Problem.outside_record(_)
}

test "a fixed fare is that of the shorter trip" {
  readings = [reading(0, 0), reading(360, 5), reading(540, 9), reading(720, 10)]
  trip = trip_of(readings, [crossing(540, "airport")], from: "center")

  arrived = priced(trip, after(540))
  expect arrived.fixed_fare?.name == "Airport fare" and arrived.total == 33.50

  sooner = priced(trip, after(360))
  expect sooner.fixed_fare is none and sooner.meter.fare == 10.20
  expect sooner.bill() == ["Congestion charge 1.50"] and sooner.total == 11.70
}

test "a crossing counts from its own moment, even between two readings" {
  crossed = evening_until("22:01:00")
  expect crossed.route.end_zone() == "suburbs" and crossed.bill()[0] == "Tunnel 2.50"

  before = evening_until("22:00:59.999999")
  expect before.route.end_zone() == "center"
  expect before.bill() == ["Congestion charge 1.50", "Bag 1.00"]
}

test "between two readings, the car keeps its speed, and a step counts once it's completed" {
  receipt = evening_until("22:01:00")
  expect receipt.trace.end().odometer == 48212.1 and receipt.meter.fare == 6.60

  // The last of those steps falls at 48212.080 km.
  expect evening_until("22:00:58").meter.fare == 6.60
  expect evening_until("22:00:57.999999").meter.fare == 6.20
}

test "an extra reading changes only the estimate's line, even where the drop-off is rounded" {
  // This is exactly the changeover speed, at which any rounding would make a crawl.
  plain = trip_of([reading(0, 0), reading(240, 1)])
  with_extra = trip_of([reading(0, 0), reading(180, 0.75), reading(240, 1)])
  opening = "The drop-off's odometer is an estimate. The last reading before it is"
  from_start = "{opening} 0.000 km, at 2027-01-07 12:00:00 GMT.\n"
  from_extra = "{opening} 0.750 km, at 2027-01-07 12:03:00 GMT.\n"
  (seconds, line) = each((179, from_start), (180, ""), (181, from_extra))
  expect text_with_steps(priced(with_extra, after(seconds)))
    == text_with_steps(priced(plain, after(seconds))).replace(from_start, line)
  expect priced(plain, after(181)).trace.end().odometer == 0.754166
}

test "with a tick, the drive is the steadiest that ends at the recorded drop-off" {
  readings = stop_and_go()
  trip = trip_of(readings, tick: 0.1)
  expect printing.receipt_text(priced(trip, after(360))) == """
    Pickup    suburbs  2027-01-07 12:00:00 GMT  0.000 km
    Drop-off  suburbs  2027-01-07 12:06:00 GMT  1.000 km
    Priced as the steadiest drive for an odometer tick of 0.1 km.
    The record runs on until 2027-01-07 12:07:00 GMT.

    Rate  By            From      Until        km  Steps  Each  Meter
    day   opening fare                                           3.00
    day   distance      12:00:00  12:01:00  1.000      2  0.40   3.80
    day   time          12:01:00  12:06:00  0.000      5  0.40   5.80

    Meter      5.80
    Total GBP  5.80

    """

  expect priced(trip, after(200)).trace.end() == reading(200, 1)
  expect priced(trip, after(390)).trace.corners[2..] == [reading(360, 1.1), reading(390, 1.5)]
}

test "a record that can't be true is refused, even if its fault comes later" {
  ride = [reading(0, 0), reading(60, 1)]
  expect priced(trip_of(ride + [reading(90, 0.9)]), after(60)) fails Problem.odometer_goes_back(2)
  expect priced(trip_of(ride + [reading(90, 500)]), after(60)) fails Problem.too_fast(2)
  expect priced(trip_of(ride + [reading(169 * 3600, 1)]), after(60)) fails Problem.too_long

  strays = trip_of(ride, [crossing(61, "center")])
  expect priced(strays, after(30)) fails route.Problem.outside_trip(0)
}

test "only the shorter trip needs a rate" {
  country_only = Tariff { ..city_tariff(), rates: [city_tariff().rates[0]] }
  trip = trip_of([reading(0, 0), reading(120, 2)], [crossing(60, "suburbs")], from: "country")
  expect fare.replay_until(country_only, trip, after(60)).total == 6.50
  expect fare.replay_until(country_only, trip, after(61)) fails schedule.NoRate { .. }
}

test "a drop-off between two different readings is called an estimate" {
  readings = [reading(0, 0), reading(300, 2), reading(900, 12)]
  receipt = priced(trip_of(readings), after(600))
  expect receipt.total == 13.40
  expect heading(receipt)[1..] == [
    "Drop-off  suburbs  2027-01-07 12:10:00 GMT  7.000 km",
    "The record runs on until 2027-01-07 12:15:00 GMT.",
    "The drop-off's odometer is an estimate. "
      + "The last reading before it is 2.000 km, at 2027-01-07 12:05:00 GMT.",
  ]

  with_tick = priced(trip_of(readings, tick: 1), after(600))
  expect heading(with_tick)[3..] == heading(receipt)[2..]
}

test "a fixed fare's receipt names the tick, the record's end and the estimate, in that order" {
  readings = [reading(0, 0), reading(600, 10)]
  trip = trip_of(readings, [crossing(300, "airport")], from: "center", tick: 0.1)
  receipt = priced(trip, after(360))
  expect receipt.fixed_fare?.name == "Airport fare" and receipt.total == 33.50
  expect heading(receipt)[1..] == [
    "Drop-off  airport  2027-01-07 12:06:00 GMT  6.000 km",
    "Priced as the steadiest drive for an odometer tick of 0.1 km.",
    "The record runs on until 2027-01-07 12:10:00 GMT.",
    "The drop-off's odometer is an estimate. "
      + "The last reading before it is 0.000 km, at 2027-01-07 12:00:00 GMT.",
  ]
}

test "a drop-off at a reading, or between two that are the same, isn't called an estimate" {
  ride = [reading(0, 0), reading(300, 2)]
  receipts = [
    priced(trip_of(ride + [reading(900, 12)]), after(300)),
    priced(trip_of(ride + [reading(600, 7), reading(900, 12)]), after(600)),
    priced(trip_of(ride + [reading(900, 2)]), after(600)),
  ]

  expect receipts.map(receipt => receipt.total) == [5.40, 13.40, 7.40]
  expect receipts.map(receipt => heading(receipt).size) == [3, 3, 3]
}

// The numbers here are small, so that readings often repeat, stand still, or keep one speed.
type Few = Int where 0 <= it <= 3
data Move { seconds: Few, meters: Few }
type Moves = List<Move> where it.size <= 8

// The line that's owed unless the readings leave just one place where the car could have been.
fn estimate_lines(readings: [Reading], until: Moment) -> List<Text> {
  before = readings.last_where(each => each.at <= until) else never
  next = readings.first_where(each => each.at >= until) else never
  if before.odometer == next.odometer { return [] }

  meters = (before.odometer.units / 1000).zero_pad(3)
  seconds = (before.at - after(0)).seconds().zero_pad(2)
  [
    "The drop-off's odometer is an estimate. "
      + "The last reading before it is 0.{meters} km, at 2027-01-07 12:00:{seconds} GMT.",
  ]
}

test "a drop-off is called an estimate just when the readings don't settle it" (moves: Moves) {
  var trip = trip_of([reading(0, 0)], tick: each(Length(0), Length(0.002)))
  for move in moves {
    drive_on(edit trip, move.seconds * 1s, Length.units(move.seconds * move.meters * 1000))
  }

  for halves in 0..=moves.sum(move => move.seconds) * 2 {
    until = after(0) + halves * 500ms
    text = printing.receipt_text(priced(trip, until))
    expect text.lines().filter(line => line.contains("estimate")).map(line => "{line}")
      == estimate_lines(trip.readings, until)
  }
}

test "getting out sooner never costs more" (drawn: Case, further: Drive) {
  longer = Case { ..drawn, drives: drawn.drives + [further] }.possible_part()
  case = Case { ..longer, drives: copy longer.drives[..longer.drives.size - 1] }
  expect fare.replay(case.tariff(), case.trip()).total
    <= fare.replay(longer.tariff(), longer.trip()).total
}

type Eighths = Int where 0 <= it <= 8

// The record as a clerk would trim it, some eighths of the way through one of its drives.
fn trimmed_by_hand(case: Case, index: Int, eighths: Eighths) -> Trip {
  whole = case.trip()
  from = whole.readings[index]
  end = Reading {
    at: from.at + case.drives[index].seconds * eighths * 125ms,
    odometer: from.odometer + Length.units(case.drives[index].meters * eighths * 125),
  }

  Trip {
    ..whole,
    readings: whole.readings[..index + 1] + [end],
    crossings: whole.crossings.filter(crossing => crossing.at <= end.at),
  }
}

test "a trip up to a time is priced as its record would be, if it were trimmed by hand" (
  drawn: Case,
  place: Size,
  eighths: Eighths,
  tick: OdometerTick,
) {
  case = drawn.possible_part()
  if case.drives.is_empty() { return }
  odometer_tick = each(Length(0), tick)
  trimmed = Trip { ..trimmed_by_hand(case, place % case.drives.size, eighths), odometer_tick }
  expected = fare.replay(case.tariff(), trimmed)
  until = last_reading(trimmed).at
  receipt = fare.replay_until(case.tariff(), Trip { ..case.trip(), odometer_tick }, until)
  expect (receipt.trace, receipt.route, receipt.meter.legs, receipt.total)
    == (expected.trace, expected.route, expected.meter.legs, expected.total)
}

// Some microsecond of the trip, at which the odometer is usually between two millionths.
fn moment_for(case: Case, number: Size) -> Moment {
  case.start() + number % (case.drives.sum(drive => drive.seconds) * 1_000_000 + 1) * 1us
}

fn flat_fare_until(case: Case, until: Moment, tick: TickMeters) -> Money {
  fare.replay_until(case.flat_tariff(), case.trip_with_tick(tick), until).total
}

test "at one rate, neither an earlier drop-off nor a larger tick raises the fare" (
  drawn: Case,
  a: Size,
  b: Size,
  tick: TickMeters,
) {
  case = drawn.possible_part()
  sooner = min(moment_for(case, a), moment_for(case, b))
  later = max(moment_for(case, a), moment_for(case, b))
  expect flat_fare_until(case, sooner, tick) <= flat_fare_until(case, sooner, 0)

  meters: TickMeters = each(0, tick)
  whole = fare.replay(case.flat_tariff(), case.trip_with_tick(meters)).total
  expect flat_fare_until(case, sooner, meters) <= flat_fare_until(case, later, meters) <= whole
}
