import ./drawn_trips { Case, TickMeters }
import ./dropoff
import ./fare { Receipt, Trip }
import ./limits_model { first_too_fast }
import ./printing
import ./samples {
  after, drive_on, last_reading, leg_list, priced, reading, six_am, steps_text, stop_and_go,
  trip_of,
}
import ./units { Length }

fn corners_for(readings: [Reading], tick: OdometerTick) -> List<Reading> {
  drive(Trace.new(readings), tick).corners
}

test "the drive is straight if that fits, even if it touches both ends of a range" {
  readings = [reading(0, 0), reading(10, 0), reading(20, 0.2), reading(30, 0.3)]
  expect corners_for(readings, 0.1) == [reading(0, 0), reading(30, 0.3)]
  expect corners_for(readings, 0.099999)
    == [reading(0, 0), reading(10, 0.099999), reading(20, 0.2), reading(30, 0.3)]
}

test "it slows at the bottom of a range, and speeds up at the top of one" {
  readings = stop_and_go()
  expect corners_for(readings, 0.1)
    == [reading(0, 0), reading(60, 1), reading(360, 1.1), reading(420, 2)]
  expect corners_for(readings, 0) == readings
}

test "it never passes the last reading, even at the largest odometer" {
  end = each(Length(0.5), Length.units(Int.max_value()))
  readings = [reading(0, end - 0.5), reading(60, end), reading(600, end)]
  expect corners_for(readings, 1) == readings
}

test "a trip of one reading stays where it is" {
  expect corners_for([reading(0, 7), reading(0, 7)], 1) == [reading(0, 7)]
}

test "it's pulled to just where a drive that's cut short ends" {
  // The cut is at 6 1/3 millionths. A line to 6 would just touch the top of the middle range.
  readings = [reading(0, 0), reading(1, 0.000002), reading(4, 0.000015)]
  cut = dropoff.cut(Trace.new(readings), after(2))
  steadiest = drive(cut, 0.000001)
  expect steadiest.corners == [reading(0, 0), reading(1, 0.000003), reading(2, 0.000006)]
  expect steadiest.beyond == cut.beyond
}

// 10 km at a steady 36 km/h, read every second from an odometer that moves by this many meters.
fn steady_trip(meters: Int) -> Trip {
  trip_of(List.filled_by(1001, at => reading(at, Length.units(at * 10 / meters * meters * 1000))))
}

test "an odometer that's slow to move looks like a car that stops and starts" {
  expect priced(steady_trip(10)).total == 18.20
  expect priced(steady_trip(100)).total == 24.20
}

fn leg_lengths(receipt: Receipt) -> List<Length> {
  receipt.meter.legs.map(each => each.leg.stretch.length())
}

test "a steady drive that's logged in tenths is priced as a steady drive" {
  readings = steady_trip(100).readings
  receipt = priced(trip_of(readings, tick: 0.1))
  expect leg_list(receipt) == [("day", :distance, 38)]
  expect leg_lengths(receipt) == [10] and receipt.total == 18.20
  expect priced(trip_of(readings)).total == 24.20
}

test "the legs and the steps follow the steadiest drive" {
  receipt = priced(trip_of(stop_and_go(), tick: 0.1))
  expect printing.receipt_text(receipt) == """
    Pickup    suburbs  2027-01-07 12:00:00 GMT  0.000 km
    Drop-off  suburbs  2027-01-07 12:07:00 GMT  2.000 km
    Priced as the steadiest drive for an odometer tick of 0.1 km.

    Rate  By            From      Until        km  Steps  Each  Meter
    day   opening fare                                           3.00
    day   distance      12:00:00  12:01:00  1.000      2  0.40   3.80
    day   time          12:01:00  12:06:00  0.100      5  0.40   5.80
    day   distance      12:06:00  12:07:00  0.900      3  0.40   7.00

    Meter      7.00
    Total GBP  7.00

    """

  steps = steps_text(receipt).lines()
  expect steps[7] == "   7  12:06:00       1.100     5.80  time      day"
  expect steps[10] == "  10  12:06:50       1.850     7.00  distance  day"
  expect priced(trip_of(stop_and_go())).total == 7.40
}

test "extra readings on steady stretches change nothing, nor do repeats of the first and last" {
  extra: List<Reading> = [
    reading(0, 0),
    reading(15, 0.25),
    reading(180, 1),
    reading(390, 1.5),
    reading(420, 2),
  ]
  receipt = priced(trip_of(stop_and_go(), tick: 0.1))
  with_extra = priced(trip_of((stop_and_go() + extra).sorted_by(each => each.at), tick: 0.1))
  expect printing.receipt_text(with_extra) == printing.receipt_text(receipt)
  expect steps_text(with_extra) == steps_text(receipt)
}

test "the car's place at a change of rate follows the drive, so a tick can raise the fare" {
  readings = [reading(six_am - 120, 0), reading(six_am, 1), reading(six_am + 120, 4)]
  expect priced(trip_of(readings)).total == 10

  half = priced(trip_of(readings, tick: 0.5))
  expect leg_list(half) == [("night", :distance, 5), ("day", :distance, 10)]
  expect leg_lengths(half) == [1.5, 2.5] and half.total == 10

  whole = priced(trip_of(readings, tick: 1))
  expect leg_list(whole) == [("night", :distance, 8), ("day", :distance, 8)]
  expect leg_lengths(whole) == [2, 2] and whole.total == 10.40
  expect printing.receipt_text(whole).contains("tick of 1 km.\n")
}

test "a tick can overstate the fare at one rate, since the first and last readings are exact" {
  logged = priced(trip_of([reading(0, 0), reading(6, 1), reading(600, 1)], tick: 1))
  expect leg_list(logged) == [("day", :distance, 2), ("day", :time, 9)] and logged.total == 7.40

  // This steady crawl could have made that log.
  expect priced(trip_of([reading(0, 0.99), reading(600, 1.99)])).total == 6.20
}

test "at one rate, a larger tick never raises the fare" (
  drawn: Case,
  a: TickMeters,
  b: TickMeters,
) {
  case = drawn.possible_part()
  fares = [0, min(a, b), max(a, b)].map(
    tick => fare.replay(case.flat_tariff(), case.trip_with_tick(tick)).total
  )
  expect fares[0] >= fares[1] >= fares[2]
}

type Quarters = Int where 0 <= it <= 4

// The rival is some quarters of a tick beyond each reading, as far as it can be without going
// backward or passing the last.
test "at one rate, no other drive that fits costs less" (
  drawn: Case,
  tick: TickMeters,
  leads: List<Quarters>,
) {
  case = drawn.possible_part()
  var rival = case.trip()
  end = last_reading(rival).odometer
  for index in 1..rival.readings.size {
    place =
      rival.readings[index].odometer + Length.units(tick * 250 * (leads.get(index - 1) else 0))
    rival.readings[index].odometer = min(max(place, rival.readings[index - 1].odometer), end)
  }

  // A rival that's too fast has no fare to compare.
  if first_too_fast(rival.readings, :km) is not none { return }
  expect fare.replay(case.flat_tariff(), case.trip_with_tick(tick)).total
    <= fare.replay(case.flat_tariff(), rival).total
}

// A slow model, written from README.md, which calls none of the library's code. If a straight
// string misses some ranges, the tight one is caught on the one that it misses by most.
fn model(from: Reading, to: Reading, readings: [Reading], tick: Length) -> List<Reading> {
  duration = (to.at - from.at).micros()
  var caught: Reading? = none, worst = 0
  for each in readings.filter(each => from.at < each.at < to.at) {
    straight = from.odometer.units * duration
      + (to.odometer - from.odometer).units * (each.at - from.at).micros()
    too_low = each.odometer.units * duration - straight
    too_high = straight - (each.odometer + tick).units * duration
    if max(too_low, too_high) > worst {
      worst = max(too_low, too_high)
      caught = Reading { ..each, odometer: each.odometer + if too_low > 0 { 0 } else { tick } }
    }
  }

  corner = caught else return [from, to]
  model(from, corner, readings, tick) + model(corner, to, readings, tick)[1..]
}

// The numbers are small, so that the string often just touches a range.
type Few = Int where 0 <= it <= 6
data Move { seconds: Few, length: Few }

test "the drive is the slow model's" (moves: List<Move>, tick: Few) {
  scale = each(1, 100_000)
  var trip = trip_of([reading(0, 5)])
  for move in moves {
    millionths = if move.seconds > 0 { move.length * scale } else { 0 }
    drive_on(edit trip, move.seconds * 1s, Length.units(millionths))
  }

  size = Length.units(tick * scale)
  expected = model(trip.readings[0], last_reading(trip), trip.readings, size)
  expect corners_for(trip.readings, size) == Trace.new(expected).corners
}
