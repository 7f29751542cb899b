// Trips that give an odometer tick.
import ./drawn_trips { Case, TickMeters }
import ./fare { Receipt }
import ./legs
import ./limits_model { first_too_fast }
import ./printing
import ./samples {
  city_tariff, last_reading, leg_list, priced, reading, six_am, steps_text, trip_of,
}
import ./steadiest
import ./tariff { Tariff }
import ./trace { Problem, Reading }
import ./units { Length }

fn leg_lengths(receipt: Receipt) -> List<Length> {
  receipt.meter.legs.map(each => each.leg.stretch.length())
}

fn with_a_stop() -> List<Reading> {
  [reading(0, 0), reading(60, 1), reading(360, 1), reading(420, 2)]
}

test "a steady drive that's logged in tenths is priced as a steady drive" {
  readings = List.filled_by(1001, at => reading(at, Length.units(at / 10 * 100_000)))
  receipt = priced(trip_of(readings, tick: 0.1))
  expect leg_list(receipt) == [("day", :distance, 38)]
  expect leg_lengths(receipt) == [10] and receipt.total == 18.20
  expect priced(trip_of(readings)).total == 24.20
}

test "the legs and the steps follow the steadiest drive" {
  receipt = priced(trip_of(with_a_stop(), tick: 0.1))
  expect printing.receipt_text(receipt) == """
    Pickup    suburbs  2027-01-07 12:00:00 GMT  0.000 km
    Drop-off  suburbs  2027-01-07 12:07:00 GMT  2.000 km
    Priced as the steadiest drive for an odometer tick of 0.1 km.

    Rate  By            From      Until        km  Steps  Each  Meter
    day   opening fare                                           3.00
    day   distance      12:00:00  12:01:00  1.000      2  0.40   3.80
    day   time          12:01:00  12:06:00  0.100      5  0.40   5.80
    day   distance      12:06:00  12:07:00  0.900      3  0.40   7.00

    Meter      7.00
    Total GBP  7.00

    """

  steps = steps_text(receipt).lines()
  expect steps[7] == "   7  12:06:00       1.100     5.80  time      day"
  expect steps[10] == "  10  12:06:50       1.850     7.00  distance  day"
  expect priced(trip_of(with_a_stop())).total == 7.40
}

test "extra readings on steady stretches change nothing, nor do repeats of the first and last" {
  extra: List<Reading> = [
    reading(0, 0),
    reading(15, 0.25),
    reading(180, 1),
    reading(390, 1.5),
    reading(420, 2),
  ]
  receipt = priced(trip_of(with_a_stop(), tick: 0.1))
  with_extra = priced(trip_of((with_a_stop() + extra).sorted_by(each => each.at), tick: 0.1))
  expect printing.receipt_text(with_extra) == printing.receipt_text(receipt)
  expect steps_text(with_extra) == steps_text(receipt)
}

test "the car's place at a change of rate follows the drive, so a tick can raise the fare" {
  readings = [reading(six_am - 120, 0), reading(six_am, 1), reading(six_am + 120, 4)]
  expect priced(trip_of(readings)).total == 10

  half = priced(trip_of(readings, tick: 0.5))
  expect leg_list(half) == [("night", :distance, 5), ("day", :distance, 10)]
  expect leg_lengths(half) == [1.5, 2.5] and half.total == 10

  whole = priced(trip_of(readings, tick: 1))
  expect leg_list(whole) == [("night", :distance, 8), ("day", :distance, 8)]
  expect leg_lengths(whole) == [2, 2] and whole.total == 10.40
  expect printing.receipt_text(whole).contains("tick of 1 km.\n")
}

test "the receipt gives the whole tick in the trip's unit, even if it made no difference" {
  prices = Tariff { ..city_tariff(), distance_unit: :mi }
  parked = trip_of([reading(0, 0)], tick: 0.000001, unit: :mi)
  expect printing.receipt_text(fare.replay(prices, parked)).lines()[2]
    == "Priced as the steadiest drive for an odometer tick of 0.000001 mi."
}

test "a tick excuses no odometer that runs backward or too fast" {
  var backward = with_a_stop()
  backward[2].odometer = 0.95
  expect priced(trip_of(backward, tick: 0.1)) fails Problem.odometer_goes_back(2)

  dash = [reading(0, 0), reading(60, 6.000001), reading(600, 6.000001)]
  expect priced(trip_of(dash, tick: 1)) fails Problem.too_fast(1)

  // The steadiest drive for these would be slow enough.
  late_dash = [reading(0, 0), reading(600, 0), reading(660, 6.000001)]
  expect priced(trip_of(late_dash, tick: 1)) fails Problem.too_fast(2)
}

test "at one rate, a larger tick never raises the fare" (
  drawn: Case,
  a: TickMeters,
  b: TickMeters,
) {
  case = drawn.possible_part()
  fares = [0, min(a, b), max(a, b)].map(
    tick => fare.replay(case.flat_tariff(), case.trip_with_tick(tick)).total
  )
  expect fares[0] >= fares[1] >= fares[2]
}

type Quarters = Int where 0 <= it <= 4

// The rival is some quarters of a tick beyond each reading, as far as it can be without going
// backward or passing the last.
test "at one rate, no other drive that fits costs less" (
  drawn: Case,
  tick: TickMeters,
  leads: List<Quarters>,
) {
  case = drawn.possible_part()
  var rival = case.trip()
  end = last_reading(rival).odometer
  for index in 1..rival.readings.size {
    place =
      rival.readings[index].odometer + Length.units(tick * 250 * (leads.get(index - 1) else 0))
    rival.readings[index].odometer = min(max(place, rival.readings[index - 1].odometer), end)
  }

  // A rival that's too fast has no fare to compare.
  if first_too_fast(rival.readings, :km) is not none { return }
  expect fare.replay(case.flat_tariff(), case.trip_with_tick(tick)).total
    <= fare.replay(case.flat_tariff(), rival).total
}
