// No rounding changes a fare where the car is between two millionths, at a change of rate or at the
// drop-off.
import ./countdown { Charging }
import ./fare { Receipt }
import ./samples {
  after, city_tariff, crossing, drive_on, leg_list, priced, reading, ten_pm, trip_of,
}
import ./tariff { Tariff }
import ./units { Length, Money }

// A third of a km leaves 2/3 of a step of the allowance, and 2/3 of a km is 3 1/3 country steps.
// Waiting 15 s is another third.
test "a trip of exactly three steps doesn't begin a fourth" {
  prices = Tariff { ..city_tariff(), charge_steps: :when_begun }
  readings = [reading(0, 0), reading(90, 1), reading(105, 1)]
  receipt = fare.replay(prices, trip_of(readings, [crossing(30, "country")]))
  expect leg_list(receipt)
    == [("day", :distance, 0), ("country", :distance, 3), ("country", :time, 0)]
  expect receipt.total == 4.50
}

// 2.5 country steps, 2/3 of a day step and 5/6 of a night step make the fourth step just as the car
// is back in the country.
test "a step that falls just at a change of rate has the old price" {
  readings = [reading(ten_pm - 80, 0), reading(ten_pm + 40, 1)]
  crossings = [crossing(ten_pm - 20, "suburbs"), crossing(ten_pm + 20, "country")]
  expect priced(trip_of(readings, crossings, "country")).total == 5.80
}

// The second step falls at the crossing, at 1 km. It's 0.40 before it, and 0.50 after.
test "a later drop-off doesn't move a step that falls just at a change of rate" {
  tick = each(Length(0), Length(0.1))
  ride = trip_of([reading(0, 0), reading(360, 2)], [crossing(180, "country")], tick: tick)
  cases: List<(Int, Money)> = [(180, 3.80), (181, 3.80), (189, 3.80), (220, 4.30), (360, 6.30)]
  for (seconds, total) in cases { expect priced(ride, after(seconds)).total == total }
}

test "the changeover speed is charged by distance, wherever the drop-off is" {
  receipt = priced(trip_of([reading(0, 0), reading(240, 1)]), after(181))
  expect leg_list(receipt) == [("day", :distance, 1)] and receipt.total == 3.40
}

// These distances are a few millionths, so that any rounding would be a large part of a step.
type Few = Int where 0 <= it <= 6
type Some = Int where 1 <= it <= 4

data Pace { length: Some, seconds: Some }
data Move { seconds: Some, length: Few, crosses_after: Some? }
type Moves = List<Move> where it.size <= 6

data Case { town: Pace, country: Pace, allowance: Few, charging: Charging, tick: Few, moves: Moves }

// The receipt, if every distance in the tariff and the trip is `scale` times as long.
fn Case.priced(self, scale: Int, until: Moment) -> Receipt {
  var prices = Tariff { ..city_tariff(), charge_steps: @charging }
  for edit rate in prices.rates {
    pace = if rate.name == "country" { @country } else { @town }
    rate.step.distance = Length.units(pace.length * scale)
    rate.step.seconds = tariff.Seconds(pace.seconds)
    rate.allowance = Length.units(@allowance * scale)
  }

  var ride = trip_of([reading(0, 0)], tick: Length.units(@tick * scale))
  for move in @moves {
    crosses_after = move.crosses_after.map(seconds => seconds * 1s)
    drive_on(edit ride, move.seconds * 1s, Length.units(move.length * scale), crosses_after)
  }

  fare.replay_until(prices, ride, until)
}

// A longer ruler rounds elsewhere, and this one divides so evenly that it seldom rounds at all.
test "no fare depends on how finely distance is measured" (case: Case) {
  for halves in 0..=case.moves.sum(move => move.seconds) * 2 {
    coarse = case.priced(1, after(0) + halves * 500ms)
    fine = case.priced(10_080, after(0) + halves * 500ms)
    expect (leg_list(coarse), coarse.total) == (leg_list(fine), fine.total)
  }
}
