import ./samples { after, drive_on, last_reading, reading, trip_of }
import ./units { Length }

fn corners_for(readings: [Reading], tick: OdometerTick) -> List<Reading> {
  drive(Trace.new(readings), tick).corners
}

test "the drive is straight if that fits, even if it touches both ends of a range" {
  readings = [reading(0, 0), reading(10, 0), reading(20, 0.2), reading(30, 0.3)]
  expect corners_for(readings, 0.1) == [reading(0, 0), reading(30, 0.3)]
  expect corners_for(readings, 0.099999)
    == [reading(0, 0), reading(10, 0.099999), reading(20, 0.2), reading(30, 0.3)]
}

test "it slows at the bottom of a range, and speeds up at the top of one" {
  readings = [reading(0, 0), reading(60, 1), reading(360, 1), reading(420, 2)]
  expect corners_for(readings, 0.1)
    == [reading(0, 0), reading(60, 1), reading(360, 1.1), reading(420, 2)]
  expect corners_for(readings, 0) == readings
}

test "it never passes the last reading, even at the largest odometer" {
  end = each(Length(0.5), Length.units(Int.max_value()))
  readings = [reading(0, end - 0.5), reading(60, end), reading(600, end)]
  expect corners_for(readings, 1) == readings
}

test "a trip of one reading stays where it is" {
  expect corners_for([reading(0, 7), reading(0, 7)], 1) == [reading(0, 7)]
}

test "it's pulled to just where a drive that's cut short ends" {
  // The cut is at 6 1/3 millionths. A line to 6 would just touch the top of the middle range.
  readings = [reading(0, 0), reading(1, 0.000002), reading(4, 0.000015)]
  cut = Trace.new(readings).until(after(2))
  steadiest = drive(cut, 0.000001)
  expect steadiest.corners == [reading(0, 0), reading(1, 0.000003), reading(2, 0.000006)]
  expect steadiest.beyond == cut.beyond
}

// A slow model, written from README.md, which calls none of the library's code. If a straight
// string misses some ranges, the tight one is caught on the one that it misses by most.
fn model(from: Reading, to: Reading, readings: [Reading], tick: Length) -> List<Reading> {
  duration = (to.at - from.at).micros()
  var caught: Reading? = none, worst = 0
  for each in readings.filter(each => from.at < each.at < to.at) {
    straight = from.odometer.units * duration
      + (to.odometer - from.odometer).units * (each.at - from.at).micros()
    too_low = each.odometer.units * duration - straight
    too_high = straight - (each.odometer + tick).units * duration
    if max(too_low, too_high) > worst {
      worst = max(too_low, too_high)
      caught = Reading { ..each, odometer: each.odometer + if too_low > 0 { 0 } else { tick } }
    }
  }

  corner = caught else return [from, to]
  model(from, corner, readings, tick) + model(corner, to, readings, tick)[1..]
}

// The numbers are small, so that the string often just touches a range.
type Few = Int where 0 <= it <= 6
data Move { seconds: Few, length: Few }

test "the drive is the slow model's" (moves: List<Move>, tick: Few) {
  scale = each(1, 100_000)
  var trip = trip_of([reading(0, 5)])
  for move in moves {
    millionths = if move.seconds > 0 { move.length * scale } else { 0 }
    drive_on(edit trip, move.seconds * 1s, Length.units(millionths))
  }

  size = Length.units(tick * scale)
  expected = model(trip.readings[0], last_reading(trip), trip.readings, size)
  expect corners_for(trip.readings, size) == Trace.new(expected).corners
}
