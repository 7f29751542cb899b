// A receipt never shows an estimated drop-off as if it were recorded. The numbers here are small,
// so that readings often repeat, stand still, or lie along one steady stretch.
import ./fare
import ./printing
import ./samples { after, drive_on, priced, reading, trip_of }
import ./trace { Reading }
import ./units { Length }

type Few = Int where 0 <= it <= 3
data Move { seconds: Few, meters: Few }
type Moves = List<Move> where it.size <= 8

// The line that's owed unless the readings leave just one place where the car could have been.
fn estimate_lines(readings: [Reading], until: Moment) -> List<Text> {
  before = readings.last_where(each => each.at <= until) else never
  next = readings.first_where(each => each.at >= until) else never
  if before.odometer == next.odometer { return [] }

  meters = (before.odometer.units / 1000).zero_pad(3)
  seconds = (before.at - after(0)).seconds().zero_pad(2)
  [
    "The drop-off's odometer is an estimate. "
      + "The last reading before it is 0.{meters} km, at 2027-01-07 12:00:{seconds} GMT.",
  ]
}

test "a drop-off is called an estimate just when the readings don't settle it" (moves: Moves) {
  var trip = trip_of([reading(0, 0)], tick: each(Length(0), Length(0.002)))
  for move in moves {
    drive_on(edit trip, move.seconds * 1s, Length.units(move.seconds * move.meters * 1000))
  }

  for halves in 0..=moves.sum(move => move.seconds) * 2 {
    until = after(0) + halves * 500ms
    text = printing.receipt_text(priced(trip, until))
    expect text.lines().filter(line => line.contains("estimate")).map(line => "{line}")
      == estimate_lines(trip.readings, until)
  }
}
