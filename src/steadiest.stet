// The steadiest drive that fits the readings of a coarse odometer. Plot distance against time, and
// give each reading a range, from itself to one tick further. The drive is a string that's pulled
// tight from the first reading to the last, through every range between them.
import ./trace { Reading, Trace }
import ./units { Distance }

// How far the car may have been beyond a reading.
pub type OdometerTick = Distance where it <= 1

// An end of a range. A tight string only speeds up around a top, and slows around a bottom.
type Side = top | bottom

table Side.opposite(self) -> Side {
  :top    => :bottom
  :bottom => :top
}

// Only the recorded corners matter: a string that fits both ends of a steady stretch fits all of
// its readings.
pub fn drive(recorded: Trace, tick: OdometerTick) -> Trace {
  if tick == 0 { return recorded }

  // The car never passes its last reading, so that one's range is a single point.
  end = recorded.end().odometer
  tops = recorded.corners.map(corner => Reading {
    at: corner.at,
    odometer: corner.odometer + min(tick, end - corner.odometer),
  })

  Trace.from_corners(pull_tight(recorded.corners, tops))
}

// The corners of the tight string from the first bottom to the last. This is the funnel algorithm.
// It keeps one string to the top of the latest range, and one to its bottom. They share their
// corners as far as `fork`, and after that each only bends around its own side. No point joins
// the same string twice, so the time is linear however the car moves.
fn pull_tight(bottoms: [Reading], tops: [Reading]) -> List<Reading> {
  var upper: List<Reading> = [bottoms[0]], lower: List<Reading> = [bottoms[0]], fork = 0
  for index in 1..bottoms.size {
    fork = pull_to(edit upper, tops[index], :top, lower, fork)
    fork = pull_to(edit lower, bottoms[index], :bottom, upper, fork)
  }

  lower
}

// Moves the end of one side's string to `point`, and returns where it then forks from the other.
fn pull_to(
  edit string: List<Reading>,
  point: Reading,
  side: Side,
  other: [Reading],
  fork: Int,
) -> Int {
  // It comes away from each corner that it no longer bends around.
  while string.size - 1 > fork
      and not bends(side, string[string.size - 2], string[string.size - 1], point) {
    string.truncate(string.size - 1)
  }

  // If it's come away from them all, it may catch on those of the other side.
  var shared = fork
  if string.size - 1 == fork {
    while shared + 1 < other.size
        and bends(side.opposite(), other[shared], other[shared + 1], point) {
      shared += 1
      string.push(other[shared])
    }
  }

  string.push(point)
  shared
}

// Whether a string from a through b to c bends as it would around this side of a range at b.
fn bends(side: Side, a: Reading, b: Reading, c: Reading) -> Bool {
  // These are the speeds before and after b, each times both durations.
  before = i128(b.odometer.units - a.odometer.units) * (c.at - b.at).micros()
  after = i128(c.odometer.units - b.odometer.units) * (b.at - a.at).micros()
  match side {
    :top => after > before
    :bottom => after < before
  }
}
