// The steadiest drive that fits the readings of a coarse odometer. Plot distance against time, and
// give each reading a range, from itself to one tick further. The drive is a string that's pulled
// tight from the first reading to the last, through every range between them.
part proofs/funnel, proofs/steadiest

import ./trace { Reading, Trace }
import ./units { Distance }

// How far the car may have been beyond a reading.
pub type OdometerTick = Distance where it <= 1

// An end of a range. A tight string only speeds up around a top, and slows around a bottom.
type Side = top | bottom

table Side.opposite(self) -> Side {
  :top    => :bottom
  :bottom => :top
}

// Only the recorded corners matter: a string that fits both ends of a steady stretch fits all of
// its readings.
pub fn drive(recorded: Trace, tick: OdometerTick) -> Trace {
  claim never panics
  claim result.start() == recorded.start() and result.end() == recorded.end()
  claim result.beyond == recorded.beyond
  claim if tick == 0 {
    result == recorded
  } else {
    is_steadiest(result.corners, recorded.corners, tick)
  }

  if tick == 0 { return recorded }

  // The car never passes its last reading, so that one's range is a single point.
  proof trace.corners_are_in_order(recorded)
  end = recorded.end().odometer
  tops = recorded.corners.map(corner => Reading {
    at: corner.at,
    odometer: corner.odometer + min(tick, end - corner.odometer),
  })

  corners = pull_tight(recorded.corners, tops)
  proof tight_never_goes_back(corners, recorded.corners, tops, corners.size)
  proof tight_is_steadiest(corners, recorded.corners, tops, tick)
  Trace.from_corners(corners, recorded.beyond)
}

// The corners of the tight string from the first bottom to the last. This is the funnel algorithm.
// It keeps one string to the top of the latest range, and one to its bottom. They share their
// corners as far as `fork`, and after that each only bends around its own side. No point joins
// the same string twice, so the time is linear however the car moves.
fn pull_tight(bottoms: [Reading], tops: [Reading]) -> List<Reading> {
  proved require are_ranges(bottoms, tops)

  claim is_tight(result, bottoms, tops)

  var upper: List<Reading> = [bottoms[0]], lower: List<Reading> = [bottoms[0]], fork = 0
  for index in 1..bottoms.size {
    invariant upper[upper.size - 1].at == bottoms[index - 1].at
    invariant lower[0] == bottoms[0] and lower[lower.size - 1] == bottoms[index - 1]
    invariant Funnel { side: :top, string: upper, other: lower, fork }.is_right(
      tops, bottoms, index, index,
    )

    spec first = Funnel { side: :top, string: upper, other: lower, fork }
    fork = pull_to(edit upper, tops[index], :top, lower, fork)
    spec second = Funnel { side: :top, string: upper, other: lower, fork }
    proof pulling_keeps_it_right(first, second, tops, bottoms, index, index)
    fork = pull_to(edit lower, bottoms[index], :bottom, upper, fork)
    spec third = Funnel { side: :bottom, string: lower, other: upper, fork }
    proof pulling_keeps_it_right(second.flipped(), third, bottoms, tops, index, index + 1)
  }

  lower
}

// Moves the end of one side's string to `point`, and returns where it then forks from the other.
fn pull_to(
  edit string: List<Reading>,
  point: Reading,
  side: Side,
  other: [Reading],
  fork: Int,
) -> Int {
  proved require 0 <= fork < string.size and fork < other.size

  claim Funnel { side, string: old string, other, fork }.is_pulled(point, Funnel {
    side,
    string,
    other,
    fork: result,
  })

  // It comes away from each corner that it no longer bends around.
  while string.size - 1 > fork
      and not bends(side, string[string.size - 2], string[string.size - 1], point) {
    invariant every i in 0..string.size { string[i] == (old string)[i] }

    string.truncate(string.size - 1)
  }

  // If it's come away from them all, it may catch on those of the other side.
  var shared = fork
  if string.size - 1 == fork {
    while shared + 1 < other.size
        and bends(side.opposite(), other[shared], other[shared + 1], point) {
      invariant every i in 0..string.size {
        string[i] == if i <= fork { (old string)[i] } else { other[i] }
      }

      invariant shared == fork or is_bent(side.opposite(), other[shared - 1], other[shared], point)

      shared += 1
      string.push(other[shared])
    }
  }

  string.push(point)
  shared
}

// Whether a string from a through b to c bends as it would around this side of a range at b.
fn bends(side: Side, a: Reading, b: Reading, c: Reading) -> Bool {
  claim result == is_bent(side, a, b, c)

  // These are the speeds before and after b, each times both durations.
  before = i128(b.odometer.units - a.odometer.units) * (c.at - b.at).micros()
  after = i128(c.odometer.units - b.odometer.units) * (b.at - a.at).micros()
  match side {
    :top => after > before
    :bottom => after < before
  }
}

// Whether a drive with these corners passes through every reading's range, only speeds up at the
// top of one, and only slows at the bottom of one.
pub spec fn is_steadiest(corners: [Reading], readings: [Reading], tick: OdometerTick) -> Bool {
  opaque
  every i in 1..corners.size {
    every reading in readings { fits(corners[i - 1], corners[i], reading, tick) }
  }
    and every i in 1..corners.size - 1 {
      any reading in readings {
        holds(reading, corners[i - 1], corners[i], corners[i + 1], tick)
      }
    }
}

// Whether a straight piece of a drive is within this reading's range, if it's under way then.
spec fn fits(from: Reading, to: Reading, reading: Reading, tick: OdometerTick) -> Bool {
  duration = to.at.micros() - from.at.micros()
  covered = (to.odometer.units - from.odometer.units) * (reading.at.micros() - from.at.micros())
  least = reading.odometer.units - from.odometer.units
  not (from.at <= reading.at <= to.at)
    or least * duration <= covered <= (least + tick.units) * duration
}

// Whether this reading's range is what holds the corner at b.
spec fn holds(reading: Reading, a: Reading, b: Reading, c: Reading, tick: OdometerTick) -> Bool {
  b.at == reading.at
    and (turn(a, b, c) <= 0 or b.odometer.units == reading.odometer.units + tick.units)
    and (turn(a, b, c) >= 0 or b.odometer == reading.odometer)
}

// Positive if a drive from a through b to c speeds up at b, and negative if it slows. For any c,
// the sign also says whether it's ahead of the straight line through a and b, or behind it.
pub spec fn turn(a: Reading, b: Reading, c: Reading) -> Int {
  opaque
  (c.odometer.units - b.odometer.units) * (b.at.micros() - a.at.micros())
    - (b.odometer.units - a.odometer.units) * (c.at.micros() - b.at.micros())
}
