// The steadiest drive that fits the readings of a coarse odometer. Plot distance against time, and
// give each reading a range, from itself to one tick further. The drive is a string that's pulled
// tight from the first reading to the last, through every range between them.
part proofs/funnel, proofs/steadiest

import ./fraction { Fraction }
import ./place { Place }
import ./record { Reading }
import ./trace { Trace }
import ./units { Distance, Length }

// How far the car may have been beyond a reading.
pub type OdometerTick = Distance where it <= 1

// An end of a range. A tight string only speeds up around a top, and slows around a bottom.
type Side = top | bottom

table Side.opposite(self) -> Side {
  :top    => :bottom
  :bottom => :top
}

// Only the recorded corners matter: a string that fits both ends of a steady stretch fits all of
// its readings.
pub fn drive(take recorded: Trace, tick: OdometerTick) -> Trace {
  claim never panics
  claim result.start() == recorded.start() and result.end() == recorded.end()
  claim result.beyond == recorded.beyond
  claim if tick == 0 { result == recorded } else { is_steadiest(result, recorded.corners, tick) }

  if tick == 0 { return recorded }

  // A range stops at the largest odometer, and the last one stops where the drive ends.
  proof trace.corners_are_in_order(recorded)
  largest = Length.units(Int.max_value())
  var tops = recorded.corners.map(corner => Reading {
    at: corner.at,
    odometer: corner.odometer + min(tick, largest - corner.odometer),
  })

  tops[tops.size - 1] = recorded.end()

  corners = pull_tight(recorded.corners, tops, recorded.beyond)
  proof tight_is_the_drive(corners, recorded, tops, tick)
  Trace.from_corners(corners, recorded.beyond)
}

// The corners of the tight string from the first bottom to `beyond` of a millionth past the last
// top. This is the funnel algorithm. It keeps one string to the top of the latest range, and one to
// its bottom. They share their corners as far as `fork`, and after that each only bends around its
// own side. No point joins the same string twice, so the time is linear however the car moves.
fn pull_tight(bottoms: [Reading], tops: [Reading], beyond: Fraction) -> List<Reading> {
  spec scale = beyond.per_whole
  spec low = points(bottoms, scale)
  spec high = points_to(tops, beyond)

  proved require beyond.has_int_terms() and are_ranges(low, high)
  proved require bottoms.size > 1 or (tops == bottoms and beyond.is_zero())

  claim is_tight(points_to(result, beyond), low, high)

  var upper: List<Reading> = [bottoms[0]], lower: List<Reading> = [bottoms[0]], fork = 0
  last = bottoms.size - 1
  if last == 0 { return upper }

  // This is zero, in the same parts as `beyond`, so that every pull is on one scale.
  exactly = Fraction { ..beyond, parts: 0 }
  for index in 1..last {
    invariant upper[upper.size - 1].at == bottoms[index - 1].at
    invariant upper[0] == bottoms[0] and lower[lower.size - 1] == bottoms[index - 1]
    invariant 0 <= fork < upper.size and fork < lower.size
    invariant funnel_of(:top, upper, lower, fork, scale).is_right(high, low, index, index)

    spec first = funnel_of(:top, upper, lower, fork, scale)
    fork = pull_to(edit upper, Place(tops[index], exactly), :top, lower, fork)
    spec second = funnel_of(:top, upper, lower, fork, scale)
    proof pulling_keeps_it_right(first, second, high, low, index, index)
    fork = pull_to(edit lower, Place(bottoms[index], exactly), :bottom, upper, fork)
    spec third = funnel_of(:bottom, lower, upper, fork, scale)
    proof pulling_keeps_it_right(second.flipped(), third, low, high, index, index + 1)
  }

  spec open = funnel_of(:top, upper, lower, fork, scale)
  fork = pull_to(edit upper, Place(tops[last], beyond), :top, lower, fork)
  proof last_pull_is_tight(
    open,
    Funnel { ..open, string: points_to(upper, beyond), fork },
    low,
    high,
  )
  upper
}

// Moves the end of one side's string to `place`, and returns where it then forks from the other.
fn pull_to(
  edit string: List<Reading>,
  place: Place,
  side: Side,
  other: [Reading],
  fork: Int,
) -> Int {
  proved require 0 <= fork < string.size and fork < other.size and place.beyond.has_int_terms()

  spec scale = place.beyond.per_whole
  spec end = point_of(place)

  claim string.size > 0 and string[string.size - 1] == place.reading()
  claim funnel_of(side, old string, other, fork, scale).is_pulled(end, Funnel {
    side,
    string: points_to(string, place.beyond),
    other: points(other, scale),
    fork: result,
  })

  // It comes away from each corner that it no longer bends around.
  while string.size - 1 > fork
      and not bends(side, string[string.size - 2], string[string.size - 1], place) {
    invariant every i in 0..string.size { string[i] == (old string)[i] }

    string.truncate(string.size - 1)
  }

  // If it's come away from them all, it may catch on those of the other side.
  var shared = fork
  if string.size - 1 == fork {
    while shared + 1 < other.size
        and bends(side.opposite(), other[shared], other[shared + 1], place) {
      invariant every i in 0..string.size {
        string[i] == if i <= fork { (old string)[i] } else { other[i] }
      }

      invariant shared == fork
        or is_bent(
          side.opposite(),
          point_at(other[shared - 1], scale),
          point_at(other[shared], scale),
          end,
        )

      shared += 1
      string.push(other[shared])
    }
  }

  string.push(place.reading())
  shared
}

// Whether a string from a through b to c bends as it would around this side of a range at b.
fn bends(side: Side, a: Reading, b: Reading, c: Place) -> Bool {
  proved require c.beyond.has_int_terms()

  spec scale = c.beyond.per_whole

  claim result == is_bent(side, point_at(a, scale), point_at(b, scale), point_of(c))

  // These are the speeds before and after b, each times both durations.
  duration = (b.at - a.at).micros()
  before = i128(b.odometer.units - a.odometer.units) * (c.at - b.at).micros()
  after = i128(c.odometer.units - b.odometer.units) * duration

  spec extra = c.beyond.parts * duration
  prove turn(point_at(a, scale), point_at(b, scale), point_of(c))
    == (after - before) * scale + extra

  // A number is above a whole one just if its ceiling is, and below it just if its floor is.
  match side {
    :top => after - c.beyond.share_of(-duration) > before
    :bottom => after + c.beyond.share_of(duration) < before
  }
}

// A moment in microseconds, and a place in parts of a millionth. A drive's parts are small enough
// that it ends on a whole one.
pub spec data Point { at: Int, place: Int }

spec fn point_at(reading: Reading, scale: Int) -> Point {
  Point { at: reading.at.micros(), place: reading.odometer.units * scale }
}

spec fn point_of(exact: Place) -> Point {
  Place { at, odometer, beyond } = exact
  Point { at: at.micros(), place: odometer.units * beyond.per_whole + beyond.parts }
}

// The points of these corners, of which the last is really `beyond` of a millionth further.
spec fn points_to(corners: [Reading], beyond: Fraction) -> [Point] {
  claim result.size == corners.size
  claim every i, corner in corners {
    result[i]
      == if i == corners.size - 1 {
        point_of(Place(corner, beyond))
      } else {
        point_at(corner, beyond.per_whole)
      }
  }

  last = corners.last() else return []
  points(corners[..corners.size - 1], beyond.per_whole) + [point_of(Place(last, beyond))]
}

spec fn points(readings: [Reading], scale: Int) -> [Point] {
  readings.map(reading => point_at(reading, scale))
}

// Whether the drive passes through every reading's range, only speeds up at the top of one, and
// only slows at the bottom of one.
pub spec fn is_steadiest(path: Trace, readings: [Reading], tick: OdometerTick) -> Bool {
  opaque
  scale = path.beyond.per_whole
  corners = points_to(path.corners, path.beyond)
  every i in 1..corners.size {
    every reading in readings {
      fits(corners[i - 1], corners[i], point_at(reading, scale), tick.units * scale)
    }
  }
    and every i in 1..corners.size - 1 {
      any reading in readings {
        holds(
          point_at(reading, scale),
          corners[i - 1],
          corners[i],
          corners[i + 1],
          tick.units * scale,
        )
      }
    }
}

// Whether a straight piece of a drive is within this reading's range, if it's under way then.
spec fn fits(from: Point, to: Point, reading: Point, tick: Int) -> Bool {
  duration = to.at - from.at
  covered = (to.place - from.place) * (reading.at - from.at)
  least = reading.place - from.place
  not (from.at <= reading.at <= to.at) or least * duration <= covered <= (least + tick) * duration
}

// Whether this reading's range is what holds the corner at b.
spec fn holds(reading: Point, a: Point, b: Point, c: Point, tick: Int) -> Bool {
  b.at == reading.at
    and (turn(a, b, c) <= 0 or b.place == reading.place + tick)
    and (turn(a, b, c) >= 0 or b.place == reading.place)
}

// Positive if a drive from a through b to c speeds up at b, and negative if it slows. For any c,
// the sign also says whether it's ahead of the straight line through a and b, or behind it.
pub spec fn turn(a: Point, b: Point, c: Point) -> Int {
  opaque
  (c.place - b.place) * (b.at - a.at) - (b.place - a.place) * (c.at - b.at)
}
