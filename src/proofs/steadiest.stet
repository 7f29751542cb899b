// Proves that a tight string through the recorded corners' ranges is the steadiest drive.
part of steadiest

proof fn tight_is_the_drive(
  corners: [Reading],
  recorded: Trace,
  tops: [Reading],
  tick: OdometerTick,
) {
  spec scale = recorded.beyond.per_whole
  spec string = points_to(corners, recorded.beyond)
  spec low = points(recorded.corners, scale)
  spec high = points_to(tops, recorded.beyond)

  require tick > 0,
    are_ranges(low, high),
    is_tight(string, low, high),
    tops.last() == recorded.end()
  require every i in 0..tops.size - 1 {
    tops[i].odometer.units == min(recorded.corners[i].odometer.units + tick.units, Int.max_value())
  }

  claim corners.first() == recorded.start() and corners.last() == recorded.end()
  claim every i in 1..corners.size { record.leads_to(corners[i - 1], corners[i]) }
  claim is_steadiest(Trace.from_corners(corners, recorded.beyond), recorded.corners, tick)

  tight_never_goes_back(string, low, high, string.size)
  tight_is_steadiest(string, low, high, tick.units * scale)
}

// To go back, it would have to slow at a bottom, and no later range is lower than that.
proof fn tight_never_goes_back(string: [Point], bottoms: [Point], tops: [Point], done: Int) {
  require are_ranges(bottoms, tops), is_tight(string, bottoms, tops), done <= string.size
  decreases done

  claim every i in 1..done { string[i - 1].place <= string[i].place }

  if done > 1 {
    tight_never_goes_back(string, bottoms, tops, done - 1)
    if done > 2 {
      turns_at_a_standstill(string[done - 3], string[done - 2], string[done - 1])
    }
  }
}

proof fn turns_at_a_standstill(a: Point, b: Point, c: Point) {
  require leads_to(a, b), b.at < c.at

  claim if c.place < b.place { turn(a, b, c) < 0 }
  claim if c.place == b.place { turn(a, b, c) <= 0 }
}

proof fn tight_is_steadiest(string: [Point], bottoms: [Point], tops: [Point], tick: Int) {
  require are_ranges(bottoms, tops), is_tight(string, bottoms, tops)
  require every i in 1..string.size { leads_to(string[i - 1], string[i]) }

  spec end = tops[tops.size - 1].place

  require every i, top in tops {
    top.place == bottoms[i].place + tick or end <= top.place <= bottoms[i].place + tick
  }

  claim every i in 1..string.size {
    every j in 0..bottoms.size { fits(string[i - 1], string[i], bottoms[j], tick) }
  }

  claim every i in 1..string.size - 1 {
    any bottom in bottoms { holds(bottom, string[i - 1], string[i], string[i + 1], tick) }
  }

  prove every i in 1..string.size {
    every j in 0..bottoms.size { fits(string[i - 1], string[i], bottoms[j], tick) }
  } by {
    prove if string[i - 1].at == bottoms[j].at {
      string[i - 1] == bottoms[j] or string[i - 1] == tops[j]
    }

    clearing_both_ends_fits(string[i - 1], string[i], bottoms[j], tops[j], tick)
  }

  // A top that was cut short is no lower than the end, so the string can't speed up.
  prove every i in 1..string.size - 1 {
    any bottom in bottoms { holds(bottom, string[i - 1], string[i], string[i + 1], tick) }
  } by {
    prove string[i + 1].place <= end
    if turn(string[i - 1], string[i], string[i + 1]) > 0 or not bottoms.has(string[i]) {
      if tops.find(string[i]) is some(j) {
        prove holds(bottoms[j], string[i - 1], string[i], string[i + 1], tick)
      }
    }
  }
}

proof fn clearing_both_ends_fits(from: Point, to: Point, bottom: Point, top: Point, tick: Int) {
  require from.at < to.at, top.at == bottom.at
  require bottom.place <= top.place <= bottom.place + tick
  require if from.at == bottom.at { from == bottom or from == top }
  require if from.at < bottom.at <= to.at {
    line_clears(from, to, bottom, :bottom) and line_clears(from, to, top, :top)
  }

  claim fits(from, to, bottom, tick)
}

// A reading that the trace dropped is on a steady stretch, along which the drive is straight too.
pub proof fn dropped_readings_fit(
  path: Trace,
  recorded: Trace,
  readings: [Reading],
  tick: OdometerTick,
) {
  require record.is_possible(readings), recorded.corners == trace.corners_of(readings)
  require path.start() == recorded.start(),
    path.end() == recorded.end(),
    path.beyond == fraction.zero

  claim if is_steadiest(path, recorded.corners, tick) { is_steadiest(path, readings, tick) }

  if is_steadiest(path, recorded.corners, tick) {
    trace.corners_agree_with_readings(readings)

    spec string = points_to(path.corners, path.beyond)
    prove every i in 1..string.size {
      every reading in readings {
        fits(string[i - 1], string[i], point_at(reading, 1), tick.units)
      }
    } by {
      fits_along(string[i - 1], string[i], recorded, reading, tick.units)
    }
  }
}

proof fn fits_along(from: Point, to: Point, recorded: Trace, reading: Reading, tick: Int) {
  spec corners = recorded.corners

  require from.at < to.at, trace.is_along(corners, reading)
  require corners.any(each => each.at.micros() == from.at),
    corners.any(each => each.at.micros() == to.at)
  require every corner in corners { fits(from, to, point_at(corner, 1), tick) }

  spec point = point_at(reading, 1)

  claim fits(from, to, point, tick)

  trace.corners_are_in_order(recorded)
  prove every i in 1..corners.size {
    if trace.is_on_the_way(corners[i - 1], reading, corners[i]) { fits(from, to, point, tick) }
  } by {
    if corners[i - 1].at < reading.at < corners[i].at and from.at <= point.at <= to.at {
      fits_between(from, to, point_at(corners[i - 1], 1), point, point_at(corners[i], 1), tick)
    }
  }
}

proof fn fits_between(from: Point, to: Point, a: Point, reading: Point, b: Point, tick: Int) {
  require from.at <= a.at < reading.at < b.at <= to.at, turn(a, reading, b) == 0
  require fits(from, to, a, tick), fits(from, to, b, tick)

  claim fits(from, to, reading, tick)

  spec before = reading.at - a.at
  spec after = b.at - reading.at
  spec most = tick * (to.at - from.at)
  mean_is_between(
    lead(from, to, reading),
    lead(from, to, a),
    lead(from, to, b),
    after,
    before,
    most,
  )
}

// How far a straight piece is beyond a reading, times the piece's duration.
spec fn lead(from: Point, to: Point, reading: Point) -> Int {
  (to.place - from.place) * (reading.at - from.at)
    - (reading.place - from.place) * (to.at - from.at)
}

proof fn mean_is_between(mean: Int, a: Int, b: Int, a_weight: Int, b_weight: Int, most: Int) {
  require a_weight > 0, b_weight > 0, mean * (b_weight + a_weight) == a * a_weight + b * b_weight
  require 0 <= a <= most, 0 <= b <= most

  claim 0 <= mean <= most
}
