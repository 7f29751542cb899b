// Proves that a tight string through the recorded corners' ranges is the steadiest drive.
part of steadiest

// To go back, it would have to slow at a bottom, and no later range is lower than that.
proof fn tight_never_goes_back(string: [Reading], bottoms: [Reading], tops: [Reading], done: Int) {
  require are_ranges(bottoms, tops), is_tight(string, bottoms, tops), done <= string.size
  decreases done

  claim every i in 1..done { string[i - 1].odometer <= string[i].odometer }

  if done > 1 {
    tight_never_goes_back(string, bottoms, tops, done - 1)
    if done > 2 {
      turns_at_a_standstill(string[done - 3], string[done - 2], string[done - 1])
    }
  }
}

proof fn turns_at_a_standstill(a: Reading, b: Reading, c: Reading) {
  require trace.leads_to(a, b), b.at < c.at

  claim if c.odometer < b.odometer { turn(a, b, c) < 0 }
  claim if c.odometer == b.odometer { turn(a, b, c) <= 0 }
}

proof fn tight_is_steadiest(
  string: [Reading],
  bottoms: [Reading],
  tops: [Reading],
  tick: OdometerTick,
) {
  require are_ranges(bottoms, tops), is_tight(string, bottoms, tops)
  require every i in 1..string.size { trace.leads_to(string[i - 1], string[i]) }

  spec end = bottoms[bottoms.size - 1].odometer.units

  require every i, top in tops {
    top.odometer.units == min(bottoms[i].odometer.units + tick.units, end)
  }

  claim is_steadiest(string, bottoms, tick)

  prove every i in 1..string.size {
    every j in 0..bottoms.size { fits(string[i - 1], string[i], bottoms[j], tick) }
  } by {
    prove if string[i - 1].at == bottoms[j].at {
      string[i - 1] == bottoms[j] or string[i - 1] == tops[j]
    }

    clearing_both_ends_fits(string[i - 1], string[i], bottoms[j], tops[j], tick)
  }

  // A top that was cut short is at the last reading, where the string can't speed up.
  prove every i in 1..string.size - 1 {
    any bottom in bottoms { holds(bottom, string[i - 1], string[i], string[i + 1], tick) }
  } by {
    prove string[i + 1].odometer.units <= end
    if turn(string[i - 1], string[i], string[i + 1]) > 0 or not bottoms.has(string[i]) {
      if tops.find(string[i]) is some(j) {
        prove holds(bottoms[j], string[i - 1], string[i], string[i + 1], tick)
      }
    }
  }
}

proof fn clearing_both_ends_fits(
  from: Reading,
  to: Reading,
  bottom: Reading,
  top: Reading,
  tick: OdometerTick,
) {
  require from.at < to.at, top.at == bottom.at
  require bottom.odometer.units <= top.odometer.units <= bottom.odometer.units + tick.units
  require if from.at == bottom.at { from == bottom or from == top }
  require if from.at < bottom.at <= to.at {
    line_clears(from, to, bottom, :bottom) and line_clears(from, to, top, :top)
  }

  claim fits(from, to, bottom, tick)
}

// A reading that the trace dropped is on a steady stretch, along which the drive is straight too.
pub proof fn dropped_readings_fit(
  path: Trace,
  recorded: Trace,
  readings: [Reading],
  tick: OdometerTick,
) {
  require trace.is_possible(readings), recorded.corners == trace.corners_of(readings)
  require path.start() == recorded.start(), path.end() == recorded.end()

  claim if is_steadiest(path.corners, recorded.corners, tick) {
    is_steadiest(path.corners, readings, tick)
  }

  if is_steadiest(path.corners, recorded.corners, tick) {
    trace.corners_agree_with_readings(readings)

    prove every i in 1..path.corners.size {
      every reading in readings { fits(path.corners[i - 1], path.corners[i], reading, tick) }
    } by {
      fits_along(path.corners[i - 1], path.corners[i], recorded, reading, tick)
    }
  }
}

proof fn fits_along(
  from: Reading,
  to: Reading,
  recorded: Trace,
  reading: Reading,
  tick: OdometerTick,
) {
  spec corners = recorded.corners

  require from.at < to.at, trace.is_along(corners, reading)
  require corners.any(each => each.at == from.at), corners.any(each => each.at == to.at)
  require every corner in corners { fits(from, to, corner, tick) }

  claim fits(from, to, reading, tick)

  trace.corners_are_in_order(recorded)
  prove every i in 1..corners.size {
    if trace.is_on_the_way(corners[i - 1], reading, corners[i]) { fits(from, to, reading, tick) }
  } by {
    if corners[i - 1].at < reading.at < corners[i].at and from.at <= reading.at <= to.at {
      fits_between(from, to, corners[i - 1], reading, corners[i], tick)
    }
  }
}

proof fn fits_between(
  from: Reading,
  to: Reading,
  a: Reading,
  reading: Reading,
  b: Reading,
  tick: OdometerTick,
) {
  require from.at <= a.at < reading.at < b.at <= to.at, trace.is_straight(a, reading, b)
  require fits(from, to, a, tick), fits(from, to, b, tick)

  claim fits(from, to, reading, tick)

  spec before = reading.at.micros() - a.at.micros()
  spec after = b.at.micros() - reading.at.micros()
  spec most = tick.units * (to.at.micros() - from.at.micros())
  mean_is_between(
    lead(from, to, reading),
    lead(from, to, a),
    lead(from, to, b),
    after,
    before,
    most,
  )
}

// How far a straight piece is beyond a reading, times the piece's duration.
spec fn lead(from: Reading, to: Reading, reading: Reading) -> Int {
  (to.odometer.units - from.odometer.units) * (reading.at.micros() - from.at.micros())
    - (reading.odometer.units - from.odometer.units) * (to.at.micros() - from.at.micros())
}

proof fn mean_is_between(mean: Int, a: Int, b: Int, a_weight: Int, b_weight: Int, most: Int) {
  require a_weight > 0, b_weight > 0, mean * (b_weight + a_weight) == a * a_weight + b * b_weight
  require 0 <= a <= most, 0 <= b <= most

  claim 0 <= mean <= most
}
