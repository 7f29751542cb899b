// Proves that a trace agrees with its readings and never goes backward, and that an extra reading
// along a stretch of constant speed leaves it as it was.
part of trace

// Whether `more` is `readings` with one more at `index`, which agrees with the constant speed
// between its two neighbors. It may repeat either of them.
pub spec fn has_extra_reading(readings: [Reading], more: [Reading], index: Int) -> Bool {
  0 < index < readings.size
    and more.size == readings.size + 1
    and more == readings[..index] + [more[index]] + readings[index..]
    and is_on_the_way(readings[index - 1], more[index], readings[index])
}

pub spec fn is_on_the_way(a: Reading, extra: Reading, b: Reading) -> Bool {
  extra == a or extra == b or (a.at < extra.at < b.at and is_straight(a, extra, b))
}

pub proof fn extra_reading_is_dropped(readings: [Reading], more: [Reading], index: Int) {
  require is_possible(readings), has_extra_reading(readings, more, index)

  claim is_possible(more)
  claim corners_of(more) == corners_of(readings)

  spec a = readings[index - 1]
  spec extra = more[index]
  spec b = readings[index]
  stays_between(a, extra, b)

  // The two lists have the same corners once `b` is added, and the same readings after it.
  ends_with_last(readings[..index])
  extends_alike(corners_of(readings[..index]), extra, b)
  prove corners_of(more[..index + 1]) == extended(corners_of(readings[..index]), extra)
}

proof fn stays_between(a: Reading, extra: Reading, b: Reading) {
  require a == b or leads_to(a, b), is_on_the_way(a, extra, b)

  claim extra == a or leads_to(a, extra)
  claim extra == b or leads_to(extra, b)
}

pub proof fn ends_with_last(readings: [Reading]) {
  require readings.size > 0

  claim corners_of(readings).last() == readings.last()
}

proof fn extends_alike(corners: [Reading], extra: Reading, b: Reading) {
  require corners.size > 0, is_on_the_way(corners[corners.size - 1], extra, b)

  claim extended(extended(corners, extra), b) == extended(corners, b)
}

pub proof fn corners_are_in_order(path: Trace) {
  claim every later in 0..path.corners.size {
    every earlier in 0..later { leads_to(path.corners[earlier], path.corners[later]) }
  }
}

// Dropping readings never moves the car: each corner is a reading, and each reading is exactly on
// the way from one corner to the next.
pub proof fn corners_agree_with_readings(readings: [Reading]) {
  require is_possible(readings)
  decreases readings.size

  claim every corner in corners_of(readings) { readings.has(corner) }
  claim every reading in readings { is_along(corners_of(readings), reading) }
  claim are_in_order(corners_of(readings))

  spec earlier = readings[..readings.size - 1]
  spec next = readings[readings.size - 1]
  if earlier.size > 0 {
    corners_agree_with_readings(earlier)
    prove every reading in earlier { is_along(corners_of(readings), reading) } by {
      stays_along(corners_of(earlier), next, reading)
    }
  }
}

pub spec fn is_along(corners: [Reading], reading: Reading) -> Bool {
  corners.first() == reading
    or any i in 1..corners.size { is_on_the_way(corners[i - 1], reading, corners[i]) }
}

spec fn are_in_order(corners: [Reading]) -> Bool {
  every i in 1..corners.size { leads_to(corners[i - 1], corners[i]) }
}

pub spec fn can_extend(corners: [Reading], next: Reading) -> Bool {
  are_in_order(corners) and corners.last() is some(last) and (last == next or leads_to(last, next))
}

proof fn stays_along(corners: [Reading], next: Reading, reading: Reading) {
  require can_extend(corners, next), is_along(corners, reading)

  spec longer = extended(corners, next)

  claim is_along(longer, reading)

  prove every i in 1..corners.size {
    if is_on_the_way(corners[i - 1], reading, corners[i]) {
      is_on_the_way(longer[i - 1], reading, longer[i])
    }
  } by {
    if longer[i] != corners[i] { stays_on_the_way(corners[i - 1], reading, corners[i], next) }
  }
}

proof fn stays_on_the_way(a: Reading, reading: Reading, b: Reading, c: Reading) {
  require a.at < b.at < c.at, is_straight(a, b, c), is_on_the_way(a, reading, b)

  claim is_on_the_way(a, reading, c)
}

internal proof fn Trace.never_goes_back(self, a: Place, b: Place) {
  require @passes(b), a.at < b.at, a.odometer <= b.odometer
  require a.beyond.is_zero() or @passes(a)

  claim a.odometer < b.odometer or a.beyond.is_zero() or not b.is_behind(a)
  claim b.is_in_range()

  // Either both are on one segment, or there's a corner between them, which is at a whole
  // millionth.
  corners_are_in_order(self)
  prove every j in 1..@corners.size {
    if @segment_to(j).passes(b) { @corners[j - 1].odometer <= b.odometer and b.is_in_range() }
  } by {
    if @segment_to(j).passes(b) { @segment_to(j).passes_within(b) }
  }

  prove every i in 1..@corners.size {
    if @segment_to(i).passes(a) {
      (i == @corners.size - 1 or a.beyond.is_zero() or a.odometer < @corners[i].odometer)
        and not (@segment_to(i).passes(b) and b.is_behind(a))
    }
  } by {
    spec segment = @segment_to(i)
    if segment.passes(a) {
      segment.passes_within(a)
      if segment.passes(b) { segment.never_goes_back(a, b) }
    }
  }
}
