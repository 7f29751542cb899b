// Proves that a trace that's cut at some moment owes nothing to the readings after the next one.
part of dropoff

pub proof fn later_readings_are_ignored(a: [Reading], b: [Reading], index: Int, at: Moment) {
  require 0 <= index < a.size, index < b.size
  require a[..index + 1] == b[..index + 1], at <= a[index].at

  claim if Trace.new(a) returns path
      and cut(path, at) returns short
      and Trace.new(b) returns other_path
      and cut(other_path, at) returns other_short {
    short == other_short
  }

  if Trace.new(a) returns path
      and cut(path, at) returns short
      and Trace.new(b) returns other_path
      and cut(other_path, at) returns other_short {
    is_cut_from_the_first(short, a, index, at)
    is_cut_from_the_first(other_short, b, index, at)
    trace.corners_are_in_order(Trace.new(a[..index + 1]))
    has_one_cut(short, other_short, corners_of(a[..index + 1]), at)
  }
}

pub proof fn has_one_estimate(
  found: Reading?,
  other_found: Reading?,
  a: [Reading],
  b: [Reading],
  index: Int,
  at: Moment,
) {
  require is_possible(a), is_possible(b), 0 <= index < a.size, index < b.size
  require a[..index + 1] == b[..index + 1], at <= a[index].at
  require is_estimated_from(found, a, at), is_estimated_from(other_found, b, at)

  claim found == other_found
}

proof fn is_cut_from_the_first(short: Trace, readings: [Reading], index: Int, at: Moment) {
  require is_possible(readings), 0 <= index < readings.size, at <= readings[index].at
  require is_cut(short, corners_of(readings), at)
  decreases readings.size

  claim is_cut(short, corners_of(readings[..index + 1]), at)

  if index + 1 < readings.size {
    spec earlier = readings[..readings.size - 1]
    trace.ends_with_last(earlier)
    trace.corners_agree_with_readings(earlier)
    was_cut_before(short, corners_of(earlier), readings[readings.size - 1], at)
    is_cut_from_the_first(short, earlier, index, at)
  }
}

proof fn was_cut_before(short: Trace, corners: [Reading], next: Reading, at: Moment) {
  require trace.can_extend(corners, next), at <= corners[corners.size - 1].at
  require is_cut(short, extended(corners, next), at)

  claim is_cut(short, corners, at)

  spec last = corners.size - 1
  if last > 0
      and short.corners.size == corners.size
      and extended(corners, next)[last] != corners[last] {
    passes_alike(corners[last - 1], short.exact_end(), corners[last], next)
  }
}

// The car's place is the same, however far its segment goes on.
proof fn passes_alike(a: Reading, place: Place, b: Reading, c: Reading) {
  require leads_to(a, b), leads_to(b, c), trace.is_straight(a, b, c)
  require Segment { from: a, to: Place(c) }.passes(place), place.at <= b.at

  claim Segment { from: a, to: Place(b) }.passes(place)

  spec covered = place.parts_from(a)
  spec elapsed = (place.at.micros() - a.at.micros()) * place.beyond.per_whole
  spec (near, far) = (b.at.micros() - a.at.micros(), c.at.micros() - a.at.micros())
  fraction.cancels(covered * near, (b.odometer.units - a.odometer.units) * elapsed, far)
}

proof fn has_one_cut(a: Trace, b: Trace, corners: [Reading], at: Moment) {
  require is_cut(a, corners, at), is_cut(b, corners, at)
  require every later in 0..corners.size {
    every earlier in 0..later { leads_to(corners[earlier], corners[later]) }
  }

  claim a == b

  spec last = a.corners.size - 1
  if last > 0 {
    spec segment = Segment { from: corners[last - 1], to: Place(corners[last]) }
    segment.never_goes_back(a.exact_end(), b.exact_end())
    segment.never_goes_back(b.exact_end(), a.exact_end())
  }
}

pub proof fn no_estimate_at_the_end(readings: [Reading]) {
  require is_possible(readings)

  claim estimated_from(readings, readings[readings.size - 1].at) is none
}
