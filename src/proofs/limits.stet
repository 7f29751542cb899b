// Proves that an extra reading along a stretch of constant speed never makes a trip too fast.
part of limits

pub proof fn extra_reading_is_within_limits(
  readings: [Reading],
  more: [Reading],
  index: Int,
  unit: DistanceUnit,
) {
  require is_within_limits(readings, unit), has_extra_reading(readings, more, index)

  claim is_within_limits(more, unit)

  spec a = readings[index - 1]
  spec b = readings[index]
  prove every later in 0..more.size { not is_too_fast(more, later, unit) } by {
    prove every earlier in 0..later { can_reach(more[earlier], more[later], unit) } by {
      stays_in_reach(a, more[index], b, more[earlier], unit)
      stays_in_reach(a, more[index], b, more[later], unit)
    }
  }
}

// A reading that's in reach of both ends of a steady stretch is in reach of all of it.
proof fn stays_in_reach(
  a: Reading,
  extra: Reading,
  b: Reading,
  other: Reading,
  unit: DistanceUnit,
) {
  require is_on_the_way(a, extra, b)

  claim if can_reach(other, a, unit) and can_reach(other, b, unit) { can_reach(other, extra, unit) }
  claim if can_reach(a, other, unit) and can_reach(b, other, unit) { can_reach(extra, other, unit) }
}
