// Proves that `split` gives each leg the right rate and basis, one piece at a time.
part of legs

// A piece has one rate, and lies between the corner at `index` and the one before it.
proof fn piece_is_right(piece: Leg, path: Trace, index: Int, rates: Schedule, rate: Rate) {
  require 0 < index < path.corners.size

  spec segment = path.segment_to(index)

  require segment.from.at <= piece.stretch.from.at, segment.passes(piece.stretch.end())
  require rates.keeps(rate, piece.stretch.from.at, piece.stretch.to.at)
  require piece.rate_name == rate.name, piece.step == rate.step
  require (piece.basis is :time) == is_crawling(segment, piece.step)

  claim piece.has_rate_in_force(rates) and piece.follows(path)

  trace.corners_are_in_order(path)
}

spec fn is_joined(first: Leg, second: Leg, whole: Leg) -> Bool {
  first.basis == second.basis == whole.basis
    and first.rate_name == second.rate_name == whole.rate_name
    and whole.step == first.step
    and whole.stretch.from == first.stretch.from
    and first.stretch.to == second.stretch.from
    and second.stretch.to == whole.stretch.to
    and second.stretch.beyond == whole.stretch.beyond
}

proof fn joining_keeps_them_right(
  first: Leg,
  second: Leg,
  whole: Leg,
  path: Trace,
  rates: Schedule,
) {
  require rates.has_distinct_names(), is_joined(first, second, whole)
  require first.has_rate_in_force(rates), first.follows(path)
  require second.has_rate_in_force(rates), second.follows(path)

  claim whole.has_rate_in_force(rates) and whole.follows(path)

  rates.name_settles_rate(first.stretch.from.at, second.stretch.from.at)

  // The two share a rate's name, so they share its step too.
  prove first.step == second.step
}

proof fn adding_keeps_them_right(
  before: [Leg],
  piece: Leg,
  after: [Leg],
  path: Trace,
  rates: Schedule,
) {
  spec last = before.size - 1

  require rates.has_distinct_names(), are_right(before, path, rates)
  require piece.has_rate_in_force(rates), piece.follows(path)
  require after == before + [piece]
    or (last >= 0
      and after.size == before.size
      and after[..last] == before[..last]
      and is_joined(before[last], piece, after[last]))

  claim are_right(after, path, rates)

  if after.size == before.size {
    joining_keeps_them_right(before[last], piece, after[last], path, rates)
  }
}

pub spec fn place_after(legs: [Leg], path: Trace) -> Place {
  last = legs.last() else return Place(path.start())
  last.stretch.end()
}

pub proof fn each_can_follow_the_last(legs: [Leg], index: Int, path: Trace, rates: Schedule) {
  require 0 <= index < legs.size,
    runs_between(legs, path.start(), path.end()),
    are_right(legs, path, rates)

  spec start = place_after(legs[..index], path)

  claim legs[index].can_follow(start)

  path.never_goes_back(start, legs[index].stretch.end())
}
