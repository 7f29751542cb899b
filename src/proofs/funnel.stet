// Proves that `pull_tight` makes a tight string through every range. The idea is that each straight
// piece after the fork, if it's carried on, passes through all the later ranges so far.
part of steadiest

spec fn leads_to(a: Point, b: Point) -> Bool { a.at < b.at and a.place <= b.place }

spec fn are_ranges(bottoms: [Point], tops: [Point]) -> Bool {
  bottoms.size > 0
    and tops.size == bottoms.size
    and every i in 0..bottoms.size {
      tops[i].at == bottoms[i].at and bottoms[i].place <= tops[i].place
    }
    and every later in 0..bottoms.size {
      every earlier in 0..later { leads_to(bottoms[earlier], bottoms[later]) }
    }
}

spec fn is_tight(string: [Point], bottoms: [Point], tops: [Point]) -> Bool {
  string.size > 0
    and string[0] == bottoms[0]
    and string[string.size - 1] == tops[bottoms.size - 1]
    and every i in 1..string.size { string[i - 1].at < string[i].at }
    and is_held(string, :bottom, bottoms, tops)
    and every bottom in bottoms { clears(string, string.size, bottom, :bottom) }
    and every top in tops { clears(string, string.size, top, :top) }
}

spec fn is_bent(side: Side, a: Point, b: Point, c: Point) -> Bool {
  match side {
    :top => turn(a, b, c) > 0
    :bottom => turn(a, b, c) < 0
  }
}

// Whether the line through a and b is at or below this top of a range, or at or above this bottom.
spec fn line_clears(a: Point, b: Point, end: Point, side: Side) -> Bool {
  not is_bent(side.opposite(), a, b, end)
}

// Whether the string clears this end of a range, as do its pieces after `fork` if they're carried
// on.
spec fn clears(string: [Point], fork: Int, end: Point, side: Side) -> Bool {
  every i in 1..string.size {
    if string[i - 1].at < end.at and (end.at <= string[i].at or i > fork) {
      line_clears(string[i - 1], string[i], end, side)
    }
  }
}

// Whether each corner is an end of a range, and of the side that the string bends around there.
spec fn is_held(string: [Point], side: Side, ends: [Point], other_ends: [Point]) -> Bool {
  every i in 0..string.size { ends.has(string[i]) or other_ends.has(string[i]) }
    and every i in 1..string.size - 1 {
      (not is_bent(side, string[i - 1], string[i], string[i + 1]) or ends.has(string[i]))
        and (not is_bent(side.opposite(), string[i - 1], string[i], string[i + 1])
          or other_ends.has(string[i]))
    }
}

// Whether `end`, on this side of its range, is at or beyond `other`.
spec fn is_across(side: Side, end: Point, other: Point) -> Bool {
  end.at == other.at and match side {
    :top => end.place >= other.place
    :bottom => end.place <= other.place
  }
}

// The two strings, as seen from one side.
spec data Funnel { side: Side, string: List<Point>, other: List<Point>, fork: Int }
  where 0 <= fork < string.size and fork < other.size

spec fn funnel_of(
  side: Side,
  string: [Reading],
  other: [Reading],
  fork: Int,
  scale: Int,
) -> Funnel {
  require 0 <= fork < string.size, fork < other.size

  Funnel { side, string: points(string, scale), other: points(other, scale), fork }
}

spec fn Funnel.flipped(self) -> Funnel {
  Funnel { side: @side.opposite(), string: @other, other: @string, fork: @fork }
}

spec fn Funnel.last(self) -> Point { @string[@string.size - 1] }

spec fn Funnel.other_last(self) -> Point { @other[@other.size - 1] }

spec fn curves(string: [Point], fork: Int, side: Side) -> Bool {
  fork >= 0
    and every i in 1..string.size { string[i - 1].at < string[i].at }
    and every i in fork + 1..string.size - 1 {
      is_bent(side, string[i - 1], string[i], string[i + 1])
    }
}

// Whether the strings are one as far as the fork, and then curve away from each other.
spec fn Funnel.is_open(self) -> Bool {
  curves(@string, @fork, @side)
    and curves(@other, @fork, @side.opposite())
    and every i in 0..=@fork { @string[i] == @other[i] }
    and (@fork + 1 == @string.size
      or @fork + 1 == @other.size
      or (line_clears(@other[@fork], @other[@fork + 1], @string[@fork + 1], @side)
        and line_clears(@string[@fork], @string[@fork + 1], @other[@fork + 1], @side.opposite())))
}

spec fn Funnel.is_held(self, ends: [Point], other_ends: [Point]) -> Bool {
  is_held(@string, @side, ends, other_ends)
    and every i in @fork + 1..@string.size { ends.has(@string[i]) }
    and (@string.size == 1 or ends.has(@last()))
}

spec fn Funnel.clears(self, end: Point, side: Side) -> Bool {
  clears(@string, @fork, end, side) and clears(@other, @fork, end, side)
}

// Whether all is well once this many ends of each side have been taken in.
spec fn Funnel.is_right(
  self,
  ends: [Point],
  other_ends: [Point],
  done: Int,
  other_done: Int,
) -> Bool {
  0 <= done <= ends.size
    and 0 <= other_done <= other_ends.size
    and @is_open()
    and @is_held(ends, other_ends)
    and @flipped().is_held(other_ends, ends)
    and every i in 0..done { @clears(ends[i], @side) }
    and every i in 0..other_done { @clears(other_ends[i], @side.opposite()) }
}

// What `pull_to` does. The string runs straight to `point` from its corner at `last`.
spec fn Funnel.is_pulled(self, point: Point, after: Funnel) -> Bool {
  last = after.string.size - 2
  after.side == @side
    and after.other == @other
    and after.last() == point
    and @fork <= after.fork <= last
    and if after.fork == @fork {
      last < @string.size
        and every i in 0..=last { after.string[i] == @string[i] }
        and (last + 1 == @string.size
          or not is_bent(@side, @string[last], @string[last + 1], point))
        and (last == @fork or is_bent(@side, @string[last - 1], @string[last], point))
    } else {
      last == after.fork
        and every i in 0..=last {
          after.string[i] == if i <= @fork { @string[i] } else { @other[i] }
        }
        and is_bent(@side.opposite(), @other[last - 1], @other[last], point)
    }
    and (last > after.fork
      or last + 1 == @other.size
      or line_clears(@other[last], @other[last + 1], point, @side))
}

// Whether an open funnel is pulled to an end of the next range.
spec fn Funnel.moves_on(self, point: Point, after: Funnel) -> Bool {
  @is_open()
    and @is_pulled(point, after)
    and @last().at < point.at
    and (@other_last().at < point.at or is_across(@side, point, @other_last()))
}

proof fn pulling_keeps_it_right(
  before: Funnel,
  after: Funnel,
  ends: [Point],
  other_ends: [Point],
  done: Int,
  other_done: Int,
) {
  require 0 < done < ends.size, ends.size == other_ends.size, done <= other_done <= done + 1
  require every i in 0..ends.size { is_across(before.side, ends[i], other_ends[i]) }
  require every later in 0..ends.size {
    every earlier in 0..later { ends[earlier].at < ends[later].at }
  }

  require before.last().at == ends[done - 1].at, before.other_last().at == ends[other_done - 1].at
  require other_done == done or before.other_last() == other_ends[done]
  require before.is_right(ends, other_ends, done, other_done), before.is_pulled(ends[done], after)

  claim after.is_right(ends, other_ends, done + 1, other_done)
  claim after.flipped().is_right(other_ends, ends, other_done, done + 1)

  spec point = ends[done]
  stays_open(before, point, after)
  stays_held(before, point, after, ends, other_ends)
  clears_new_end(before, point, after)

  // The ends that were taken in before are still cleared, on both sides.
  prove every i in 0..done { after.clears(ends[i], before.side) } by {
    // This mirrors the step below.
    still_clears(before, point, after, ends[i], before.side)
  }

  prove every i in 0..other_done { after.clears(other_ends[i], before.side.opposite()) } by {
    still_clears(before, point, after, other_ends[i], before.side.opposite())
  }
}

// A string that ends at the last top is above the last bottom.
proof fn last_pull_is_tight(before: Funnel, after: Funnel, bottoms: [Point], tops: [Point]) {
  spec last = bottoms.size - 1

  require are_ranges(bottoms, tops), last > 0, before.side is :top, before.string[0] == bottoms[0]
  require before.last().at == bottoms[last - 1].at, before.other_last().at == bottoms[last - 1].at
  require before.is_right(tops, bottoms, last, last), before.is_pulled(tops[last], after)

  claim is_tight(after.string, bottoms, tops)

  pulling_keeps_it_right(before, after, tops, bottoms, last, last)
  times_rise(after.string)
  compares_at_once(after.string[after.string.size - 2], tops[last], bottoms[last])
  prove every i in 0..last { clears(after.string, after.string.size, bottoms[i], :bottom) }
  prove every i in 0..=last { clears(after.string, after.string.size, tops[i], :top) }
}

proof fn stays_open(before: Funnel, point: Point, after: Funnel) {
  require before.moves_on(point, after)

  claim after.is_open()

  spec last = after.string.size - 2
  if last > 0 {
    compares_at_once(after.string[last - 1], after.string[last], point)
  }
}

proof fn stays_held(
  before: Funnel,
  point: Point,
  after: Funnel,
  ends: [Point],
  other_ends: [Point],
) {
  require before.moves_on(point, after), after.is_open(), ends.has(point)
  require before.is_held(ends, other_ends), before.flipped().is_held(other_ends, ends)

  claim after.is_held(ends, other_ends) and after.flipped().is_held(other_ends, ends)

  // At the fork, the new piece lies between the two that left it before.
  spec last = after.string.size - 2
  if last == before.fork and last > 0 {
    if last + 1 < before.string.size {
      carries_on(before.string[last - 1], before.string[last], before.string[last + 1], point)
    }

    if last + 1 < before.other.size {
      carries_on(before.other[last - 1], before.other[last], before.other[last + 1], point)
    }
  }
}

// The new piece lies between two lines that each cleared this end.
proof fn still_clears(before: Funnel, point: Point, after: Funnel, end: Point, side: Side) {
  require before.moves_on(point, after), after.is_open(), before.clears(end, side)
  require (end.at <= before.last().at and end.at <= before.other_last().at)
    or is_across(side, end, point)

  claim after.clears(end, side)

  spec last = after.string.size - 2
  spec corner = after.string[last]
  prove if corner.at < end.at { line_clears(corner, point, end, side) } by {
    compares_at_once(corner, point, end)
    if last > before.fork { carries_on(after.string[last - 1], corner, point, end) }
    if after.fork == before.fork and last + 1 < before.string.size {
      fans_out(corner, before.string[last + 1], point, end)
    }

    if last == after.fork and last + 1 < before.other.size {
      fans_out(corner, before.other[last + 1], point, end)
    }
  }
}

proof fn clears_new_end(before: Funnel, point: Point, after: Funnel) {
  require before.moves_on(point, after), after.is_open()

  claim after.clears(point, after.side)

  spec fork = after.fork
  earlier_pieces_clear(after.string, fork, after.side, point, fork + 1)
  if fork + 1 < after.other.size {
    fans_out(after.string[fork], after.string[fork + 1], after.other[fork + 1], point)
    later_pieces_clear(after.other, fork, after.side, point, after.other.size - 1)
  }
}

proof fn earlier_pieces_clear(string: [Point], fork: Int, side: Side, end: Point, from: Int) {
  require curves(string, fork, side), fork < from < string.size
  require every corner in string { corner.at <= end.at }
  require line_clears(string[string.size - 2], string[string.size - 1], end, side)
  decreases string.size - from

  claim every i in from..string.size { line_clears(string[i - 1], string[i], end, side) }

  if from + 1 < string.size {
    earlier_pieces_clear(string, fork, side, end, from + 1)
    carries_on(string[from - 1], string[from], string[from + 1], end)
  }
}

proof fn later_pieces_clear(other: [Point], fork: Int, side: Side, end: Point, to: Int) {
  require curves(other, fork, side.opposite()), fork < to < other.size
  require every corner in other { corner.at <= end.at }
  require line_clears(other[fork], other[fork + 1], end, side)
  decreases to

  claim every i in fork + 1..=to { line_clears(other[i - 1], other[i], end, side) }

  if to > fork + 1 {
    later_pieces_clear(other, fork, side, end, to - 1)
    carries_on(other[to - 2], other[to - 1], other[to], end)
  }
}

proof fn times_rise(string: [Point]) {
  require every i in 1..string.size { string[i - 1].at < string[i].at }

  claim every later in 0..string.size {
    every earlier in 0..later { string[earlier].at < string[later].at }
  }
}

// The rest is the geometry of three or four points.
proof fn compares_at_once(a: Point, b: Point, c: Point) {
  claim if a.at < b.at and b.at == c.at {
    (turn(a, b, c) > 0) == (c.place > b.place) and (turn(a, b, c) < 0) == (c.place < b.place)
  }
}

// Compares the speeds from a to b, from b to c and from b to d.
proof fn carries_on(a: Point, b: Point, c: Point, d: Point) {
  require a.at < b.at < c.at, b.at <= d.at

  claim if turn(a, b, c) >= 0 and turn(b, c, d) >= 0 { turn(a, b, d) >= 0 }
  claim if turn(a, b, c) <= 0 and turn(b, c, d) <= 0 { turn(a, b, d) <= 0 }
  claim if turn(a, b, c) >= 0 and turn(a, b, d) <= 0 { turn(b, c, d) <= 0 }
  claim if turn(a, b, c) <= 0 and turn(a, b, d) >= 0 { turn(b, c, d) >= 0 }

  prove turn(a, b, d) * (c.at - b.at)
    == turn(a, b, c) * (d.at - b.at) + turn(b, c, d) * (b.at - a.at)
}

// Compares the speeds from a to each of the others.
proof fn fans_out(a: Point, b: Point, c: Point, d: Point) {
  require a.at < b.at, a.at < c.at, a.at < d.at

  claim if turn(a, b, c) <= 0 and turn(a, b, d) >= 0 { turn(a, c, d) >= 0 }
  claim if turn(a, b, c) >= 0 and turn(a, b, d) <= 0 { turn(a, c, d) <= 0 }

  prove turn(a, c, d) * (b.at - a.at)
    == turn(a, b, d) * (c.at - a.at) - turn(a, b, c) * (d.at - a.at)
}
