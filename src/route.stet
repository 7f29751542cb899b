// The zones that the car passed through. It's in exactly one at a time.
import json { Json }

// From this moment on, the car is in the zone `into`.
pub data Crossing is Json { at: Moment, into: Text }

// A number is the position of the crossing that's at fault, counting from 0.
pub type Problem = unknown_zone(Text) | outside_trip(Int) | out_of_order(Int) | already_there(Int)

Problem is Shown {
  fn text(self) -> Text {
    match self {
      :unknown_zone(name) => "the tariff has no zone called \"{name}\""
      :outside_trip(index) => "crossings[{index}] isn't between the first reading and the last"
      :out_of_order(index) => "crossings[{index}] is earlier than the crossing before it"
      :already_there(index) => "crossings[{index}] enters the zone that the car is already in"
    }
  }
}

pub type Route { pub readonly start_zone: Text, pub readonly crossings: List<Crossing> }
  claim every i in 1..@crossings.size { @crossings[i - 1].at <= @crossings[i].at }

// Checks the crossings of a trip that lasts from `start` to `end`, among the tariff's `zones`.
internal fn Route.new(
  zones: [Text],
  start_zone: Str,
  crossings: [Crossing],
  start: Moment,
  end: Moment,
) -> Route {
  claim succeeds == is_possible(zones, start_zone, crossings, start, end)
  claim if succeeds {
    result.start_zone == start_zone and result.crossings == crossings
  }

  if not zones.has(start_zone) { fail Problem.unknown_zone(start_zone) }

  var zone = start_zone, since = start
  for index, crossing in crossings {
    invariant zone == if index == 0 { start_zone } else { crossings[index - 1].into }
    invariant since == if index == 0 { start } else { crossings[index - 1].at }

    // Each crossing is only compared with the one before, and that makes all so far possible.
    invariant is_possible(zones, start_zone, crossings[..index], start, end)

    if not zones.has(crossing.into) { fail Problem.unknown_zone(crossing.into) }
    if not (start <= crossing.at <= end) { fail Problem.outside_trip(index) }
    if crossing.at < since { fail Problem.out_of_order(index) }

    // Either a crossing is missing or this one is repeated, so any toll would be a guess.
    if crossing.into == zone { fail Problem.already_there(index) }

    zone = crossing.into
    since = crossing.at
  }

  Route { start_zone, crossings: copy crossings }
}

// The route as far as this moment, with any crossing that's just then.
internal fn Route.until(take self, at: Moment) -> Route {
  claim result.start_zone == old @start_zone
  claim result.crossings == (old @crossings).filter(crossing => crossing.at <= at)

  @crossings.truncate(@crossed_by(at))
  self
}

pub fn Route.zone_at(self, at: Moment) -> Str {
  claim result == @zone_during(at)

  @zone_after(@crossed_by(at))
}

pub fn Route.next_crossing(self, after: Moment) -> Moment? {
  claim if result is some(at) { at > after }
  claim every crossing in @crossings {
    if crossing.at > after { result is some(at) and at <= crossing.at }
  }

  @crossings.get(@crossed_by(after))?.at
}

pub fn Route.end_zone(self) -> Str {
  claim result == @dropoff()

  @zone_after(@crossings.size)
}

pub fn Route.visits(self, zone: Str) -> Bool {
  @start_zone == zone or @crossings.any(crossing => crossing.into == zone)
}

// How often the car entered the zone `to`, coming from `from`, or from anywhere if that's none.
pub fn Route.count_entries(self, from: Str?, to: Str) -> Size {
  claim result == @entries(from, to)

  var count = 0
  for index, crossing in @crossings {
    if crossing.into == to and (from is none or from == @zone_after(index)) { count += 1 }
  }

  count
}

fn Route.crossed_by(self, at: Moment) -> Size {
  claim result <= @crossings.size
  claim every i, crossing in @crossings { (i < result) == (crossing.at <= at) }

  @crossings.partition_point(crossing => crossing.at <= at)
}

fn Route.zone_after(self, crossing_count: Size) -> Str {
  if crossing_count == 0 { @start_zone } else { @crossings[crossing_count - 1].into }
}

// Whether a real car could have made these crossings between `start` and `end`.
pub spec fn is_possible(
  zones: [Text],
  start_zone: Str,
  crossings: [Crossing],
  start: Moment,
  end: Moment,
) -> Bool {
  zones.has(start_zone)
    and every crossing in crossings { zones.has(crossing.into) and start <= crossing.at <= end }
    and (crossings.is_empty() or crossings[0].into != start_zone)
    and every i in 1..crossings.size {
      crossings[i - 1].at <= crossings[i].at and crossings[i - 1].into != crossings[i].into
    }
}

pub spec fn Route.zone_during(self, at: Moment) -> Str {
  @crossings.last_where(crossing => crossing.at <= at)?.into else @start_zone
}

pub spec fn Route.dropoff(self) -> Str { @crossings.last()?.into else @start_zone }

pub spec fn Route.entries(self, from: Str?, to: Str) -> Int {
  range_list(0, @crossings.size).count(i => {
    left = if i == 0 { @start_zone } else { @crossings[i - 1].into }
    @crossings[i].into == to and (from is none or from == left)
  })
}
