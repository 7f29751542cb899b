// Finds what a tariff says of a place, a time or a journey.
part of tariff

internal fn Tariff.local_time(self) -> zone.Zone {
  // The claims about rates call this too, so they would agree with a wrong clock.
  claim if succeeds {
    tzdata.load(@time_zone) is some(named) and identical(result, named)
  }

  tzdata.load(@time_zone) else fail Problem.unknown_time_zone(@time_zone)
}

pub fn Rate.applies(self, in_zone: Str, clock: LocalClock) -> Bool {
  claim result == @is_for(in_zone, clock.micros())

  (@zones is not some(zones) or zones.has(in_zone))
    and (@hours is not some(hours) or hours.any(each => each.covers(clock)))
}

pub fn Tariff.fixed_fare(self, pickup: Str, dropoff: Str) -> FixedFare? {
  claim @has_fixed_fare(pickup, dropoff, result)

  @fixed_fares.first_where(fixed => fixed.applies(pickup, dropoff))
}

pub fn FixedFare.applies(self, pickup: Str, dropoff: Str) -> Bool {
  (@from == pickup and @to == dropoff) or (@both_ways and @from == dropoff and @to == pickup)
}

pub spec fn Rate.is_for(self, in_zone: Str, clock: Int) -> Bool {
  (@zones is not some(zones) or any name in zones { name == in_zone })
    and (@hours is not some(hours) or any each in hours { each.include(clock) })
}

// Whether `found` is a fixed fare of the tariff's for this journey, or none if there isn't one.
pub spec fn Tariff.has_fixed_fare(self, pickup: Str, dropoff: Str, found: FixedFare?) -> Bool {
  if found is some(fixed) {
    @fixed_fares.has(fixed) and fixed.is_for(pickup, dropoff)
  } else {
    every fixed in @fixed_fares { not fixed.is_for(pickup, dropoff) }
  }
}

pub spec fn FixedFare.is_for(self, pickup: Str, dropoff: Str) -> Bool {
  if @from == pickup and @to == dropoff { return true }
  @both_ways and @to == pickup and @from == dropoff
}

// Deleting zones or hours, even the last of them, never makes a rate apply more widely.
pub proof fn shorter_lists_never_widen(
  rate: Rate,
  zones: List<Text>,
  hours: List<Hours>,
  fewer_zones: List<Text>,
  fewer_hours: List<Hours>,
  in_zone: Str,
  clock: LocalClock,
) {
  require every name in fewer_zones { zones.has(name) }
  require every each in fewer_hours { hours.has(each) }

  claim if (Rate { ..rate, zones: fewer_zones }).applies(in_zone, clock) {
    Rate { ..rate, zones }.applies(in_zone, clock)
  }

  claim if (Rate { ..rate, hours: fewer_hours }).applies(in_zone, clock) {
    Rate { ..rate, hours }.applies(in_zone, clock)
  }
}
