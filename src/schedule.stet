// Which rate is in force at each moment of one trip.
part proofs/schedule

import time
import tzdata
import zone
import ./hours { Hours, no_change_is_skipped }
import ./route { Route }
import ./tariff { Rate, Tariff, are_distinct }

pub type Schedule { pub readonly rates: [Rate], local_time: zone.Zone, route: read Route }

// The rate can't change before `until`, though it needn't change then.
pub data Period { rate: read Rate, until: Moment }

pub data NoRate { at: Moment, zone: Text }

NoRate is Shown {
  fn text(self) -> Text { "no rate applies in \"{@zone}\" at {time.format(@at)}" }
}

pub fn Schedule.new(tariff: Tariff, route: Route) -> Schedule {
  claim succeeds == (tzdata.load(tariff.time_zone) is not none)
  claim if succeeds {
    result.rates == tariff.rates
      and result.route == route
      and identical(result.local_time, tariff.local_time())
  }

  Schedule { rates: tariff.rates, local_time: tariff.local_time(), route }
}

// The period that begins at `at`. It ends at `limit` or sooner.
pub fn Schedule.period(self, at: Moment, limit: Moment) -> Period {
  claim if succeeds and at < limit { at < result.until <= limit }
  claim fails == (@rate_at(at) is none)
  claim if fails NoRate(gap) { gap.at == at }
  claim if succeeds { @rate_at(at) == result.rate }

  // No change of rate is missed.
  claim if succeeds { @keeps(result.rate, at, result.until) }

  in_zone = @route.zone_at(at)
  clock = at - Moment.epoch() + @local_time.offset_at(at).seconds * 1s
  rate = @rates.first_where(each => each.applies(in_zone, clock))
    else fail NoRate { at, zone: in_zone }

  var until = limit
  if @route.next_crossing(at) is some(crossing) { until = min(until, crossing) }
  if @local_time.next_change(at) is some(clock_change) { until = min(until, clock_change) }

  spec latest = until
  for each in @rates {
    invariant until <= latest and (at < until or limit <= at)

    all_hours = each.hours else continue
    spec so_far = until
    for position, hours in all_hours {
      invariant until <= so_far and (at < until or limit <= at)
      invariant all_last(all_hours[..position], clock, until - at)

      until = min(until, at + hours.unchanged_for(clock))
    }
  }

  prove every moment: Moment {
    if at <= moment < until { @rate_at(moment) == @rate_at(at) }
  } by {
    rate_lasts(self, at, moment, clock, until - at)
  }

  Period { rate, until }
}

// The first rate that's for the zone that the car is in, and for the time on the local clock.
pub spec fn Schedule.rate_at(self, at: Moment) -> Rate? {
  clock = at.micros() + @local_time.offset_at(at).seconds * 1_000_000
  @rates.first_where(rate => rate.is_for(@route.zone_during(at), clock))
}

// Whether this rate is in force at every moment from `from` until just before `until`.
pub spec fn Schedule.keeps(self, rate: Rate, from: Moment, until: Moment) -> Bool {
  every moment: Moment {
    if from <= moment < until { @rate_at(moment) == rate }
  }
}

// Whether every moment of a trip has a rate. The last needs none, unless it's also the first.
pub spec fn Schedule.covers(self, start: Moment, end: Moment) -> Bool {
  @rate_at(start) is not none and every moment: Moment {
    if start <= moment < end { @rate_at(moment) is not none }
  }
}

pub spec fn Schedule.has_distinct_names(self) -> Bool {
  are_distinct(@rates.map(rate => rate.name))
}
