// Which rate is in force at each moment of one trip.
import time
import zone
import ./route { Route }
import ./tariff { Rate, Tariff }

pub type Schedule { rates: [Rate], local_time: zone.Zone, route: read Route }

// The rate can't change before `until`, though it needn't change then.
pub data Period { rate: read Rate, until: Moment }

pub data NoRate { at: Moment, zone: Text }

NoRate is Shown {
  fn text(self) -> Text { "no rate applies in \"{@zone}\" at {time.format(@at)}" }
}

pub fn Schedule.new(tariff: Tariff, route: Route) -> Schedule {
  Schedule { rates: tariff.rates, local_time: tariff.local_time(), route }
}

// The period that begins at `at`. It ends at `limit` or sooner.
pub fn Schedule.period(self, at: Moment, limit: Moment) -> Period {
  claim if succeeds and at < limit { at < result.until <= limit }

  in_zone = @route.zone_at(at)
  clock = at - Moment.epoch() + @local_time.offset_at(at).seconds * 1s
  rate = @rates.first_where(each => each.applies(in_zone, clock))
    else fail NoRate { at, zone: in_zone }

  var until = limit
  if @route.next_crossing(at) is some(crossing) { until = min(until, crossing) }
  if @local_time.next_change(at) is some(clock_change) { until = min(until, clock_change) }
  for each in @rates {
    for hours in each.hours { until = min(until, at + hours.unchanged_for(clock)) }
  }

  Period { rate, until }
}
