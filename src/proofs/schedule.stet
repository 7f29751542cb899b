// Proves that the rate can't change within a period.
part of schedule

// Whether none of these hours begin or end within `span` of `clock`.
spec fn all_last(all_hours: [Hours], clock: Duration, span: Duration) -> Bool {
  every each in all_hours { span <= each.unchanged_for(clock) }
}

proof fn rate_lasts(
  schedule: Schedule,
  at: Moment,
  later: Moment,
  clock: Duration,
  span: Duration,
) {
  spec offset = schedule.local_time.offset_at(at)

  require at <= later, later - at < span
  require clock.micros() == at.micros() + offset.seconds * 1_000_000
  require schedule.local_time.offset_at(later) == offset
  require every crossing in schedule.route.crossings { crossing.at <= at or later < crossing.at }
  require every rate in schedule.rates { all_last(rate.hours else [], clock, span) }

  claim schedule.rate_at(later) == schedule.rate_at(at)

  spec in_zone = schedule.route.zone_during(at)
  spec later_clock = clock + (later - at)
  prove every rate in schedule.rates {
    rate.is_for(in_zone, later_clock.micros()) == rate.is_for(in_zone, clock.micros())
  } by {
    prove every each in (rate.hours else []) {
      each.include(later_clock.micros()) == each.include(clock.micros())
    } by {
      no_change_is_skipped(each, clock, later_clock)
    }
  }
}

pub proof fn Schedule.name_settles_rate(self, a: Moment, b: Moment) {
  require @has_distinct_names()

  claim if @rate_at(a) is some(first)
      and @rate_at(b) is some(second)
      and first.name == second.name {
    first == second
  }
}
