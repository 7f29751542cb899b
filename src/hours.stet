// The hours in which a rate applies, by the local clock.
import json { Json }
import time { Date, TimeOfDay }

pub type Weekday = mon | tue | wed | thu | fri | sat | sun

// The hours begin at `from` and last until the clock next shows `until`, so they may run past
// midnight, and last a whole day if the two are equal. `days` and `dates` are about the day on
// which they begin. A list that's left out doesn't restrict them, and an empty one matches no day.
pub data Hours {
  from: TimeOfDay = midnight,
  until: TimeOfDay = midnight,
  days: List<Weekday>? = none,
  dates: List<Date>? = none,
}

// Some programs write an empty list as null, so that mustn't be read as one that's left out.
pub Hours is Json { null_is_none = false }

// What a local clock shows, as the time since it showed the start of 1970.
pub type LocalClock = Duration

const midnight = TimeOfDay { hour: 0, minute: 0, second: 0, ms: 0 }

pub fn Hours.covers(self, clock: LocalClock) -> Bool {
  claim result == @include(clock.micros())

  since_opening = time_since(@from, clock)
  day = (clock.micros() - since_opening.micros()).floor_div(24h.micros())
  weekday = Weekday.all[(day + 3).floor_mod(7)]  // 1970 began on a Thursday.
  opened_after_closing = since_opening <= time_since(@until, clock)

  opened_after_closing
    and (@days is not some(days) or days.has(weekday))
    and (@dates is not some(dates) or dates.any(date => date.day_number() == day))
}

// How long `covers` is sure to keep its answer, if the clock isn't changed.
pub fn Hours.unchanged_for(self, clock: LocalClock) -> Duration {
  claim 0s < result <= 24h

  24h - max(time_since(@from, clock), time_since(@until, clock))
}

pub proof fn no_change_is_skipped(hours: Hours, clock: LocalClock, later: LocalClock) {
  require clock <= later < clock + hours.unchanged_for(clock)

  claim hours.covers(later) == hours.covers(clock)
  claim hours.include(later.micros()) == hours.include(clock.micros())
}

// Deleting days or dates, even the last of them, never makes the hours cover more.
pub proof fn fewer_days_never_widen(
  hours: Hours,
  days: List<Weekday>,
  dates: List<Date>,
  fewer_days: List<Weekday>,
  fewer_dates: List<Date>,
  clock: LocalClock,
) {
  require every day in fewer_days { days.has(day) }
  require every date in fewer_dates { dates.has(date) }

  claim if (Hours { ..hours, days: fewer_days }).covers(clock) {
    Hours { ..hours, days }.covers(clock)
  }

  claim if (Hours { ..hours, dates: fewer_dates }).covers(clock) {
    Hours { ..hours, dates }.covers(clock)
  }
}

// Whether the hours began today or yesterday, on one of their days, and haven't ended since.
// `clock` is a LocalClock in microseconds.
pub spec fn Hours.include(self, clock: Int) -> Bool {
  today = clock.floor_div(24h.micros())
  now = clock.floor_mod(24h.micros())
  from = @from.ms_since_midnight() * 1000
  until = @until.ms_since_midnight() * 1000
  if from < until { return from <= now < until and @begin_on(today) }
  (from <= now and @begin_on(today)) or (now < until and @begin_on(today - 1))
}

// Day 0 is 1 January 1970, and day 4 is the Monday after it.
spec fn Hours.begin_on(self, day: Int) -> Bool {
  (@days is not some(days) or any weekday in days { Int(weekday) == (day - 4).floor_mod(7) })
    and (@dates is not some(dates) or any date in dates { date.day_number() == day })
}

// How long ago the clock last showed this time of day.
fn time_since(time_of_day: TimeOfDay, clock: LocalClock) -> Duration {
  (clock.micros() - time_of_day.ms_since_midnight() * 1000).floor_mod(24h.micros()) * 1us
}
