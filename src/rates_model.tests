// Compares the rate of each leg with one that's looked up in a calendar every half hour, on
// generated tariffs. The model is written from README.md and NOTES.md, and calls none of the
// library's code.
import time { Date, TimeOfDay }
import tzdata
import zone { LocalTime }
import ./fare { Trip }
import ./hours { Hours, Weekday }
import ./record { Reading }
import ./route { Crossing }
import ./samples { moment, tariff_problem, trip_of }
import ./schedule { NoRate }
import ./tariff { Problem, Rate, RateList, StepSize, Tariff }

// Each trip lasts three days, during which the clocks change, or a year or an era begins.
table Weekend | time_zone: Str        | start: Str {
  spring      | "Europe/London"       | "2027-03-26T12:00:00Z"
  autumn      | "America/New_York"    | "2027-11-05T17:00:00Z"
  half_hour   | "Australia/Lord_Howe" | "2027-04-02T01:00:00Z"
  lost_day    | "Pacific/Apia"        | "2011-12-28T22:00:00Z"
  epoch       | "Asia/Kolkata"        | "1969-12-30T06:30:00Z"
  far_future  | "Europe/Paris"        | "2400-03-24T11:00:00Z"
}

const half_hours = 3 * 48

type Place = north | south | east
type HalfHour = Int where 0 <= it < 48
type DayOfTrip = Int where 0 <= it <= 3
type Few<T> = List<T> where it.size <= 3

// The days and the dates are given by how far into the trip they are, so that they often match.
// A list that has nothing in it here is left out of the tariff.
data Window { from: HalfHour, until: HalfHour, days: Few<DayOfTrip>, dates: Few<DayOfTrip> }
data Rule { places: Few<Place>, windows: Few<Window> }

// The car moves on to the next place after each stay.
data Case { weekend: Weekend, rules: Few<Rule>, has_fallback: Bool, stays: Few<HalfHour> }

fn Case.at(self, half_hour: Int) -> Moment { moment(@weekend.start) + half_hour * 30m }

fn Case.date(self, day: DayOfTrip) -> Date {
  Date.from_day_number(@at(0).seconds().floor_div(86_400) + day)
}

fn Case.all_rules(self) -> List<Rule> {
  var rules: List<Rule> = @rules
  if @has_fallback { rules.push(Rule { places: [], windows: [] }) }
  rules
}

// Whether the rule isn't the first for any place, even while all earlier windows are closed.
fn Case.is_hidden(self, position: Int) -> Bool {
  rules = @all_rules()
  not Place.all.any(place => {
    rules[position].is_for(place)
      and not rules[..position].any(earlier => earlier.windows.is_empty() and earlier.is_for(place))
  })
}

fn Rule.is_for(self, place: Place) -> Bool { @places.is_empty() or @places.has(place) }

// The case without its hidden rules. The tariff has to be refused for each, until it's taken out.
fn Case.unhidden(self) -> Case {
  for position in 0..@all_rules().size {
    if not @is_hidden(position) { continue }
    expect tariff_problem(@tariff(), @trip()) == Problem.hidden_rate("rate {position}")
    if position == @rules.size { return Case { ..self, has_fallback: false } }
    return Case { ..self, rules: @rules[..position] + @rules[position + 1..] }.unhidden()
  }

  self
}

fn Case.is_open(self, window: Window, now: LocalTime) -> Bool {
  half_hour = now.time.hour * 2 + now.time.minute / 30
  runs_overnight = window.until <= window.from
  began_today = window.from <= half_hour and (runs_overnight or half_hour < window.until)
  began_yesterday = runs_overnight and half_hour < window.until
  began = Date.from_day_number(now.date.day_number() - if began_today { 0 } else { 1 })

  (began_today or began_yesterday)
    and (window.days.is_empty() or window.days.any(day => @date(day).weekday() == began.weekday()))
    and (window.dates.is_empty() or window.dates.any(day => @date(day) == began))
}

// The name of the rate in each half hour, up to the first that has none.
fn model(case: Case) -> List<Text> {
  local_time = tzdata.load(case.weekend.time_zone) else panic("a test has a bad time zone")
  var names = List<Text>()
  for half_hour in 0..half_hours {
    now = local_time.to_local(case.at(half_hour))
    place = Place.all[case.moves().count(move => move <= half_hour) % 3]
    position = case.all_rules().find_where(rule => {
      rule.is_for(place)
        and (rule.windows.is_empty() or rule.windows.any(window => case.is_open(window, now)))
    }) else break

    names.push("rate {position}")
  }

  names
}

fn Case.moves(self) -> List<Int> {
  List.filled_by(@stays.size, last => @stays[..last + 1].sum())
}

fn Case.hours(self, window: Window) -> Hours {
  Hours {
    from: TimeOfDay.from_ms_since_midnight(window.from * 30m.ms()),
    until: TimeOfDay.from_ms_since_midnight(window.until * 30m.ms()),
    days: unless_empty(window.days.map(day => weekday_of(@date(day)))),
    dates: unless_empty(window.dates.map(day => @date(day))),
  }
}

fn unless_empty<T>(take items: List<T>) -> List<T>? {
  if items.is_empty() { none } else { items }
}

fn weekday_of(date: Date) -> Weekday {
  Weekday.from_name(zone.format("%a", date.start_of_day()).lower_ascii()) else never
}

fn Case.tariff(self) -> Tariff {
  var rates = List<Rate>()
  for position, rule in @all_rules() {
    rates.push(Rate {
      name: "rate {position}",
      zones: unless_empty(rule.places.map(place => "{place.name}")),
      hours: unless_empty(rule.windows.map(window => @hours(window))),
      opening_fare: 3,
      step: StepSize { price: 1, distance: 1, seconds: 60 },
    })
  }

  zones = Place.all.map(place => "{place.name}")
  Tariff { currency: "EUR", distance_unit: :km, time_zone: @weekend.time_zone, zones, rates }
}

fn Case.trip(self) -> Trip {
  var crossings = List<Crossing>()
  for index, move in @moves() {
    crossings.push(Crossing { at: @at(move), into: Place.all[(index + 1) % 3].name })
  }

  readings = [Reading { at: @at(0), odometer: 0 }, Reading { at: @at(half_hours), odometer: 7 }]
  trip_of(readings, crossings, from: "north")
}

test "each half hour has the rate that the calendar gives, or the trip is refused" (drawn: Case) {
  case = drawn.unhidden()
  expected = model(case)
  receipt = fare.replay(case.tariff(), case.trip()) catch NoRate(gap) {
    expect expected.size < half_hours and gap.at == case.at(expected.size)
    return
  }

  var names = List<Text>()
  for metered in receipt.meter.legs {
    micros = metered.leg.stretch.duration().micros()
    expect micros % 30m.micros() == 0
    for _ in 0..micros / 30m.micros() { names.push(metered.leg.rate_name) }
  }

  expect names == expected
  expect receipt.meter.opening_rate == expected[0]
}

test "a tariff is refused if any one list in any of its rates is emptied" (case: Case) {
  for position, rate in case.tariff().rates {
    var emptied: List<(RateList, Rate)> = [
      (:zones, Rate { ..rate, zones: [] }),
      (:hours, Rate { ..rate, hours: [] }),
    ]
    windows: List<Hours> = rate.hours else []
    for index in 0..windows.size {
      var no_days = windows, no_dates = windows
      no_days[index].days = []
      no_dates[index].dates = []
      emptied.push((:days, Rate { ..rate, hours: no_days }))
      emptied.push((:dates, Rate { ..rate, hours: no_dates }))
    }

    for (field, changed) in emptied {
      var prices = case.tariff()
      prices.rates[position] = changed
      problem = tariff_problem(prices, case.trip())
      expect problem == Problem.empty_list(rate.name, field)
    }
  }
}
