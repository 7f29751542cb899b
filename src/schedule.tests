import ./route { Crossing }
import ./samples { after, city_tariff, crossing, moment }

// The name and the end of the period that begins at `at`, on a trip that starts in the center.
fn period_of(tariff: Tariff, crossings: [Crossing], at: Moment) -> (Text, Moment) {
  end = at + 48h
  path = Route.new(tariff.zones, "center", crossings, at, end)
  schedule = Schedule.new(tariff, path)
  period = schedule.period(at, end)
  (period.rate.name, period.until)
}

test "the first rate that applies is used, until a crossing or a change of hours" {
  tariff = city_tariff()
  ten_pm = moment("2027-01-07T22:00:00Z")
  expect period_of(tariff, [], after(0)) == ("day", ten_pm)
  expect period_of(tariff, [crossing(90, "country")], after(0)) == ("day", after(90))
  expect period_of(tariff, [], ten_pm).0 == "night"
  expect period_of(tariff, [Crossing { at: ten_pm, into: "country" }], ten_pm).0 == "country"
}

test "hours follow the local clock in summer" {
  expect period_of(city_tariff(), [], moment("2027-07-07T20:00:00Z"))
    == ("day", moment("2027-07-07T21:00:00Z"))
}

test "a period ends when the clocks change" {
  expect period_of(city_tariff(), [], moment("2027-03-28T00:30:00Z"))
    == ("night", moment("2027-03-28T01:00:00Z"))
}

test "a moment that no rate covers is refused" {
  var tariff = city_tariff()
  tariff.rates.truncate(2)
  expect period_of(tariff, [], after(0)) fails NoRate { at: after(0), zone: "center" }
}

test "a rate applies in each of its zones" {
  var tariff = city_tariff()
  tariff.rates[0].zones = ["country", "center"]
  expect period_of(tariff, [], after(0)).0 == "country"
}

test "a period ends when any of a rate's hours begin" {
  // Saturday's night hours are taken away, which leaves Sunday's to begin at midnight.
  var tariff = city_tariff()
  edit night_hours = tariff.rates[1].hours else never
  night_hours[0].days = [:mon]
  expect period_of(tariff, [], moment("2027-01-09T23:00:00Z"))
    == ("day", moment("2027-01-10T00:00:00Z"))
}

test "a rate applies in the last of its hours too" {
  // Christmas Day 2027 is a Saturday.
  expect period_of(city_tariff(), [], moment("2027-12-25T12:00:00Z")).0 == "night"
}
