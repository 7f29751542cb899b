import ./route { Crossing, Route }
import ./samples { city_tariff, crossing, reading }

fn legs_of(readings: [Reading], crossings: [Crossing] = []) -> List<(Text, Basis, Reading)> {
  city = city_tariff()
  path = Trace.new(readings)
  zones = Route.new(city.zones, "center", crossings, path.start().at, path.end().at)
  split(path, Schedule.new(city, zones)).map(leg => (leg.rate_name, leg.basis, leg.stretch.to))
}

test "a leg lasts until the car changes between crawling and moving quickly" {
  readings = [reading(0, 0), reading(60, 1), reading(90, 1.2), reading(150, 1.3), reading(200, 1.3)]
  expect legs_of(readings)
    == [("day", :distance, reading(90, 1.2)), ("day", :time, reading(200, 1.3))]
}

test "the changeover speed itself is charged by distance" {
  expect legs_of([reading(0, 0), reading(60, 0.25)])[0].1 == :distance
  expect legs_of([reading(0, 0), reading(60, 0.249999)])[0].1 == :time
}

test "a change of rate cuts a steady stretch, and can make the same speed a crawl" {
  expect legs_of([reading(0, 0), reading(60, 0.25)], [crossing(20, "country")])
    == [("day", :distance, reading(20, 0.083333)), ("country", :time, reading(60, 0.25))]
}

test "a crossing that keeps the rate doesn't end a leg" {
  expect legs_of([reading(0, 0), reading(60, 1)], [crossing(20, "suburbs")]).size == 1
}

test "a trip of one reading has no legs" { expect legs_of([reading(0, 7)]).is_empty() }
