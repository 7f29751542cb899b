import ./fare
import ./route { Crossing, Route }
import ./samples { city_tariff, crossing, reading, ten_pm, trip_of }
import ./schedule { Schedule }
import ./tariff { StepDistance, StepSize, Tariff }

// The steps of a trip that opens at the day rate: 3.00 for 0.5 km, then 0.40 for 0.25 km or 60 s.
fn steps_of(readings: [Reading], crossings: [Crossing] = []) -> List<(Reading, Basis, Money)> {
  city = city_tariff()
  path = Trace.new(readings)
  zones = Route.new(city.zones, "center", crossings, path.start().at, path.end().at)
  var meter = Meter.new(city.rates[2], :when_completed, path.start())
  for leg in legs.split(path, Schedule.new(city, zones)) { meter = meter.advance(leg) }

  var steps = List<(Reading, Basis, Money)>()
  meter.each_step(path, step => steps.push((step.reading, step.basis, step.fare)))
  expect meter.fare == (steps.last()?.2 else 3)
  steps
}

test "driving spends the allowance, and then earns steps by distance" {
  expect steps_of([reading(0, 0), reading(74, 0.749999)]).is_empty()
  expect steps_of([reading(0, 0), reading(100, 1)])
    == [(reading(75, 0.75), :distance, 3.40), (reading(100, 1), :distance, 3.80)]
}

test "standing still spends the allowance, and then earns steps by time" {
  expect steps_of([reading(0, 9), reading(299, 9)])
    == [(reading(180, 9), :time, 3.40), (reading(240, 9), :time, 3.80)]
}

test "the distance crawled isn't charged as well as the time" {
  expect steps_of([reading(0, 0), reading(200, 0.8)]) == [(reading(180, 0.72), :time, 3.40)]
}

test "half a step by distance and half by time make one" {
  expect steps_of([reading(0, 0), reading(50, 0.625), reading(80, 0.625)])
    == [(reading(80, 0.625), :time, 3.40)]
}

test "four fifths of a day step and a fifth of a country step make one, at the country price" {
  expect steps_of([reading(0, 0), reading(80, 0.8)], [crossing(70, "country")])
    == [(reading(74, 0.74), :distance, 3.50)]
}

// The allowance of 0.5 km is two day steps, and two night steps are only 0.4 km.
test "what's left of the allowance is carried into another rate as steps" {
  var prices = city_tariff()
  prices.charge_steps = :when_begun
  expect fare.replay(prices, trip_of([reading(0, 0), reading(45, 0.45)])).total == 3
  expect fare.replay(prices, trip_of([reading(ten_pm - 1, 0), reading(ten_pm + 44, 0.45)])).total
    == 3.40
}

test "a step that's completed just as the rate changes has the old price" {
  expect steps_of([reading(0, 0), reading(80, 0.8)], [crossing(75, "country")])
    == [(reading(75, 0.75), :distance, 3.40)]
}

fn fare_for_a_mile(charge_steps: Charging, distance: StepDistance) -> Money {
  step = StepSize { price: 0.40, distance, seconds: 60 }
  rate = Rate { name: "standard", opening_fare: 3, step }
  in_miles = Tariff { ..city_tariff(), distance_unit: :mi, rates: [rate], charge_steps }
  fare.replay(in_miles, trip_of([reading(0, 0), reading(120, 1)], unit: :mi)).total
}

test "a mile is nine steps if a ninth is rounded up when begun, or down when completed" {
  expect fare_for_a_mile(:when_begun, 0.111111) == 7.00
  expect fare_for_a_mile(:when_begun, 0.111112) == 6.60
  expect fare_for_a_mile(:when_completed, 0.111111) == 6.60
  expect fare_for_a_mile(:when_completed, 0.111112) == 6.20
}

test "a leg that costs too much can't spoil the caller's meter" {
  day = city_tariff().rates[2]
  stretch = Stretch { from: reading(0, 0), to: reading(60, 0.8) }
  leg = Leg { stretch, rate_name: day.name, step: day.step, basis: :distance }
  var dear = copy leg
  dear.step.price = Money.units(Int.max_value())

  meter = Meter.new(day, :when_completed, stretch.from)
  expect meter.advance(dear) fails units.TooLarge {}
  expect meter.advance(leg).fare == 3.40
}

test "a step in the last part of a millionth is listed at the end of its leg" {
  // A third of a km is 5/3 of a country step, and the next third is 4/3 of a day step.
  crossings = [crossing(0, "country"), crossing(30, "suburbs"), crossing(60, "country")]
  expect steps_of([reading(0, 0), reading(90, 1)], crossings)[0]
    == (reading(60, 0.666666), :distance, 3.40)
}
