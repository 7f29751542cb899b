// Checks a recorded trip, runs the meter over it and adds up its bill. The claims about a whole
// receipt are here.
part proofs/fare

import json { Json }
import ./charges { Charge, Count }
import ./countdown { Charging }
import ./dropoff
import ./fraction
import ./legs { Leg }
import ./limits
import ./meter { Meter, Step }
import ./record { Reading }
import ./route { Crossing, Route }
import ./schedule { Schedule }
import ./steadiest { OdometerTick }
import ./tariff { FixedFare, Rate, Tariff }
import ./trace { Trace }
import ./units { DistanceUnit, Price }

// What the car recorded. This is also the format of a trip's JSON file.
pub data Trip is Json {
  distance_unit: DistanceUnit,
  readings: List<Reading>,
  start_zone: Text,
  crossings: List<Crossing> = [],
  extras: Map<Text, Count> = Map(),
  odometer_tick: OdometerTick = 0,  // With 0, the readings are exact.
}

pub data WrongUnit { trip: DistanceUnit, tariff: DistanceUnit }

WrongUnit is Shown {
  fn text(self) -> Text {
    "the trip is in {@trip.name}, but the tariff is in {@tariff.name}"
  }
}

pub type Receipt {
  pub readonly tariff: Tariff,
  pub readonly odometer_tick: OdometerTick,
  pub readonly trace: Trace,  // the drive that's priced, which is the steadiest if there's a tick
  pub readonly route: Route,
  pub readonly record_end: Moment,  // the last reading's time, which may be after the drop-off
  pub readonly estimated_from: Reading?,  // the last reading before an estimated drop-off
  pub readonly meter: Meter,
  pub readonly fixed_fare: FixedFare?,  // If there is one, it's charged in place of the meter.
  pub readonly lines: List<Line>,
  pub readonly total: Price,
}
  claim legs.runs_between(@meter.legs.map(each => each.leg), @trace.start(), @trace.end())
  claim @total.units
    == (@fixed_fare?.price else @meter.fare).units + @lines.sum(line => line.amount.units)

  claim every line in @lines {
    line.amount.units
      == if line.is_included { 0 } else { line.charge.count * line.charge.price.units }
  }

  // There's a fixed fare just when the tariff has one for the journey, and a line is included just
  // when that fare lists it.
  claim @tariff.has_fixed_fare(@route.start_zone, @route.dropoff(), @fixed_fare)
  claim every line in @lines {
    line.is_included == (@fixed_fare is some(fixed) and fixed.includes.has(line.charge.name))
  }

// A charge, and what it adds to the total, which is nothing if it's included in the fixed fare.
pub data Line { charge: Charge, is_included: Bool, amount: Price }

// Prices the whole record. The claims are on `replay_until`.
pub fn replay(tariff: Tariff, trip: Trip) -> Receipt { replay_until(tariff, trip, none) }

// Prices the trip as if its record stopped at `until`, or else at its last reading. Fails if the
// tariff or any part of the record doesn't make sense, with a failure that prints the reason.
pub fn replay_until(tariff: Tariff, trip: Trip, until: Moment?) -> Receipt {
  // The only recursion is in the arithmetic of very large integers.
  claim never panics except ["deep recursion"]
  claim terminates

  // A record that can't be true is never priced.
  claim if succeeds { trip.is_possible(tariff.zones) }

  // Nor is a trip that the tariff can't make sense of.
  claim if succeeds { tariff.is_consistent() and trip.suits(tariff) }

  // Nor is a time outside the record.
  claim if succeeds { trip.first().at <= trip.ends_at(until) <= trip.last().at }

  // Any other trip is priced, if the time zone exists, there's always a rate, and the sums fit.
  claim if tariff.is_consistent() and trip.is_possible(tariff.zones) and trip.suits(tariff) {
    (start, at, end) = (trip.first().at, trip.ends_at(until), trip.last().at)
    if start <= at <= end {
      cut = dropoff.cut(Trace.new(trip.readings), at)
      passed = Route.new(tariff.zones, trip.start_zone, trip.crossings, start, end).until(at)
      if can_price(tariff, trip.first(), cut.end(), passed, trip.extras) { succeeds }
    }
  }

  // The receipt is for this trip and this tariff.
  claim if succeeds {
    result.tariff == tariff
      and result.odometer_tick == trip.odometer_tick
      and result.trace.start() == trip.first()
      and result.record_end == trip.last().at
      and result.route.start_zone == trip.start_zone
  }

  // It ends at the drop-off, and has just the crossings up to then.
  claim if succeeds {
    at = trip.ends_at(until)
    result.trace.end().at == at
      and result.route.crossings == trip.crossings.filter(crossing => crossing.at <= at)
  }

  // It says so just when the drop-off is between two readings with different odometers.
  claim if succeeds {
    dropoff.is_estimated_from(result.estimated_from, trip.readings, result.trace.end().at)
  }

  // What's priced is the recorded drive as far as the drop-off, or with a tick the steadiest that
  // fits it.
  claim if succeeds {
    cut = dropoff.cut(Trace.new(trip.readings), trip.ends_at(until))
    result.trace.end() == cut.end()
      and result.trace.beyond == cut.beyond
      and if trip.odometer_tick == 0 {
        result.trace == cut
      } else {
        steadiest.is_steadiest(result.trace, cut.corners, trip.odometer_tick)
      }
  }

  // The meter opens at the first moment's rate, and each leg has the right rate and basis.
  claim if succeeds {
    is_metered(result.meter, result.trace, Schedule.new(tariff, result.route), tariff.charge_steps)
  }

  // It has a line for each charge that's owed, and no others.
  claim if succeeds {
    result.lines.map(line => line.charge) == charges.owed(tariff, result.route, trip.extras)
  }

  // The whole record is checked.
  tariff.validate()
  if trip.distance_unit != tariff.distance_unit {
    fail WrongUnit { trip: trip.distance_unit, tariff: tariff.distance_unit }
  }

  recorded = Trace.new(trip.readings)
  limits.check(trip.readings, trip.distance_unit)
  (pickup, record_end) = (recorded.start().at, recorded.end().at)
  whole_route = Route.new(tariff.zones, trip.start_zone, trip.crossings, pickup, record_end)

  // It's priced as far as the drop-off. Only the trace is used, which is why a reading that it
  // drops can't change the fare.
  got_out = until else record_end
  path = steadiest.drive(dropoff.cut(recorded, got_out), trip.odometer_tick)
  receipt_for(tariff, trip, path, whole_route.until(got_out))
}

// Visits every step of the meter in order.
pub fn Receipt.each_step<E>(self, visit: fn(Step) fails E) fails E {
  @meter.each_step(@trace, visit)
}

// The receipt for the part of the trip that this drive and route cover.
fn receipt_for(tariff: Tariff, trip: Trip, take path: Trace, take route: Route) -> Receipt {
  proved require tariff.is_consistent() and record.is_possible(trip.readings)

  claim if charges.are_offered(tariff, trip.extras)
      and can_price(tariff, path.start(), path.end(), route, trip.extras) {
    succeeds
  }

  claim if succeeds {
    result.lines.map(line => line.charge) == charges.owed(tariff, result.route, trip.extras)
  }

  meter = run_meter(tariff, path, route)
  fixed_fare = tariff.fixed_fare(route.start_zone, route.end_zone())
  lines = charges.incurred(tariff, route, trip.extras).map(charge => line_for(charge, fixed_fare))

  prove (fixed_fare?.price else meter.fare).units
    <= most_metered(tariff.rates, path.start(), path.end())
      + tariff.fixed_fares.sum(fixed => fixed.price.units)
  proof lines_cost_at_most(lines, charges.owed(tariff, route, trip.extras))
  total = total_of(fixed_fare?.price else meter.fare, lines)
  estimated_from = dropoff.estimated_from(trip.readings, path.end().at)

  Receipt {
    tariff,
    odometer_tick: trip.odometer_tick,
    trace: path,
    route,
    record_end: trip.readings[trip.readings.size - 1].at,
    estimated_from,
    meter,
    fixed_fare,
    lines,
    total,
  }
}

fn run_meter(tariff: Tariff, path: Trace, route: Route) -> Meter {
  proved require tariff.is_consistent()

  claim if succeeds {
    legs.runs_between(result.legs.map(each => each.leg), path.start(), path.end())
  }

  claim if succeeds {
    is_metered(result, path, Schedule.new(tariff, route), tariff.charge_steps)
  }

  spec most = most_metered(tariff.rates, path.start(), path.end())

  claim if succeeds { result.fare.units <= most }
  claim if Schedule.new(tariff, route) returns in_force
      and in_force.covers(path.start().at, path.end().at)
      and most <= Int.max_value() {
    succeeds
  }

  rates = Schedule.new(tariff, route)
  opening = rates.period(path.start().at, path.end().at).rate
  var running = Meter.new(opening, tariff.charge_steps, path.start())
  all_legs = legs.split(path, rates)
  proof legs_cost_at_most(all_legs, path, rates, opening)
  for index, leg in all_legs {
    invariant running.legs.map(each => each.leg) == all_legs[..index]
    invariant running.fare.units <= opening.opening_fare.units + most_for(all_legs[..index])
    invariant running.place == legs.place_after(all_legs[..index], path)

    proof legs.each_can_follow_the_last(all_legs, index, path, rates)
    running = running.advance(leg)
  }

  running
}

fn total_of(fare: Price, lines: [Line]) -> Price {
  spec sum = fare.units + lines.sum(line => line.amount.units)

  claim if sum <= Int.max_value() { succeeds }
  claim if succeeds { result.units == sum }

  var total = fare
  for line in lines { total = units.add(total, line.amount) }

  total
}

fn line_for(charge: Charge, fixed_fare: FixedFare?) -> Line {
  is_included = fixed_fare is some(fixed) and fixed.includes.has(charge.name)
  amount: Price = if is_included { 0 } else { units.times(charge.price, charge.count) }
  Line { charge, is_included, amount }
}

internal spec fn Trip.first(self) -> Reading { @readings[0] }

internal spec fn Trip.last(self) -> Reading { @readings[@readings.size - 1] }

internal spec fn Trip.ends_at(self, until: Moment?) -> Moment { until else @last().at }

// Whether a real car could have recorded this, among these zones.
pub spec fn Trip.is_possible(self, zones: [Text]) -> Bool {
  record.is_possible(@readings)
    and limits.is_within_limits(@readings, @distance_unit)
    and route.is_possible(
      zones,
      @start_zone,
      @crossings,
      @readings[0].at,
      @readings[@readings.size - 1].at,
    )
}

pub spec fn Trip.suits(self, tariff: Tariff) -> Bool {
  @distance_unit == tariff.distance_unit and charges.are_offered(tariff, @extras)
}

pub spec fn is_metered(metered: Meter, path: Trace, rates: Schedule, charging: Charging) -> Bool {
  rates.rate_at(path.start().at) is some(opening)
    and metered.opens_at(opening, charging)
    and legs.are_right(metered.legs.map(each => each.leg), path, rates)
}

// Whether the time zone exists, every moment has a rate, and the sums are sure to fit.
pub spec fn can_price(
  tariff: Tariff,
  start: Reading,
  end: Reading,
  route: Route,
  extras: Map<Text, Count>,
) -> Bool {
  Schedule.new(tariff, route) returns rates
    and rates.covers(start.at, end.at)
    and most_total(tariff, start, end, charges.owed(tariff, route, extras)) <= Int.max_value()
}

// More than the trip could cost: every fixed fare and every charge, as well as the meter.
pub spec fn most_total(tariff: Tariff, start: Reading, end: Reading, owed: [Charge]) -> Int {
  most_metered(tariff.rates, start, end)
    + tariff.fixed_fares.sum(fixed => fixed.price.units)
    + owed.sum(charge => charge.count * charge.price.units)
}

// Every rate's opening fare, and a step of every rate for each microsecond and each millionth.
spec fn most_metered(rates: [Rate], start: Reading, end: Reading) -> Int {
  rates.sum(rate => rate.opening_fare.units)
    + rates.sum(rate => rate.step.price.units) * span(start, end)
}

spec fn span(start: Reading, end: Reading) -> Int {
  end.at.micros() - start.at.micros() + end.odometer.units - start.odometer.units
}

// An extra reading along a stretch of constant speed changes nothing on the receipt, except the
// reading that the drop-off is estimated from, if any.
pub proof fn extra_reading_changes_nothing(
  tariff: Tariff,
  trip: Trip,
  more: List<Reading>,
  index: Int,
  until: Moment?,
) {
  require more.size <= Size.max_items()
  require trace.has_extra_reading(trip.readings, more, index)

  claim if replay_until(tariff, trip, until) returns receipt {
    with_extra = replay_until(tariff, Trip { ..trip, readings: more }, until)
    identical(with_extra, Receipt { ..receipt, estimated_from: with_extra.estimated_from })
      and (until is not none or identical(with_extra, receipt))
  }

  if record.is_possible(trip.readings) {
    trace.extra_reading_is_dropped(trip.readings, more, index)
    prove Trace.new(more) == Trace.new(trip.readings)
    dropoff.no_estimate_at_the_end(trip.readings)
    dropoff.no_estimate_at_the_end(more)
  }

  if limits.is_within_limits(trip.readings, trip.distance_unit) {
    limits.extra_reading_is_within_limits(trip.readings, more, index, trip.distance_unit)
  }
}

// Nothing that the car did after `until` is charged for. Two records get the same receipt,
// but for when they end, if they have the same crossings up to then, and the same readings up to
// one that's no earlier.
pub proof fn nothing_later_is_charged(
  tariff: Tariff,
  trip: Trip,
  other: Trip,
  until: Moment,
  index: Int,
) {
  require 0 <= index < trip.readings.size, index < other.readings.size
  require trip.readings[..index + 1] == other.readings[..index + 1]
  require until <= trip.readings[index].at
  require trip.crossings.filter(each => each.at <= until)
    == other.crossings.filter(each => each.at <= until)
  require identical(other, Trip { ..trip, readings: other.readings, crossings: other.crossings })

  claim if replay_until(tariff, trip, until) returns a
      and replay_until(tariff, other, until) returns b {
    identical(b, Receipt { ..a, record_end: b.record_end })
  }

  dropoff.later_readings_are_ignored(trip.readings, other.readings, index, until)
  if replay_until(tariff, trip, until) returns a and replay_until(tariff, other, until) returns b {
    prove dropoff.cut(Trace.new(trip.readings), until)
      == dropoff.cut(Trace.new(other.readings), until)
    prove identical(a.route, b.route)
    dropoff.has_one_estimate(
      a.estimated_from, b.estimated_from, trip.readings, other.readings, index, until,
    )
  }
}

// Pricing a trip until its last reading is the same as pricing all of it.
pub proof fn until_the_end_changes_nothing(tariff: Tariff, trip: Trip) {
  require trip.readings.size > 0

  spec end = trip.readings[trip.readings.size - 1].at

  claim if replay(tariff, trip) returns receipt {
    identical(replay_until(tariff, trip, end), receipt)
  }

  // Nothing is cut from the drive or the route, or estimated. Saying so keeps the search short.
  if replay(tariff, trip) returns receipt {
    prove dropoff.cut(Trace.new(trip.readings), end) == Trace.new(trip.readings)
    prove identical(receipt.route.until(end), receipt.route)
    dropoff.no_estimate_at_the_end(trip.readings)
  }
}

// With no time given, all of the record is priced, and the drive fits every one of its readings.
pub proof fn whole_record_is_priced(tariff: Tariff, trip: Trip) {
  claim if replay_until(tariff, trip, none) returns receipt {
    receipt.trace.end() == trip.last()
      and receipt.trace.beyond == fraction.zero
      and receipt.route.crossings == trip.crossings
      and if trip.odometer_tick == 0 {
        receipt.trace.corners == trace.corners_of(trip.readings)
      } else {
        steadiest.is_steadiest(receipt.trace, trip.readings, trip.odometer_tick)
      }
  }

  if replay_until(tariff, trip, none) returns receipt {
    spec recorded = Trace.new(trip.readings)
    steadiest.dropped_readings_fit(receipt.trace, recorded, trip.readings, trip.odometer_tick)
  }
}
