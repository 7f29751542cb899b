// The samples and helpers that the tests share.
import json
import time
import ./fare { Receipt, Trip }
import ./legs { Basis }
import ./printing
import ./record { Reading }
import ./route { Crossing }
import ./steadiest { OdometerTick }
import ./tariff { Problem, Tariff }
import ./units { Distance, DistanceUnit, Length }

pub fn moment(text: Str) -> Moment { time.parse(text) else panic("a test has a bad timestamp") }

// A time counted from noon UTC on Thursday, 7 January 2027.
pub fn after(seconds: Int) -> Moment { moment("2027-01-07T12:00:00Z") + seconds * 1s }

// When the sample tariff's day and night rates begin, in seconds after that noon.
pub const six_am = -6 * 3600
pub const ten_pm = 10 * 3600

pub fn reading(seconds: Int, odometer: Distance) -> Reading {
  Reading { at: after(seconds), odometer }
}

pub fn crossing(seconds: Int, into: Str) -> Crossing { Crossing { at: after(seconds), into } }

// A km in a minute, five minutes of standing, and another km in a minute.
pub fn stop_and_go() -> List<Reading> {
  [reading(0, 0), reading(60, 1), reading(360, 1), reading(420, 2)]
}

pub const tariff_json: Str = embed "../examples/tariff.json"

pub const trip_json: Str = embed "../examples/trip.json"

pub fn evening_trip() -> Trip { json.decode_strict<Trip>(trip_json) }

pub fn city_tariff() -> Tariff { json.decode_strict<Tariff>(tariff_json) }

// The sample tariff, with one piece of its text changed.
pub fn edited_tariff(text: Str, replacement: Str) -> Tariff {
  json.decode_strict<Tariff>(tariff_json.replace(text, replacement))
}

pub fn trip_of(
  readings: [Reading],
  crossings: [Crossing] = [],
  from: Str = "suburbs",
  tick: OdometerTick = 0,
  unit: DistanceUnit = :km,
) -> Trip {
  Trip {
    distance_unit: unit,
    readings: copy readings,
    start_zone: from,
    crossings: copy crossings,
    odometer_tick: tick,
  }
}

pub fn last_reading(trip: Trip) -> Reading { trip.readings[trip.readings.size - 1] }

// Adds a move at a constant speed. If `crosses_after` falls within it, the car then enters the
// country, or comes back from there.
pub fn drive_on(
  edit trip: Trip,
  duration: Duration,
  length: Length,
  crosses_after: Duration? = none,
) {
  last = last_reading(trip)
  if crosses_after is some(elapsed) and elapsed <= duration {
    into: Text = if trip.crossings.size % 2 == 0 { "country" } else { trip.start_zone }
    trip.crossings.push(Crossing { at: last.at + elapsed, into })
  }

  trip.readings.push(Reading { at: last.at + duration, odometer: last.odometer + length })
}

// The receipt under the sample tariff.
pub fn priced(trip: Trip, until: Moment? = none) -> Receipt {
  fare.replay_until(city_tariff(), trip, until)
}

// The total, or the reason for the refusal.
pub fn outcome(trip: Trip, tariff: Tariff = city_tariff()) -> Text {
  receipt = fare.replay(tariff, trip) catch e { return "{e}" }
  "{receipt.total}"
}

// What the tariff is refused for, if it is.
pub fn tariff_problem(tariff: Tariff, trip: Trip) -> Problem? {
  _ = fare.replay(tariff, trip) catch e {
    return if e is Problem(problem) { problem } else { none }
  }

  none
}

// Each leg's rate, basis and number of steps.
pub fn leg_list(receipt: Receipt) -> List<(Text, Basis, Int)> {
  receipt.meter.legs.map(each => (each.leg.rate_name, each.leg.basis, each.step_count()))
}

pub fn steps_text(receipt: Receipt) -> Text {
  var text = ""
  printing.write_steps(receipt, line => text.add(line))
  text
}

pub fn text_with_steps(receipt: Receipt) -> Text {
  printing.receipt_text(receipt) + steps_text(receipt)
}

// The lines above the legs.
pub fn heading(receipt: Receipt) -> List<Text> {
  printing.receipt_text(receipt).cut_text("\n\n").0.lines().map(line => "{line}")
}
