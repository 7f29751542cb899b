// Helpers that the tests share.
import json
import time
import ./fare { Trip }
import ./route { Crossing }
import ./tariff { Tariff }
import ./trace { Reading }
import ./units { Distance }

pub fn moment(text: Str) -> Moment { time.parse(text) else panic("a test has a bad timestamp") }

// A time counted from noon UTC on Thursday, 7 January 2027.
pub fn after(seconds: Int) -> Moment { moment("2027-01-07T12:00:00Z") + seconds * 1s }

pub fn reading(seconds: Int, odometer: Distance) -> Reading {
  Reading { at: after(seconds), odometer }
}

pub const tariff_json: Str = embed "../examples/tariff.json"

pub const trip_json: Str = embed "../examples/trip.json"

pub fn evening_trip() -> Trip { json.decode_strict<Trip>(trip_json) }

pub fn city_tariff() -> Tariff { json.decode_strict<Tariff>(tariff_json) }

pub fn crossing(seconds: Int, into: Str) -> Crossing { Crossing { at: after(seconds), into } }
