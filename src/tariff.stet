// What a taxi company charges. The types here are also the format of a tariff's JSON file.
part tariff/checks, tariff/lookups

import json { Json }
import tzdata
import zone
import ./countdown { Charging }
import ./hours { Hours, LocalClock }
import ./units { Distance, DistanceUnit, Length, Price }

pub data Tariff is Json {
  currency: Text,
  distance_unit: DistanceUnit,
  time_zone: Text,  // an IANA name, such as Europe/London
  zones: List<Text>,
  rates: List<Rate>,  // At each moment, the first one that applies is used.
  charge_steps: Charging = :when_completed,
  tolls: List<Toll> = [],
  zone_charges: List<ZoneCharge> = [],
  extras: List<Extra> = [],
  fixed_fares: List<FixedFare> = [],
}

// The opening fare and its allowance count only if the trip begins at this rate. A list of zones or
// hours that's left out doesn't restrict where or when it applies, and an empty one is refused.
pub data Rate {
  name: Text,
  zones: List<Text>? = none,
  hours: List<Hours>? = none,
  opening_fare: Price,
  allowance: Distance = 0,
  step: StepSize,
}

// Some programs write an empty list as null, so that mustn't be read as one that's left out.
pub Rate is Json { null_is_none = false }

// A step of the meter costs `price`, and buys either `distance` or `seconds`.
pub data StepSize is Json { price: Price, distance: StepDistance, seconds: StepSeconds }

pub type StepDistance = Length where it > 0

// With six places, its units are microseconds, as a Duration's are.
pub type Seconds = Decimal(6)
pub type StepSeconds = Seconds where it > 0

// Charged at every crossing into the zone `to`, or just at those from the zone `from`.
pub data Toll is Json { name: Text, from: Text? = none, to: Text, price: Price }

// Charged at most once in a trip.
pub data ZoneCharge is Json { name: Text, zone: Text, on: Occasion = :visit, price: Price }

pub type Occasion = visit | pickup | dropoff

// Charged for each one that the trip lists, such as a bag or a booking.
pub data Extra is Json { name: Text, price: Price }

// Replaces the meter for a trip that begins in the zone `from` and ends in the zone `to`.
// `includes` names the tolls, zone charges and extras that it also pays for.
pub data FixedFare is Json {
  name: Text,
  from: Text,
  to: Text,
  both_ways: Bool = false,
  price: Price,
  includes: List<Text> = [],
}
