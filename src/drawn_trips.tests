// Generated tariffs and trips of an everyday size, for the tests of rules that hold for all.
import time
import ./countdown { Charging }
import ./fare { Trip }
import ./hours { Hours }
import ./limits_model { first_too_fast }
import ./record { Reading }
import ./samples { drive_on, moment, trip_of }
import ./tariff { Rate, StepSize, Tariff }
import ./units { Length, Money }

pub type Meters = Int where 0 <= it <= 600
pub type Seconds = Int where 1 <= it <= 90
pub type StepMeters = Int where 10 <= it <= 300
pub type Cents = Int where 0 <= it <= 500
pub type Wait = Int where 0 <= it <= 300  // in seconds

pub data Prices {
  opening: Cents,
  allowance: Meters,
  cents: Cents,
  meters: StepMeters,
  seconds: Seconds,
}

// A stretch of constant speed. The car may leave or enter town some seconds into it.
pub data Drive { seconds: Seconds, meters: Meters, crosses_after: Seconds? }

// The country rate applies out of town. In town, the night rate runs from 22:00 to midnight, and
// the trip begins `until_night` before that.
pub data Case {
  day: Prices,
  night: Prices,
  country: Prices,
  charging: Charging,
  until_night: Wait,
  drives: List<Drive>,
}

fn Prices.rate(self, name: Str) -> Rate {
  Rate {
    name,
    opening_fare: Money.units(@opening),
    allowance: Length.units(@allowance * 1000),
    step: StepSize {
      price: Money.units(@cents),
      distance: Length.units(@meters * 1000),
      seconds: tariff.Seconds(@seconds),
    },
  }
}

pub fn Case.tariff(self) -> Tariff {
  night = Hours { from: time.TimeOfDay { hour: 22, minute: 0, second: 0, ms: 0 } }
  Tariff {
    currency: "EUR",
    distance_unit: :km,
    time_zone: "Europe/Paris",
    zones: ["town", "country"],
    rates: [
      Rate { ..@country.rate("country"), zones: ["country"] },
      Rate { ..@night.rate("night"), hours: [night] },
      @day.rate("day"),
    ],
    charge_steps: @charging,
  }
}

pub fn Case.start(self) -> Moment { moment("2027-01-07T22:00:00+01:00") - @until_night * 1s }

pub fn Case.trip(self) -> Trip {
  var trip = trip_of([Reading { at: @start(), odometer: 1234.567 }], from: "town")
  for drive in @drives {
    crosses_after = drive.crosses_after.map(seconds => seconds * 1s)
    drive_on(edit trip, drive.seconds * 1s, Length.units(drive.meters * 1000), crosses_after)
  }

  trip
}

// The case as far as it's possible. If one of its drives is too fast, all of it has to be refused.
pub fn Case.possible_part(self) -> Case {
  index = first_too_fast(@trip().readings, :km) else return self
  expect fare.replay(@tariff(), @trip()) fails record.Problem.too_fast(_)
  Case { ..self, drives: copy @drives[..index - 1] }
}

pub type TickMeters = Int where 0 <= it <= 1000

pub fn Case.trip_with_tick(self, meters: TickMeters) -> Trip {
  Trip { ..@trip(), odometer_tick: Length.units(meters * 1000) }
}

// The day rate always applies, though crossings and the start of the night still cut stretches.
pub fn Case.flat_tariff(self) -> Tariff {
  prices = @tariff()
  nowhere = Rate { ..prices.rates[1], zones: ["moon"] }
  Tariff { ..prices, zones: prices.zones + ["moon"], rates: [nowhere, @day.rate("day")] }
}
