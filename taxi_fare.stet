// Checks a taxi fare against what the car recorded. This is all that a caller sees. The work, and
// the claims about it, are in src/.
pub module

import ./src/charges
import ./src/countdown
import ./src/fare
import ./src/fraction
import ./src/hours
import ./src/legs
import ./src/margin
import ./src/meter
import ./src/printing
import ./src/record
import ./src/route
import ./src/schedule
import ./src/steadiest
import ./src/tariff
import ./src/trace
import ./src/units

// Replays a trip under a tariff. Fails if either doesn't make sense, with a failure that prints the
// reason.
pub fn replay(prices: Tariff, trip: Trip) -> Receipt
    fails TariffProblem | ReadingProblem | RouteProblem | WrongUnit | UnknownExtra | NoRate | TooLarge {
  // It ends just as `fare.replay` does, so all that's claimed of that holds here too. `same as`
  // would need `prices` to be renamed, and a caller may use that name as a label.
  claim if fare.replay(prices, trip) returns receipt { succeeds and identical(result, receipt) }
  claim if fare.replay(prices, trip) fails reason { fails given and identical(given, reason) }
  claim never panics except ["deep recursion"]

  fare.replay(prices, trip)
}

// The same, as if the record stopped at `until`, or for all of it if that's none. It also fails if
// that time is before the first reading or after the last.
pub fn replay_until(prices: Tariff, trip: Trip, until: Moment?) -> Receipt
    fails TariffProblem | ReadingProblem | RouteProblem | WrongUnit | UnknownExtra | NoRate | TooLarge {
  claim if fare.replay_until(prices, trip, until) returns receipt {
    succeeds and identical(result, receipt)
  }

  claim if fare.replay_until(prices, trip, until) fails reason {
    fails given and identical(given, reason)
  }

  claim never panics except ["deep recursion"]

  fare.replay_until(prices, trip, until)
}

// Where the trip went, what the meter did on each leg, and the bill.
pub fn receipt_text(receipt: Receipt) -> Text { printing.receipt_text(receipt) }

// Passes `add` a heading, and then a line for each step of the meter.
pub fn write_steps<E>(receipt: Receipt, add: fn(Str) fails E) fails E {
  printing.write_steps(receipt, add)
}

// How the amount that the passenger was charged compares with the receipt's total, and with the
// margin if one is given.
pub fn verdict(receipt: Receipt, charged: Price, percent: Percent? = none) -> Text {
  printing.verdict(receipt, charged, percent)
}

// How far off a charge may be: this percentage of the metered fare, rounded down, or nothing if
// there's a fixed fare.
pub fn margin_amount(receipt: Receipt, percent: Percent) -> Price {
  claim same as margin.amount

  margin.amount(receipt, percent)
}

// Whether a charge differs from the total by no more than that, either way.
pub fn is_within_margin(receipt: Receipt, charged: Price, percent: Percent) -> Bool {
  claim same as margin.allows

  margin.allows(receipt, charged, percent)
}

// Quantities.
pub type Money = units.Money
pub type Price = units.Price
pub type Hundredths = margin.Hundredths  // `Percent` is a range of it, so it has to be public too.
pub type Percent = margin.Percent
pub type Length = units.Length
pub type Distance = units.Distance
pub type DistanceUnit = units.DistanceUnit
pub type Seconds = tariff.Seconds
pub type Count = charges.Count
pub type Fraction = fraction.Fraction

// A tariff and its parts.
pub type Tariff = tariff.Tariff
pub type Rate = tariff.Rate
pub type Hours = hours.Hours
pub type Weekday = hours.Weekday
pub type StepSize = tariff.StepSize
pub type StepDistance = tariff.StepDistance
pub type StepSeconds = tariff.StepSeconds
pub type Charging = countdown.Charging
pub type Toll = tariff.Toll
pub type ZoneCharge = tariff.ZoneCharge
pub type Occasion = tariff.Occasion
pub type Extra = tariff.Extra
pub type FixedFare = tariff.FixedFare

// A trip and its parts.
pub type Trip = fare.Trip
pub type Reading = record.Reading
pub type OdometerTick = steadiest.OdometerTick
pub type Crossing = route.Crossing

// A receipt and its parts.
pub type Receipt = fare.Receipt
pub type Line = fare.Line
pub type Charge = charges.Charge
pub type Trace = trace.Trace
pub type Route = route.Route
pub type Meter = meter.Meter
pub type MeteredLeg = meter.MeteredLeg
pub type Leg = legs.Leg
pub type Stretch = legs.Stretch
pub type Basis = legs.Basis
pub type Steps = countdown.Steps
pub type Step = meter.Step

// The reasons for a refusal.
pub type TariffProblem = tariff.Problem
pub type RateList = tariff.RateList
pub type ReadingProblem = record.Problem
pub type RouteProblem = route.Problem
pub type WrongUnit = fare.WrongUnit
pub type UnknownExtra = charges.UnknownExtra
pub type NoRate = schedule.NoRate
pub type TooLarge = units.TooLarge
