// Compares the library with a meter that runs a second at a time, on generated tariffs and trips.
// The model is written from SPEC.md and NOTES.md, and calls none of the library's code.
import big { Integer }
import time
import ./countdown { Charging }
import ./fare { Trip }
import ./hours { Hours }
import ./limits_model { first_too_fast }
import ./route { Crossing }
import ./samples { drive_on, last_reading, moment, trip_of }
import ./steadiest { OdometerTick }
import ./tariff { Rate, StepSize, Tariff }
import ./trace { Reading }
import ./units { Length, Money }

type Meters = Int where 0 <= it <= 600
type Seconds = Int where 1 <= it <= 90
type StepMeters = Int where 10 <= it <= 300
type Cents = Int where 0 <= it <= 500
type Wait = Int where 0 <= it <= 300  // in seconds

data Prices {
  opening: Cents,
  allowance: Meters,
  cents: Cents,
  meters: StepMeters,
  seconds: Seconds,
}

// A stretch of constant speed. The car may leave or enter town some seconds into it.
data Drive { seconds: Seconds, meters: Meters, crosses_after: Seconds? }

// The country rate applies out of town. In town, the night rate runs from 22:00 to midnight, and
// the trip begins `until_night` before that.
data Case {
  day: Prices,
  night: Prices,
  country: Prices,
  charging: Charging,
  until_night: Wait,
  drives: List<Drive>,
}

// The second in which a step was charged, counting from 1, and what the meter then showed.
data Rise { second: Int, is_by_time: Bool, cents: Int }

fn Case.prices_at(self, second: Int, is_in_town: Bool) -> (Text, Prices) {
  if not is_in_town {
    ("country", @country)
  } else if (second - @until_night).floor_mod(24 * 3600) < 2 * 3600 {
    ("night", @night)
  } else {
    ("day", @day)
  }
}

fn share(whole: Integer, numerator: Int, denominator: Int) -> Integer {
  division = whole.mul_int(numerator).div_rem_floor(Integer.from_int(denominator)) else never
  expect division.remainder.is_zero()
  division.quotient
}

fn model(case: Case) -> (List<Rise>, Int) {
  // Progress is counted in parts so small that none of the shares below is rounded.
  var whole = Integer.from_int(1000)
  for prices in [case.day, case.night, case.country] {
    whole = whole.mul_int(prices.meters * prices.seconds)
  }

  for seconds in Set.of(case.drives.map(drive => drive.seconds)) { whole = whole.mul_int(seconds) }

  opening = if case.until_night == 0 { case.night } else { case.day }
  var progress = share(whole, -opening.allowance, opening.meters)
  var rises = List<Rise>(), cents: Int = opening.opening, second = 0, is_in_town = true
  for drive in case.drives {
    for tick in 1..=drive.seconds {
      (rate, prices) = case.prices_at(second, is_in_town)
      is_by_time = drive.meters * prices.seconds < prices.meters * drive.seconds
      progress = progress.add(
        if is_by_time {
          share(whole, 1, prices.seconds)
        } else {
          share(whole, drive.meters, prices.meters * drive.seconds)
        }
      )

      second += 1
      if drive.crosses_after == tick { is_in_town = not is_in_town }

      // A step by distance is listed at the next whole millimeter, unless the rate changes first.
      var listed = progress
      if not is_by_time and case.prices_at(second, is_in_town).0 == rate {
        beyond = drive.meters * 1000 * tick % drive.seconds
        listed = listed.sub(share(whole, beyond, prices.meters * 1000 * drive.seconds))
      }

      while (if case.charging is :when_begun {
        listed.sign() > 0
      } else {
        listed.compare(whole) >= 0
      }) {
        progress = progress.sub(whole)
        listed = listed.sub(whole)
        cents += prices.cents
        rises.push(Rise { second, is_by_time, cents })
      }
    }
  }

  (rises, cents)
}

fn Prices.rate(self, name: Str) -> Rate {
  Rate {
    name,
    opening_fare: Money.units(@opening),
    allowance: Length.units(@allowance * 1000),
    step: StepSize {
      price: Money.units(@cents),
      distance: Length.units(@meters * 1000),
      seconds: tariff.Seconds(@seconds),
    },
  }
}

fn Case.tariff(self) -> Tariff {
  night = Hours { from: time.TimeOfDay { hour: 22, minute: 0, second: 0, ms: 0 } }
  Tariff {
    currency: "EUR",
    distance_unit: :km,
    time_zone: "Europe/Paris",
    zones: ["town", "country"],
    rates: [
      Rate { ..@country.rate("country"), zones: ["country"] },
      Rate { ..@night.rate("night"), hours: [night] },
      @day.rate("day"),
    ],
    charge_steps: @charging,
  }
}

fn Case.start(self) -> Moment { moment("2027-01-07T22:00:00+01:00") - @until_night * 1s }

fn Case.trip(self) -> Trip {
  var trip = trip_of([Reading { at: @start(), odometer: 1234.567 }], from: "town")
  for drive in @drives {
    crosses_after = drive.crosses_after.map(seconds => seconds * 1s)
    drive_on(edit trip, drive.seconds * 1s, Length.units(drive.meters * 1000), crosses_after)
  }

  trip
}

// The case as far as it's possible. If one of its drives is too fast, all of it has to be refused.
fn Case.possible_part(self) -> Case {
  index = first_too_fast(@trip().readings, :km) else return self
  expect fare.replay(@tariff(), @trip()) fails trace.Problem.too_fast(_)
  Case { ..self, drives: copy @drives[..index - 1] }
}

test "every step agrees with a meter that runs a second at a time" (drawn: Case) {
  case = drawn.possible_part()
  receipt = fare.replay(case.tariff(), case.trip())
  var rises = List<Rise>()
  receipt.each_step(step => rises.push(Rise {
    second: (step.reading.at - case.start()).micros().ceil_div(1_000_000),
    is_by_time: step.basis is :time,
    cents: step.fare.units,
  }))

  expect (rises, receipt.total.units) == model(case)
}

test "getting out sooner never costs more" (drawn: Case, further: Drive) {
  longer = Case { ..drawn, drives: drawn.drives + [further] }.possible_part()
  case = Case { ..longer, drives: copy longer.drives[..longer.drives.size - 1] }
  expect fare.replay(case.tariff(), case.trip()).total
    <= fare.replay(longer.tariff(), longer.trip()).total
}

test "extra readings at each eighth of every stretch change nothing" (
  drawn: Case,
  tick: OdometerTick,
) {
  case = drawn.possible_part()
  trip = Trip { ..case.trip(), odometer_tick: each(Length(0), tick) }
  var readings: List<Reading> = [trip.readings[0]]
  for index, drive in case.drives {
    from = trip.readings[index]
    for eighths in 0..=8 {
      readings.push(Reading {
        at: from.at + drive.seconds * eighths * 125ms,
        odometer: from.odometer + Length.units(drive.meters * eighths * 125),
      })
    }
  }

  receipt = fare.replay(case.tariff(), trip)
  with_extra = fare.replay(case.tariff(), Trip { ..trip, readings })
  expect (with_extra.meter.legs, with_extra.total) == (receipt.meter.legs, receipt.total)
}

type TickMeters = Int where 0 <= it <= 1000

fn Case.trip_with_tick(self, meters: TickMeters) -> Trip {
  Trip { ..@trip(), odometer_tick: Length.units(meters * 1000) }
}

// The day rate always applies, though crossings and the start of the night still cut stretches.
fn Case.flat_tariff(self) -> Tariff {
  prices = @tariff()
  nowhere = Rate { ..prices.rates[1], zones: ["moon"] }
  Tariff { ..prices, zones: prices.zones + ["moon"], rates: [nowhere, @day.rate("day")] }
}

test "at one rate, a larger tick never raises the fare" (
  drawn: Case,
  a: TickMeters,
  b: TickMeters,
) {
  case = drawn.possible_part()
  fares = [0, min(a, b), max(a, b)].map(
    tick => fare.replay(case.flat_tariff(), case.trip_with_tick(tick)).total
  )
  expect fares[0] >= fares[1] >= fares[2]
}

type Quarters = Int where 0 <= it <= 4

// The rival is some quarters of a tick beyond each reading, as far as it can be without going
// backward or passing the last.
test "at one rate, no other drive that fits costs less" (
  drawn: Case,
  tick: TickMeters,
  leads: List<Quarters>,
) {
  case = drawn.possible_part()
  var rival = case.trip()
  end = last_reading(rival).odometer
  for index in 1..rival.readings.size {
    place =
      rival.readings[index].odometer + Length.units(tick * 250 * (leads.get(index - 1) else 0))
    rival.readings[index].odometer = min(max(place, rival.readings[index - 1].odometer), end)
  }

  // A rival that's too fast has no fare to compare.
  if first_too_fast(rival.readings, :km) is not none { return }
  expect fare.replay(case.flat_tariff(), case.trip_with_tick(tick)).total
    <= fare.replay(case.flat_tariff(), rival).total
}

type Eighths = Int where 0 <= it <= 8

// The record as a clerk would trim it, some eighths of the way through one of its drives.
fn Case.trimmed(self, index: Int, eighths: Eighths) -> Trip {
  whole = @trip()
  from = whole.readings[index]
  end = Reading {
    at: from.at + @drives[index].seconds * eighths * 125ms,
    odometer: from.odometer + Length.units(@drives[index].meters * eighths * 125),
  }

  Trip {
    ..whole,
    readings: whole.readings[..index + 1] + [end],
    crossings: whole.crossings.filter(crossing => crossing.at <= end.at),
  }
}

test "a trip up to a time is priced as its record would be, if it were trimmed by hand" (
  drawn: Case,
  place: Size,
  eighths: Eighths,
  tick: OdometerTick,
) {
  case = drawn.possible_part()
  if case.drives.is_empty() { return }
  odometer_tick = each(Length(0), tick)
  trimmed = Trip { ..case.trimmed(place % case.drives.size, eighths), odometer_tick }
  expected = fare.replay(case.tariff(), trimmed)
  until = last_reading(trimmed).at
  receipt = fare.replay_until(case.tariff(), Trip { ..case.trip(), odometer_tick }, until)
  expect (receipt.trace, receipt.route, receipt.meter.legs, receipt.total)
    == (expected.trace, expected.route, expected.meter.legs, expected.total)
}

// Some microsecond of the trip, at which the odometer is usually between two millionths.
fn Case.moment_for(self, number: Size) -> Moment {
  @start() + number % (@drives.sum(drive => drive.seconds) * 1_000_000 + 1) * 1us
}

fn Case.flat_fare_until(self, until: Moment, tick: TickMeters) -> Money {
  fare.replay_until(@flat_tariff(), @trip_with_tick(tick), until).total
}

test "at one rate, neither an earlier drop-off nor a larger tick raises the fare" (
  drawn: Case,
  a: Size,
  b: Size,
  tick: TickMeters,
) {
  case = drawn.possible_part()
  sooner = min(case.moment_for(a), case.moment_for(b))
  later = max(case.moment_for(a), case.moment_for(b))
  expect case.flat_fare_until(sooner, tick) <= case.flat_fare_until(sooner, 0)

  meters: TickMeters = each(0, tick)
  whole = fare.replay(case.flat_tariff(), case.trip_with_tick(meters)).total
  expect case.flat_fare_until(sooner, meters) <= case.flat_fare_until(later, meters) <= whole
}
