// Proves what follows from the car's being exactly at a place.
part of trace

// What's left once the whole millionths that the car has covered are taken out.
proof fn rest_is_small(steady: Stretch, elapsed: Int, covered: Int, rest: Int) {
  spec duration = steady.to.at.micros() - steady.from.at.micros()
  spec per_whole = steady.beyond.per_whole
  spec parts = rest * per_whole + steady.beyond.parts * elapsed

  require 0 <= elapsed <= duration
  require covered == steady.length_in_parts() * elapsed / (per_whole * duration)
  require rest == steady.length().units * elapsed - covered * duration

  claim parts == steady.length_in_parts() * elapsed - covered * (per_whole * duration)
  claim 0 <= parts < per_whole * duration and -duration <= rest <= duration
}

proof fn rest_is_beyond(steady: Stretch, place: Reading, beyond: Fraction) {
  spec per_whole = steady.beyond.per_whole * (steady.to.at.micros() - steady.from.at.micros())
  spec parts = steady.length_in_parts() * (place.at.micros() - steady.from.at.micros())
    - (place.odometer.units - steady.from.odometer.units) * per_whole

  require steady.from.at <= place.at <= steady.to.at
  require beyond.parts == parts, beyond.per_whole == if parts == 0 { 1 } else { per_whole }

  claim steady.passes(place, beyond) by { cases parts == 0 }
}

pub proof fn passes_within(steady: Stretch, place: Reading, beyond: Fraction) {
  require steady.passes(place, beyond)

  claim steady.from.odometer <= place.odometer <= steady.to.odometer
  claim if place.odometer == steady.to.odometer and steady.beyond.is_zero() { beyond.is_zero() }
  claim if place.at == steady.to.at { place == steady.to }

  spec covered =
    (place.odometer.units - steady.from.odometer.units) * beyond.per_whole + beyond.parts
  spec duration = steady.to.at.micros() - steady.from.at.micros()
  spec whole = steady.length_in_parts() * beyond.per_whole
  prove 0 <= covered * steady.beyond.per_whole * duration <= whole * duration
  fraction.cancels(whole, covered * steady.beyond.per_whole, duration)
  prove 0 <= covered * steady.beyond.per_whole <= whole
  prove covered >= 0
  prove covered < (steady.length().units + 1) * beyond.per_whole
  prove if place.at == steady.to.at { covered >= steady.length().units * beyond.per_whole }
}

proof fn passes_either_way(steady: Stretch, place: Reading, beyond: Fraction, same: Fraction) {
  require steady.passes(place, beyond), same.equals(beyond)

  claim steady.passes(place, same)

  spec covered = (place.odometer.units - steady.from.odometer.units) * same.per_whole + same.parts
  fraction.cancels(
    covered * steady.beyond.per_whole * (steady.to.at.micros() - steady.from.at.micros()),
    steady.length_in_parts() * (place.at.micros() - steady.from.at.micros()) * same.per_whole,
    beyond.per_whole,
  )
}

pub proof fn never_goes_back(
  steady: Stretch,
  a: Reading,
  a_beyond: Fraction,
  b: Reading,
  b_beyond: Fraction,
) {
  require steady.passes(a, a_beyond), steady.passes(b, b_beyond), a.at <= b.at

  spec span = fraction.span(a_beyond, b.odometer.units - a.odometer.units, b_beyond)

  claim span >= 0 and a.odometer <= b.odometer

  spec factor = steady.beyond.per_whole * (steady.to.at.micros() - steady.from.at.micros())
  prove span * factor
    == steady.length_in_parts() * (b.at.micros() - a.at.micros())
      * (a_beyond.per_whole * b_beyond.per_whole)
  prove steady.length_in_parts() * (b.at.micros() - a.at.micros()) >= 0
  prove span * factor >= 0
  fraction.cancels(span, 0, factor)
  prove span >= 0
}

pub proof fn Trace.never_goes_back(
  self,
  a: Reading,
  a_beyond: Fraction,
  b: Reading,
  b_beyond: Fraction,
) {
  require @passes(b, b_beyond), a.at < b.at, a.odometer <= b.odometer
  require a_beyond.is_zero() or @passes(a, a_beyond)

  claim a.odometer < b.odometer or a_beyond.is_zero() or fraction.span(a_beyond, 0, b_beyond) >= 0
  claim b_beyond.is_zero() or b.odometer.units < Int.max_value()

  corners_are_in_order(self)
  prove every j in 1..@corners.size {
    if @corners[j - 1].at < b.at and @stretch_to(j).passes(b, b_beyond) {
      (b_beyond.is_zero() or b.odometer.units < Int.max_value()) and every i in 1..@corners.size {
        if @corners[i - 1].at < a.at and @stretch_to(i).passes(a, a_beyond) {
          a.odometer < b.odometer or a_beyond.is_zero() or fraction.span(a_beyond, 0, b_beyond) >= 0
        }
      }
    }
  } by {
    if @corners[j - 1].at < b.at and @stretch_to(j).passes(b, b_beyond) {
      passes_within(@stretch_to(j), b, b_beyond)
      prove every i in 1..@corners.size {
        if @corners[i - 1].at < a.at and @stretch_to(i).passes(a, a_beyond) {
          a.odometer < b.odometer or a_beyond.is_zero() or fraction.span(a_beyond, 0, b_beyond) >= 0
        }
      } by {
        if @corners[i - 1].at < a.at and @stretch_to(i).passes(a, a_beyond) {
          passes_within(@stretch_to(i), a, a_beyond)
          if i == j { never_goes_back(@stretch_to(i), a, a_beyond, b, b_beyond) }
        }
      }
    }
  }
}

pub proof fn Stretch.passes_its_start(self) { claim @passes(@from, fraction.zero) }
