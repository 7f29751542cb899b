// Proves what follows from the car's being exactly at a place.
part of trace

proof fn rest_is_beyond(steady: Stretch, place: Reading, beyond: Fraction) {
  spec per_whole = steady.beyond.per_whole * (steady.to.at.micros() - steady.from.at.micros())
  spec parts = steady.length_in_parts() * (place.at.micros() - steady.from.at.micros())
    - (place.odometer.units - steady.from.odometer.units) * per_whole

  require steady.from.at <= place.at <= steady.to.at
  require beyond.parts == parts, beyond.per_whole == if parts == 0 { 1 } else { per_whole }

  claim steady.passes(place, beyond)
}

pub proof fn passes_within(steady: Stretch, place: Reading, beyond: Fraction) {
  require steady.passes(place, beyond)

  claim steady.from.odometer <= place.odometer <= steady.to.odometer
  claim if place.odometer == steady.to.odometer and steady.beyond.is_zero() { beyond.is_zero() }
  claim if place.at == steady.to.at { place == steady.to }

  spec covered =
    (place.odometer.units - steady.from.odometer.units) * beyond.per_whole + beyond.parts
  spec duration = steady.to.at.micros() - steady.from.at.micros()
  spec whole = steady.length_in_parts() * beyond.per_whole
  prove 0 <= covered * steady.beyond.per_whole * duration <= whole * duration
}

pub proof fn never_goes_back(
  steady: Stretch,
  a: Reading,
  a_beyond: Fraction,
  b: Reading,
  b_beyond: Fraction,
) {
  require steady.passes(a, a_beyond), steady.passes(b, b_beyond), a.at <= b.at

  spec span = fraction.span(a_beyond, b.odometer.units - a.odometer.units, b_beyond)

  claim span >= 0 and a.odometer <= b.odometer

  spec factor = steady.beyond.per_whole * (steady.to.at.micros() - steady.from.at.micros())
  prove span * factor
    == steady.length_in_parts() * (b.at.micros() - a.at.micros())
      * (a_beyond.per_whole * b_beyond.per_whole)
  prove span * factor >= 0
}

pub proof fn Trace.never_goes_back(
  self,
  a: Reading,
  a_beyond: Fraction,
  b: Reading,
  b_beyond: Fraction,
) {
  require @passes(b, b_beyond), a.at < b.at, a.odometer <= b.odometer
  require a_beyond.is_zero() or @passes(a, a_beyond)

  claim a.odometer < b.odometer or a_beyond.is_zero() or fraction.span(a_beyond, 0, b_beyond) >= 0
  claim b_beyond.is_zero() or b.odometer.units < Int.max_value()

  // Either both are on one stretch, or there's a corner between them, which is at a whole
  // millionth.
  corners_are_in_order(self)
  prove every j in 1..@corners.size {
    if @stretch_to(j).passes(b, b_beyond) {
      @corners[j - 1].odometer <= b.odometer
        and (b_beyond.is_zero() or b.odometer.units < Int.max_value())
    }
  } by {
    if @stretch_to(j).passes(b, b_beyond) { passes_within(@stretch_to(j), b, b_beyond) }
  }

  prove every i in 1..@corners.size {
    if @stretch_to(i).passes(a, a_beyond) {
      (i == @corners.size - 1 or a_beyond.is_zero() or a.odometer < @corners[i].odometer)
        and (not @stretch_to(i).passes(b, b_beyond)
          or fraction.span(a_beyond, b.odometer.units - a.odometer.units, b_beyond) >= 0)
    }
  } by {
    spec steady = @stretch_to(i)
    if steady.passes(a, a_beyond) {
      passes_within(steady, a, a_beyond)
      if steady.passes(b, b_beyond) { never_goes_back(steady, a, a_beyond, b, b_beyond) }
    }
  }
}
