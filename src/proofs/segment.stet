// Proves what follows from the car's being exactly at a place on a segment.
part of segment

proof fn rest_is_beyond(segment: Segment, place: Place) {
  spec (from, to) = (segment.from, segment.to)
  spec per_whole = to.beyond.per_whole * (to.at.micros() - from.at.micros())
  spec parts = segment.length_in_parts() * (place.at.micros() - from.at.micros())
    - (place.odometer.units - from.odometer.units) * per_whole

  require from.at <= place.at <= to.at, place.beyond.parts == parts
  require place.beyond.per_whole == if parts == 0 { 1 } else { per_whole }

  claim segment.passes(place)
}

pub proof fn Segment.passes_within(self, place: Place) {
  require @passes(place)

  claim @from.odometer <= place.odometer <= @to.odometer
  claim if place.odometer == @to.odometer and @to.beyond.is_zero() { place.beyond.is_zero() }
  claim if place.at == @to.at { place.odometer == @to.odometer }

  spec duration = @to.at.micros() - @from.at.micros()
  spec whole = @length_in_parts() * place.beyond.per_whole
  prove 0 <= place.parts_from(@from) * @to.beyond.per_whole * duration <= whole * duration
}

pub proof fn Segment.never_goes_back(self, a: Place, b: Place) {
  require @passes(a), @passes(b), a.at <= b.at

  claim not b.is_behind(a) and a.odometer <= b.odometer

  spec span = fraction.span(a.beyond, b.odometer.units - a.odometer.units, b.beyond)
  spec factor = @to.beyond.per_whole * (@to.at.micros() - @from.at.micros())
  prove span * factor
    == @length_in_parts() * (b.at.micros() - a.at.micros())
      * (a.beyond.per_whole * b.beyond.per_whole)
  prove span * factor >= 0
}

pub proof fn Segment.passes_in_any_terms(self, place: Place, beyond: Fraction) {
  require @passes(place), beyond.equals(place.beyond)

  spec same = Place { ..place, beyond }

  claim @passes(same)

  prove same.parts_from(@from) * place.beyond.per_whole
    == place.parts_from(@from) * beyond.per_whole
}
