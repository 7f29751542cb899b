// Refuses a faulty tariff. A part that's misnamed or could never apply would otherwise make the
// fare wrong, with no sign of it.
part of tariff

pub type Problem =
  | unknown_time_zone(Text)
  | unknown_zone(Text)
  | unknown_charge(Text)
  | repeated_name(Text)
  | two_fixed_fares(from: Text, to: Text)
  | empty_list(rate: Text, field: RateList)
  | hidden_rate(Text)
  | toll_within_zone(Text)

pub type RateList = zones | hours | days | dates

Problem is Shown {
  fn text(self) -> Text {
    match self {
      :unknown_time_zone(name) => "there's no time zone called \"{name}\""
      :unknown_zone(name) => "\"{name}\" is used as a zone, but isn't in the list of zones"
      :unknown_charge(name) => "a fixed fare includes \"{name}\", but there's no such charge"
      :repeated_name(name) => "the name \"{name}\" is given twice"
      :two_fixed_fares(from, to) => "there are two fixed fares from \"{from}\" to \"{to}\""
      :empty_list(rate, field) => "the rate \"{rate}\" has an empty list of {field.name}"
      :hidden_rate(name) => {
        "the rate \"{name}\" can never apply: each of its zones has an earlier rate with no hours"
      }
      :toll_within_zone(name) => "the toll \"{name}\" is from a zone to itself"
    }
  }
}

// The first fault that's found is the reason given, so the order of these checks, and within each,
// is part of the program's behavior.
internal fn Tariff.validate(self) {
  claim succeeds == @is_consistent()

  // First, each part has to be well formed, and its names have to agree with the others'.
  zones = check_distinct(@zones)
  @check_rates(zones)
  charges = check_distinct(@charge_names())
  @check_zones_of_charges(zones)
  @check_fixed_fares(zones, charges)

  // Only then is a part blamed for never applying.
  @check_rates_can_apply()
  @check_tolls_can_apply()
}

fn Tariff.check_rates(self, zones: Set<Text>) {
  proved require every name: Text { zones.has(name) == @zones.has(name) }

  claim succeeds
    == (are_distinct(@rates.map(rate => rate.name)) and every rate in @rates {
      rate.has_no_empty_list() and every name in (rate.zones else []) { @zones.has(name) }
    })

  _ = check_distinct(@rates.map(rate => rate.name))
  for rate in @rates {
    if rate.empty_list() is some(field) { fail Problem.empty_list(rate.name, field) }
    for name in rate.zones else [] { check_zone(zones, name) }
  }
}

fn Tariff.check_zones_of_charges(self, zones: Set<Text>) {
  proved require every name: Text { zones.has(name) == @zones.has(name) }

  claim succeeds
    == (every charge in @zone_charges { @zones.has(charge.zone) }
      and every toll in @tolls { @zones.has(toll.to) and @zones.has(toll.from else toll.to) })

  for charge in @zone_charges { check_zone(zones, charge.zone) }
  for toll in @tolls {
    if toll.from is some(from) { check_zone(zones, from) }
    check_zone(zones, toll.to)
  }
}

fn Tariff.check_fixed_fares(self, zones: Set<Text>, charges: Set<Text>) {
  proved require every name: Text { zones.has(name) == @zones.has(name) }
  proved require every name: Text { charges.has(name) == @names_on_bills().has(name) }

  claim succeeds == every fixed in @fixed_fares { @allows(fixed) }

  fare_counts = count_by_journey(@fixed_fares)
  for index, fixed in @fixed_fares {
    invariant every earlier in 0..index { @allows(@fixed_fares[earlier]) }

    prove @fixed_fares.count(other => other.is_for(fixed.from, fixed.to)) >= 1
    check_fixed_fare(fixed, zones, charges, fare_counts)
  }
}

// The zones of a pickup and a drop-off.
type Journey = (Text, Text)

fn check_fixed_fare(
  fixed: FixedFare,
  zones: Set<Text>,
  charges: Set<Text>,
  fare_counts: Map<Journey, Int>,
) {
  check_zone(zones, fixed.from)
  check_zone(zones, fixed.to)
  for name in fixed.includes {
    if not charges.has(name) { fail Problem.unknown_charge(name) }
  }

  // If two fares overlap, one of them also applies in the direction that the other is written in.
  if fare_counts.get((fixed.from, fixed.to)) != 1 {
    fail Problem.two_fixed_fares(fixed.from, fixed.to)
  }
}

// How many of the fares apply to each journey that has any.
fn count_by_journey(fares: [FixedFare]) -> Map<Journey, Int> {
  claim every from: Text, to: Text {
    (result.get((from, to)) else 0) == fares.count(fixed => fixed.is_for(from, to))
  }

  var counts = Map<Journey, Int>()
  for index, fixed in fares {
    invariant every from: Text, to: Text {
      (counts.get((from, to)) else 0) == fares[..index].count(each => each.is_for(from, to))
    }

    counts.increment((fixed.from, fixed.to))
    if fixed.both_ways and fixed.from != fixed.to { counts.increment((fixed.to, fixed.from)) }
  }

  counts
}

fn Tariff.check_rates_can_apply(self) {
  proved require every rate in @rates {
    every name in (rate.zones else []) { @zones.has(name) }
  }

  claim fails == any index in 0..@rates.size { @hides_rate(index) }
  claim if fails Problem.hidden_rate(name) {
    any index in 0..@rates.size { @hides_rate(index) and @rates[index].name == name }
  }

  if @zones.is_empty() { return }

  // The zones that no rate so far has taken for all hours.
  var open = Set.of(@zones)
  for index, rate in @rates {
    invariant every name: Text {
      open.has(name) == (@zones.has(name) and not is_taken(name, @rates[..index]))
    }

    invariant every earlier in 0..index { not @hides_rate(earlier) }

    if rate.zones is some(zones) {
      if not zones.any(name => open.has(name)) { fail Problem.hidden_rate(rate.name) }
      if rate.hours is none { remove_each(edit open, zones) }
    } else {
      if open.is_empty() { fail Problem.hidden_rate(rate.name) }
      if rate.hours is none { open.clear() }
    }
  }
}

fn Tariff.check_tolls_can_apply(self) {
  if @tolls.first_where(toll => toll.from == toll.to) is some(toll) {
    fail Problem.toll_within_zone(toll.name)
  }
}

fn check_zone(zones: Set<Text>, name: Str) {
  if not zones.has(name) { fail Problem.unknown_zone(name) }
}

// The names as a set. Fails if one is given twice.
fn check_distinct(names: [Text]) -> Set<Text> {
  claim succeeds == are_distinct(names)
  claim if succeeds {
    every each: Text { result.has(each) == names.has(each) }
  }

  var seen = Set<Text>()
  for index, name in names {
    invariant every each: Text { seen.has(each) == names[..index].has(each) }

    if seen.has(name) { fail Problem.repeated_name(name) }
    seen.add(name)
  }

  seen
}

// One of the rate's lists that's given but empty, if there is one.
fn Rate.empty_list(self) -> RateList? {
  claim (result is none) == @has_no_empty_list()

  if @zones?.size == 0 { return :zones }
  hours = try @hours
  if hours.is_empty() { return :hours }
  if hours.any(each => each.days?.size == 0) { return :days }
  if hours.any(each => each.dates?.size == 0) { return :dates }
  none
}

fn Tariff.charge_names(self) -> List<Text> {
  @tolls.map(toll => toll.name)
    + @zone_charges.map(charge => charge.name)
    + @extras.map(extra => extra.name)
}

// `Set.remove_all` would visit the whole set for each rate.
fn remove_each(edit set: Set<Text>, names: [Text]) {
  claim every each: Text {
    set.has(each) == ((old set).has(each) and not names.has(each))
  }

  for name in names { set.swap_remove(name) }
}

// Whether every name is given once, every name that's used is given, no rate has an empty list or
// is hidden, every toll is between two zones, and no fixed fares overlap.
pub spec fn Tariff.is_consistent(self) -> Bool {
  are_distinct(@zones)
    and are_distinct(@rates.map(rate => rate.name))
    and are_distinct(@names_on_bills())
    and every rate in @rates {
      rate.has_no_empty_list() and every name in (rate.zones else []) { @zones.has(name) }
    }
    and every charge in @zone_charges { @zones.has(charge.zone) }
    and every toll in @tolls { @zones.has(toll.to) and @zones.has(toll.from else toll.to) }
    and every toll in @tolls { toll.from != toll.to }
    and every fixed in @fixed_fares { @allows(fixed) }
    and every index in 0..@rates.size { not @hides_rate(index) }
}

// Whether each zone that the rate is for has an earlier rate with no hours. A tariff with no zones
// hides nothing, since it's each trip's zone that's missing.
spec fn Tariff.hides_rate(self, index: Int) -> Bool {
  opaque

  require 0 <= index < @rates.size

  @zones.size > 0
    and every name in (@rates[index].zones else @zones) { is_taken(name, @rates[..index]) }
}

spec fn is_taken(in_zone: Str, rates: [Rate]) -> Bool {
  any rate in rates {
    rate.hours is none and (rate.zones is not some(zones) or zones.has(in_zone))
  }
}

spec fn Rate.has_no_empty_list(self) -> Bool {
  @zones is not some([])
    and @hours is not some([])
    and every each in (@hours else []) { each.days is not some([]) and each.dates is not some([]) }
}

spec fn Tariff.allows(self, fixed: FixedFare) -> Bool {
  @zones.has(fixed.from)
    and @zones.has(fixed.to)
    and every name in fixed.includes { @names_on_bills().has(name) }
    and @fixed_fares.count(other => other.is_for(fixed.from, fixed.to)) <= 1
}

spec fn Tariff.names_on_bills(self) -> [Text] {
  @tolls.map(toll => toll.name)
    + @zone_charges.map(charge => charge.name)
    + @extras.map(extra => extra.name)
}

pub spec fn are_distinct(names: [Text]) -> Bool {
  every later in 0..names.size {
    every earlier in 0..later { names[earlier] != names[later] }
  }
}

// No journey has two fixed fares, so what's paid never depends on the order of the list.
pub proof fn fixed_fares_never_overlap(tariff: Tariff, pickup: Str, dropoff: Str) {
  require tariff.is_consistent()

  claim tariff.fixed_fares.count(fixed => fixed.is_for(pickup, dropoff)) <= 1
}
