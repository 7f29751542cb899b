// What a trip costs besides the meter: tolls, zone charges and extras.
import ./route { Route }
import ./tariff { Extra, Tariff, Toll, ZoneCharge }
import ./units { Price }

pub type Count = Int where it >= 0

pub data Charge { name: Text, count: Count, price: Price }

pub data UnknownExtra { name: Text }

UnknownExtra is Shown {
  fn text(self) -> Text { "the tariff has no extra called \"{@name}\"" }
}

// The charges that the trip incurred, in the tariff's order. `extras` has a count for each name.
pub fn incurred(tariff: Tariff, route: Route, extras: Map<Text, Count>) -> List<Charge> {
  claim succeeds == are_offered(tariff, extras)
  claim if succeeds { result == owed(tariff, route, extras) }

  for name, _ in extras {
    if not tariff.extras.any(extra => extra.name == name) { fail UnknownExtra { name } }
  }

  var found = List<Charge>()
  for toll in tariff.tolls {
    count = route.count_entries(toll.from, toll.to)
    if count > 0 {
      found.push(Charge { name: toll.name, count, price: toll.price })
    }
  }

  for charge in tariff.zone_charges {
    if applies(charge, route) {
      found.push(Charge { name: charge.name, count: 1, price: charge.price })
    }
  }

  for extra in tariff.extras {
    count = extras.get(extra.name) else continue
    if count > 0 {
      found.push(Charge { name: extra.name, count, price: extra.price })
    }
  }

  found
}

fn applies(charge: ZoneCharge, route: Route) -> Bool {
  claim result == is_owed(charge, route)

  match charge.on {
    :visit => route.visits(charge.zone)
    :pickup => route.start_zone == charge.zone
    :dropoff => route.end_zone() == charge.zone
  }
}

pub spec fn are_offered(tariff: Tariff, extras: Map<Text, Count>) -> Bool {
  every name, _ in extras {
    any extra in tariff.extras { extra.name == name }
  }
}

// Each of the tariff's charges with the number of times that it's owed, unless that's 0.
pub spec fn owed(tariff: Tariff, route: Route, extras: Map<Text, Count>) -> [Charge] {
  tolls_owed(tariff.tolls, route)
    + zone_charges_owed(tariff.zone_charges, route)
    + extras_owed(tariff.extras, extras)
}

spec fn tolls_owed(tolls: [Toll], route: Route) -> [Charge] {
  tolls.filter(toll => route.entries(toll.from, toll.to) > 0).map(toll => Charge {
    name: toll.name,
    count: route.entries(toll.from, toll.to),
    price: toll.price,
  })
}

spec fn zone_charges_owed(charges: [ZoneCharge], route: Route) -> [Charge] {
  charges
    .filter(charge => is_owed(charge, route))
    .map(charge => Charge { name: charge.name, count: 1, price: charge.price })
}

spec fn is_owed(charge: ZoneCharge, route: Route) -> Bool {
  is_pickup = route.start_zone == charge.zone
  match charge.on {
    :visit => is_pickup or any crossing in route.crossings { crossing.into == charge.zone }
    :pickup => is_pickup
    :dropoff => route.dropoff() == charge.zone
  }
}

spec fn extras_owed(offered: [Extra], counts: Map<Text, Count>) -> [Charge] {
  offered.filter(extra => (counts.get(extra.name) else 0) > 0).map(extra => Charge {
    name: extra.name,
    count: counts.get(extra.name) else 0,
    price: extra.price,
  })
}
