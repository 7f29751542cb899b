// What a trip costs besides the meter: tolls, zone charges and extras.
import ./route { Route }
import ./tariff { Tariff, ZoneCharge }
import ./units { Price }

pub type Count = Int where it >= 0

pub data Charge { name: Text, count: Count, price: Price }

pub data UnknownExtra { name: Text }

UnknownExtra is Shown {
  fn text(self) -> Text { "the tariff has no extra called \"{@name}\"" }
}

// The charges that the trip incurred, in the tariff's order. `extras` has a count for each name.
pub fn incurred(prices: Tariff, zones: Route, extras: Map<Text, Count>) -> List<Charge> {
  for name, _ in extras {
    if not prices.extras.any(extra => extra.name == name) { fail UnknownExtra { name } }
  }

  var found = List<Charge>()
  for toll in prices.tolls {
    count = zones.count_entries(toll.from, toll.to)
    if count > 0 {
      found.push(Charge { name: toll.name, count, price: toll.price })
    }
  }

  for charge in prices.zone_charges {
    if applies(charge, zones) {
      found.push(Charge { name: charge.name, count: 1, price: charge.price })
    }
  }

  for extra in prices.extras {
    count = extras.get(extra.name) else continue
    if count > 0 {
      found.push(Charge { name: extra.name, count, price: extra.price })
    }
  }

  found
}

fn applies(charge: ZoneCharge, zones: Route) -> Bool {
  match charge.on {
    :visit => zones.visits(charge.zone)
    :pickup => zones.start_zone == charge.zone
    :dropoff => zones.end_zone() == charge.zone
  }
}
