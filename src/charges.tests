import ./samples { after, city_tariff, crossing }

// The charges of a trip through these zones in turn.
fn charges_of(zones: [Str], extras: [(Text, Count)] = []) -> List<(Text, Int)> {
  city = city_tariff()
  crossings = zones[1..].map(zone => crossing(1, zone))
  passed = Route.new(city.zones, zones[0], crossings, after(0), after(2))
  incurred(city, passed, Map.of_pairs(extras)).map(charge => (charge.name, charge.count))
}

test "a toll is charged each time in its direction, and a zone charge only once" {
  expect charges_of(["suburbs", "center", "suburbs", "center", "suburbs", "country", "suburbs"])
    == [("Tunnel", 2), ("Congestion charge", 1)]
}

test "a trip that never leaves a zone has visited it" {
  expect charges_of(["center"]) == [("Congestion charge", 1)]
}

test "passing through a zone is neither a pickup nor a drop-off" {
  expect charges_of(["suburbs", "airport", "country"]).is_empty()
  expect charges_of(["airport", "country"]) == [("Airport pickup", 1)]
  expect charges_of(["country", "airport"]) == [("Airport drop-off", 1)]
}

test "extras are counted, and one that the tariff lacks is refused" {
  expect charges_of(["country"], [("Booking", 0), ("Bag", 3)]) == [("Bag", 3)]
  expect charges_of(["country"], [("Dog", 1)]) fails UnknownExtra { name: "Dog" }
  expect charges_of(["country"], [("Bag", 1), ("Dog", 0)]) fails UnknownExtra { name: "Dog" }
}

test "every toll that matches a crossing is charged, and so is every extra" {
  var city = city_tariff()
  city.tolls.push(tariff.Toll { name: "Ring road", to: "suburbs", price: 1 })
  passed = Route.new(city.zones, "center", [crossing(1, "suburbs")], after(0), after(2))
  extras: Map<Text, Count> = Map.of_pairs([("Booking", 1), ("Bag", 2)])
  expect incurred(city, passed, extras) == [
    Charge { name: "Tunnel", count: 1, price: 2.50 },
    Charge { name: "Ring road", count: 1, price: 1 },
    Charge { name: "Congestion charge", count: 1, price: 1.50 },
    Charge { name: "Bag", count: 2, price: 0.50 },
    Charge { name: "Booking", count: 1, price: 2 },
  ]
}
