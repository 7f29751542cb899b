// A tariff is checked on every replay, and may be a large table. The sizes here take a moment if
// the work is in proportion to the tariff, and pass a test's limit if it grows as the square.
import time { Date }
import ./fare
import ./hours { Hours }
import ./samples { city_tariff, evening_trip }
import ./tariff { Extra, FixedFare, Rate, Toll, ZoneCharge }

fn names(prefix: Str, count: Size) -> List<Text> {
  List.filled_by(count, index => "{prefix} {index}")
}

test "a tariff can have a fixed fare between every two of 260 districts" {
  districts = names("district", 260)
  var prices = city_tariff()
  prices.zones += districts
  for from in districts {
    for to in districts {
      prices.fixed_fares.push(FixedFare { name: "Flat fare", from, to, price: 9 })
    }
  }

  var trip = evening_trip()
  trip.start_zone = "district 259"
  trip.crossings[0].into = "district 258"
  expect fare.replay(prices, trip).total == 10  // with two bags
}

// Every list is long at once and uses the names in the others, so this times out if any list is
// searched for each item of another, or of itself.
test "a short trip is priced promptly, however long each of the tariff's lists is" {
  count = 100_000
  places = names("place", count)
  var prices = city_tariff()
  day = prices.rates[2]
  var rates = List<Rate>(), past_days = List<Hours>()
  for index, place in places {
    rates.push(Rate { ..day, name: place, zones: [place] })
    past_days.push(Hours { dates: [Date.from_day_number(-index)] })
    prices.tolls.push(Toll { name: "into {place}", from: "center", to: place, price: 1 })
    prices.zone_charges.push(ZoneCharge { name: "in {place}", zone: place, price: 1 })
    prices.extras.push(Extra { name: "map of {place}", price: 1 })
    prices.fixed_fares.push(FixedFare {
      name: "to {place}",
      from: "center",
      to: place,
      both_ways: true,
      price: 9,
      includes: ["map of {place}"],
    })
  }

  rates.push(Rate { ..day, name: "past days", hours: past_days })
  prices.rates = rates + prices.rates
  prices.zones = places + prices.zones

  var trip = evening_trip()
  expect fare.replay(prices, trip).total == 12.80

  // The fixed fare, a toll, a zone charge, the congestion charge and two bags.
  trip.crossings[0].into = "place 99999"
  trip.extras["map of place 99999"] = 1
  expect fare.replay(prices, trip).total == 13.50
}
