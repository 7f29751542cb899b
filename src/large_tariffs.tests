// A tariff is checked on every replay, and may be a large table. The sizes here take a moment if
// the work is in proportion to the tariff, and pass a test's limit if it grows as the square.
import ./fare
import ./samples { city_tariff, evening_trip }
import ./tariff { FixedFare }

fn names(prefix: Str, count: Size) -> List<Text> {
  List.filled_by(count, index => "{prefix} {index}")
}

test "a tariff can have a fixed fare between every two of 260 districts" {
  districts = names("district", 260)
  var prices = city_tariff()
  prices.zones += districts
  for from in districts {
    for to in districts {
      prices.fixed_fares.push(FixedFare { name: "Flat fare", from, to, price: 9 })
    }
  }

  var trip = evening_trip()
  trip.start_zone = "district 259"
  trip.crossings[0].into = "district 258"
  expect fare.replay(prices, trip).total == 10  // with two bags
}
