// Compares the bill with one that's worked out from a list of the places visited, on generated
// tariffs. The model is written from README.md and NOTES.md, and calls none of the library's code.
import ./fare { Trip }
import ./samples { city_tariff, crossing, reading, tariff_problem, trip_of }
import ./tariff { Extra, FixedFare, Occasion, Tariff, Toll, ZoneCharge }
import ./units { Money }

type Place = center | suburbs | airport
type Cents = Int where 0 <= it <= 5000
type Number = Int where 0 <= it <= 3
type Few<T> = List<T> where it.size <= 3
type Places = List<Place> where it.size <= 6

// An extra's count is none if the trip doesn't mention it.
type Kind = toll(from: Place?, to: Place) | zone(Place, Occasion) | extra(count: Number?)

data Item { kind: Kind, cents: Cents }
type Items = List<Item> where it.size <= 6

// `includes` has the positions of the items that it pays for.
data Deal { from: Place, to: Place, both_ways: Bool, cents: Cents, includes: Few<Number> }

data Case { items: Items, deals: Few<Deal>, pickup: Place, then: Places }

data Row { name: Text, count: Int, is_included: Bool, cents: Int }

const meter_cents = 300  // The trip is too short to use up its allowance.

fn Case.places(self) -> List<Place> {
  var places = [@pickup] + @then
  places.dedup()
  places
}

fn Deal.covers(self, from: Place, to: Place) -> Bool {
  (@from, @to) == (from, to) or (@both_ways and (@to, @from) == (from, to))
}

fn Case.has_overlapping_deals(self) -> Bool {
  Place.all.any(from => Place.all.any(to => @deals.count(deal => deal.covers(from, to)) > 1))
}

fn times_charged(kind: Kind, places: [Place]) -> Int {
  match kind {
    :toll(from, to) => {
      moves = List.filled_by(places.size - 1, index => (places[index], places[index + 1]))
      moves.count(((left, entered)) => entered == to and left == (from else left))
    }
    :zone(place, :visit) => min(places.count(each => each == place), 1)
    :zone(place, :pickup) => if places.first() == place { 1 } else { 0 }
    :zone(place, :dropoff) => if places.last() == place { 1 } else { 0 }
    :extra(count) => count else 0
  }
}

// The bill's rows and its total. Tolls come first, then zone charges, and then extras.
fn model(case: Case) -> (List<Row>, Int) {
  places = case.places()
  deal = case.deals.first_where(each => each.covers(case.pickup, places[places.size - 1]))
  var groups: List<List<Row>> = [[], [], []]
  for position, item in case.items {
    count = times_charged(item.kind, places)
    if count == 0 { continue }
    is_included = deal is some(found) and found.includes.any(each => each == position)
    cents = if is_included { 0 } else { count * item.cents }
    group = match item.kind {
      :toll(_, _) => 0
      :zone(_, _) => 1
      :extra(_) => 2
    }

    groups[group].push(Row { name: "item {position}", count, is_included, cents })
  }

  rows = groups[0] + groups[1] + groups[2]
  (rows, rows.sum(row => row.cents) + (deal?.cents else meter_cents))
}

fn Case.tariff(self) -> Tariff {
  var prices = Tariff { ..city_tariff(), tolls: [], zone_charges: [], extras: [], fixed_fares: [] }
  for position, item in @items {
    name = "item {position}"
    price = Money.units(item.cents)
    match item.kind {
      :toll(from, to) => {
        prices.tolls.push(Toll {
          name,
          from: from.map(place => "{place.name}"),
          to: to.name,
          price,
        })
      }
      :zone(place, on) => prices.zone_charges.push(ZoneCharge { name, zone: place.name, on, price })
      :extra(_) => prices.extras.push(Extra { name, price })
    }
  }

  prices.fixed_fares = @deals.map(deal => FixedFare {
    name: "deal",
    from: deal.from.name,
    to: deal.to.name,
    both_ways: deal.both_ways,
    price: Money.units(deal.cents),
    includes: deal.includes.filter(each => each < @items.size).map(each => "item {each}"),
  })

  prices
}

fn Case.trip(self) -> Trip {
  var trip = trip_of([reading(0, 5), reading(10, 5.1)], from: @pickup.name)

  // The crossings are in pairs that share a moment, and the first pair is at the pickup.
  for index, place in @places()[1..] { trip.crossings.push(crossing(index / 2 * 5, place.name)) }
  for position, item in reverse @items {
    if item.kind is :extra(some(count)) { trip.extras["item {position}"] = count }
  }

  trip
}

fn can_be_owed(kind: Kind) -> Bool {
  Place.all.any(from => Place.all.any(to => from != to and times_charged(kind, [from, to]) > 0))
}

test "the bill has the charges and the fixed fare of the places visited" (drawn: Case) {
  if drawn.has_overlapping_deals() {
    expect fare.replay(drawn.tariff(), drawn.trip()) fails tariff.Problem.two_fixed_fares(_, _)
    return
  }

  // The tariff has to be refused for each toll that no trip could owe, until that's mended.
  var case = drawn
  for position, item in drawn.items {
    if item.kind is :toll(_, to) and not can_be_owed(item.kind) {
      expect tariff_problem(case.tariff(), case.trip()) == :toll_within_zone("item {position}")
      case.items[position].kind = :toll(none, to)
    }
  }

  receipt = fare.replay(case.tariff(), case.trip())
  rows = receipt.lines.map(line => Row {
    name: line.charge.name,
    count: line.charge.count,
    is_included: line.is_included,
    cents: line.amount.units,
  })

  expect (rows, receipt.total.units) == model(case)
}
