import ./samples { after, crossing }

fn from_a(crossings: [Crossing]) -> Route {
  Route.new(["a", "b", "c"], "a", crossings, after(0), after(100))
}

test "a crossing takes effect at its own moment" {
  route = from_a([crossing(10, "b"), crossing(50, "a")])
  expect route.zone_at(after(9)) == "a"
  expect route.zone_at(after(10)) == "b"
  expect route.next_crossing(after(9)) == after(10)
  expect route.next_crossing(after(10)) == after(50)
  expect route.next_crossing(after(50)) is none
}

test "crossings at one moment happen in the order given" {
  expect from_a([crossing(10, "b"), crossing(10, "c")]).zone_at(after(10)) == "c"
}

test "crossings that can't be true are refused" {
  expect Route.new(["a"], "z", [], after(0), after(1)) fails :unknown_zone("z")
  expect from_a([crossing(10, "z")]) fails :unknown_zone("z")
  expect from_a([crossing(-1, "b")]) fails :outside_trip(0)
  expect from_a([crossing(100, "b"), crossing(101, "c")]) fails :outside_trip(1)
  expect from_a([crossing(10, "b"), crossing(9, "c")]) fails :out_of_order(1)
  expect from_a([crossing(10, "b"), crossing(20, "b")]) fails :already_there(1)
}

test "entries are counted from one zone, or from any" {
  route = from_a([crossing(1, "b"), crossing(2, "c"), crossing(3, "b")])
  expect route.count_entries("a", "b") == 1
  expect route.count_entries(none, "b") == 2
  expect route.count_entries(none, "a") == 0
}
