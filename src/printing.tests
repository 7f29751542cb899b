import ./route { Crossing }
import ./samples { city_tariff, evening_trip, moment }

// By hand: 1.1 km is the allowance and 2.4 steps. Crawling for 150 s makes that 4.9, and 0.3 km
// before 22:00 makes it 6.1. The last 1.2 km are 6 night steps, the first of which needs 0.18 km.
test "the sample trip's receipt" {
  expect receipt_text(fare.replay(city_tariff(), evening_trip())) == """
    Pickup    center   2027-01-07 21:55:00 GMT  48210.000 km
    Drop-off  suburbs  2027-01-07 22:02:00 GMT  48212.700 km

    Rate   By            From      Until        km  Steps  Each  Meter
    day    opening fare                                           3.00
    day    distance      21:55:00  21:57:00  1.100      2  0.40   3.80
    day    time          21:57:00  21:59:30  0.100      2  0.40   4.60
    day    distance      21:59:30  22:00:00  0.300      2  0.40   5.40
    night  distance      22:00:00  22:02:00  1.200      6  0.40   7.80

    Meter               7.80
    Tunnel              2.50
    Congestion charge   1.50
    Bag, 2 at 0.50      1.00
    Total GBP          12.80

    """
}

test "the sample trip's steps" {
  var text = ""
  write_steps(fare.replay(city_tariff(), evening_trip()), line => text.add(line))
  expect text.lines()[..8] == [
    "Step  At          Odometer    Meter  By        Rate",
    "   1  21:56:21   48210.750     3.40  distance  day",
    "   2  21:56:49   48211.000     3.80  distance  day",
    "   3  21:57:36   48211.124     4.20  time      day",
    "   4  21:58:36   48211.164     4.60  time      day",
    "   5  21:59:32   48211.225     5.00  distance  day",
    "   6  21:59:57   48211.475     5.40  distance  day",
    "   7  22:00:18   48211.680     5.80  distance  night",
  ]
  expect text.ends_with("  12  22:01:58   48212.680     7.80  distance  night\n")
}

test "a fixed fare's bill says what it replaces and includes" {
  var trip = evening_trip()
  trip.crossings.push(Crossing { at: moment("2027-01-07T22:02:00Z"), into: "airport" })
  expect receipt_text(fare.replay(city_tariff(), trip)).ends_with("""
    Airport fare, in place of the meter     32.00
    Tunnel                                   2.50
    Congestion charge                        1.50
    Airport drop-off                     included
    Bag, 2 at 0.50                           1.00
    Total GBP                               37.00

    """)
}

test "the verdict gives the difference" {
  receipt = fare.replay(city_tariff(), evening_trip())
  expect verdict(receipt, 14) == "Charged 14.00, which is 1.20 too much."
  expect verdict(receipt, 12.79) == "Charged 12.79, which is 0.01 too little."
  expect verdict(receipt, 12.80) == "Charged 12.80, which is correct."
}
