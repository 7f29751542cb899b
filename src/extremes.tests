// Lists and prints the steps of trips whose numbers aren't round, and may be as large as their
// types and a trip's limits allow. That `replay` can't panic is proved, but that these can't is
// only tested here.
import ./countdown { Charging }
import ./fare { Receipt, Trip }
import ./limits_model { at_top_speed }
import ./printing
import ./route
import ./samples { after, city_tariff, drive_on, last_reading, reading, steps_text, trip_of }
import ./steadiest { OdometerTick }
import ./tariff { Rate, StepSize, Tariff }
import ./trace
import ./units { Distance, Length }

const largest = Length.units(Int.max_value())

type Micros = Int where 1 <= it <= 200_000_000_000  // a little over two days

// The car may leave or enter the country partway through a drive.
data Drive { micros: Micros, length: Distance, crosses_after: Micros }

data Case {
  town: StepSize,
  country: StepSize,
  allowance: Distance,
  charging: Charging,
  first_odometer: Distance,
  drives: List<Drive>,
}

data Enough {}

fn Case.tariff(self) -> Tariff {
  Tariff {
    ..city_tariff(),
    rates: [
      Rate { name: "country", zones: ["country"], opening_fare: 4, step: @country },
      Rate { name: "town", opening_fare: 3, allowance: @allowance, step: @town },
    ],
    charge_steps: @charging,
  }
}

// A drive is cut short where it would be too fast, or overflow the odometer, and the trip ends
// before it's too long.
fn Case.trip(self) -> Trip {
  var trip = trip_of([reading(0, @first_odometer)], from: "center")
  for drive in @drives {
    last = last_reading(trip)
    at = last.at + drive.micros * 1us
    if at > after(0) + 168h { break }

    var length: Length = min(drive.length, largest - last.odometer)
    for earlier in trip.readings {
      gained = last.odometer - earlier.odometer
      length = min(length, 1 + at_top_speed(at - earlier.at, :km) - gained)
    }

    drive_on(edit trip, drive.micros * 1us, length, drive.crosses_after * 1us)
  }

  trip
}

// Checks the first thousand steps, since there may be billions.
fn check_steps(receipt: Receipt) {
  var last = receipt.trace.start(), leg_index = 0, in_earlier_legs = 0
  receipt.each_step(step => {
    while step.number - in_earlier_legs > receipt.meter.legs[leg_index].step_count() {
      in_earlier_legs += receipt.meter.legs[leg_index].step_count()
      leg_index += 1
    }

    stretch = receipt.meter.legs[leg_index].leg.stretch
    expect stretch.from.at < step.reading.at <= stretch.to.at
    expect stretch.from.odometer <= step.reading.odometer <= stretch.to.odometer
    expect last.at <= step.reading.at and last.odometer <= step.reading.odometer
    last = step.reading
    if step.number == 1000 { fail Enough {} }
  }) catch Enough(_) {}
}

test "whatever the numbers, the steps are in order and each falls in its own leg" (
  case: Case,
  tick: OdometerTick,
) {
  trip = Trip { ..case.trip(), odometer_tick: each(Length(0), tick) }
  receipt = fare.replay(case.tariff(), trip) catch units.TooLarge(_) { return }
  check_steps(receipt)
  expect printing.receipt_text(receipt).ends_with(" {receipt.total}\n")
}

test "a step can fall on the largest odometer reading" {
  step = StepSize { price: 0.01, distance: 1, seconds: 60 }
  case = Case {
    town: step,
    country: step,
    allowance: 0,
    charging: :when_completed,
    first_odometer: largest - 1,
    drives: [Drive { micros: 1, length: 1, crosses_after: 2 }],
  }

  text = steps_text(fare.replay(case.tariff(), case.trip()))
  expect text.lines()[1..] == ["   1  12:00:00  9223372036854.776     3.01  distance  town"]
}
