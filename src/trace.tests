import ./drawn_trips { Case }
import ./fare { Trip }
import ./samples { after, moment, priced, reading, trip_of }
import ./steadiest { OdometerTick }
import ./units { Length }

test "only the readings at which the speed changes are kept" {
  readings = [reading(0, 5), reading(10, 5.1), reading(30, 5.3), reading(40, 5.3), reading(90, 5.3)]
  expect Trace.new(readings).corners == [reading(0, 5), reading(30, 5.3), reading(90, 5.3)]
}

test "extra readings at each eighth of every stretch change nothing" (
  drawn: Case,
  tick: OdometerTick,
) {
  case = drawn.possible_part()
  trip = Trip { ..case.trip(), odometer_tick: each(Length(0), tick) }
  var readings: List<Reading> = [trip.readings[0]]
  for index, drive in case.drives {
    from = trip.readings[index]
    for eighths in 0..=8 {
      readings.push(Reading {
        at: from.at + drive.seconds * eighths * 125ms,
        odometer: from.odometer + Length.units(drive.meters * eighths * 125),
      })
    }
  }

  receipt = fare.replay(case.tariff(), trip)
  with_extra = fare.replay(case.tariff(), Trip { ..trip, readings })
  expect (with_extra.meter.legs, with_extra.total) == (receipt.meter.legs, receipt.total)
}

test "a repeated reading is harmless" {
  expect Trace.new([reading(0, 5), reading(0, 5)]).corners == [reading(0, 5)]
}

test "readings that no car could record are refused" {
  expect Trace.new([]) fails :no_readings
  expect Trace.new([reading(9, 5), reading(8, 6)]) fails :time_goes_back(1)
  expect Trace.new([reading(0, 5), reading(1, 6), reading(2, 5.9)]) fails :odometer_goes_back(2)
  expect Trace.new([reading(0, 5), reading(0, 6)]) fails :odometer_jumps(1)
}

test "a reading in a leap second clashes with one a second later" {
  leap = trip_of([
    Reading { at: moment("2016-12-31T23:59:60Z"), odometer: 0 },
    Reading { at: moment("2017-01-01T00:00:00Z"), odometer: 0.01 },
  ])

  expect priced(leap) fails Problem.odometer_jumps(1)
}

fn with_a_stop() -> Trace {
  Trace.new([reading(0, 5), reading(30, 6), reading(60, 6), reading(63, 6.03)])
}

test "the odometer between readings is rounded down" {
  expect with_a_stop().reading_at(after(0)) == reading(0, 5)
  expect with_a_stop().reading_at(after(20)) == reading(20, 5.666666)
  expect with_a_stop().reading_at(after(45)) == reading(45, 6)
  expect with_a_stop().reading_at(after(63)) == reading(63, 6.03)
}

test "a place where the car stopped is reached when it arrives, not when it leaves" {
  expect with_a_stop().first_reaches(5) == after(0)
  expect with_a_stop().first_reaches(6) == after(30)
  expect with_a_stop().first_reaches(6.01) == after(61)
}

type OnTheWay = Distance where 5 < it <= 6.03

test "a distance is reached at its moment, and not a microsecond sooner" (odometer: OnTheWay) {
  path = with_a_stop()
  at = path.first_reaches(odometer)
  expect path.reading_at(at).odometer >= odometer
  expect path.reading_at(at - 1us).odometer < odometer
}
