// Compares the library with a meter that runs a second at a time, on generated tariffs and trips.
// The model is written from SPEC.md, README.md and NOTES.md, and calls none of the library's code.
import big { Integer }
import ./drawn_trips { Case, Prices }
import ./fare

// The second in which a step was charged, counting from 1, and what the meter then showed.
data Rise { second: Int, is_by_time: Bool, cents: Int }

fn prices_at(case: Case, second: Int, is_in_town: Bool) -> (Text, Prices) {
  if not is_in_town {
    ("country", case.country)
  } else if (second - case.until_night).floor_mod(24 * 3600) < 2 * 3600 {
    ("night", case.night)
  } else {
    ("day", case.day)
  }
}

fn share(whole: Integer, numerator: Int, denominator: Int) -> Integer {
  division = whole.mul_int(numerator).div_rem_floor(Integer.from_int(denominator)) else never
  expect division.remainder.is_zero()
  division.quotient
}

fn model(case: Case) -> (List<Rise>, Int) {
  // Progress is counted in parts so small that none of the shares below is rounded.
  var whole = Integer.from_int(1000)
  for prices in [case.day, case.night, case.country] {
    whole = whole.mul_int(prices.meters * prices.seconds)
  }

  for seconds in Set.of(case.drives.map(drive => drive.seconds)) { whole = whole.mul_int(seconds) }

  opening = if case.until_night == 0 { case.night } else { case.day }
  var progress = share(whole, -opening.allowance, opening.meters)
  var rises = List<Rise>(), cents: Int = opening.opening, second = 0, is_in_town = true
  for drive in case.drives {
    for tick in 1..=drive.seconds {
      (rate, prices) = prices_at(case, second, is_in_town)
      is_by_time = drive.meters * prices.seconds < prices.meters * drive.seconds
      progress = progress.add(
        if is_by_time {
          share(whole, 1, prices.seconds)
        } else {
          share(whole, drive.meters, prices.meters * drive.seconds)
        }
      )

      second += 1
      if drive.crosses_after == tick { is_in_town = not is_in_town }

      // A step by distance is listed at the next whole millimeter, unless the rate changes first.
      var listed = progress
      if not is_by_time and prices_at(case, second, is_in_town).0 == rate {
        beyond = drive.meters * 1000 * tick % drive.seconds
        listed = listed.sub(share(whole, beyond, prices.meters * 1000 * drive.seconds))
      }

      while (if case.charging is :when_begun {
        listed.sign() > 0
      } else {
        listed.compare(whole) >= 0
      }) {
        progress = progress.sub(whole)
        listed = listed.sub(whole)
        cents += prices.cents
        rises.push(Rise { second, is_by_time, cents })
      }
    }
  }

  (rises, cents)
}

test "every step agrees with a meter that runs a second at a time" (drawn: Case) {
  case = drawn.possible_part()
  receipt = fare.replay(case.tariff(), case.trip())
  var rises = List<Rise>()
  receipt.each_step(step => rises.push(Rise {
    second: (step.reading.at - case.start()).micros().ceil_div(1_000_000),
    is_by_time: step.basis is :time,
    cents: step.fare.units,
  }))

  expect (rises, receipt.total.units) == model(case)
}
