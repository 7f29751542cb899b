import ./samples { moment }

fn hours(text: Str) -> Hours { json.decode_strict<Hours>(text) }

fn clock(text: Str) -> LocalClock { moment("{text}Z") - Moment.epoch() }

test "hours include their start and not their end" {
  day = hours(`{"from": "06:00", "until": "22:00"}`)
  expect not day.covers(clock("2027-01-07T05:59:59.999999"))
  expect day.covers(clock("2027-01-07T06:00:00"))
  expect day.covers(clock("2027-01-07T21:59:59.999999"))
  expect not day.covers(clock("2027-01-07T22:00:00"))
}

test "Friday night runs into Saturday, and doesn't include Friday morning" {
  night = hours(`{"from": "22:00", "until": "06:00", "days": ["fri"]}`)
  expect not night.covers(clock("2027-01-08T03:00:00"))
  expect night.covers(clock("2027-01-08T23:00:00"))
  expect night.covers(clock("2027-01-09T03:00:00"))
  expect not night.covers(clock("2027-01-09T23:00:00"))
  expect night.covers(clock("1969-12-27T03:00:00"))
}

test "a date with no times is that whole day" {
  holiday = hours(`{"dates": ["2026-12-25"]}`)
  expect not holiday.covers(clock("2026-12-24T23:59:59"))
  expect holiday.covers(clock("2026-12-25T00:00:00"))
  expect holiday.covers(clock("2026-12-25T23:59:59"))
  expect not holiday.covers(clock("2026-12-26T00:00:00"))
}

test "the answer lasts until the next start or end" {
  night = hours(`{"from": "22:00", "until": "06:00"}`)
  expect night.unchanged_for(clock("2027-01-07T21:30:00")) == 30m
  expect night.unchanged_for(clock("2027-01-07T22:00:00")) == 8h
  expect Hours {}.unchanged_for(clock("2027-01-07T00:00:00")) == 24h
}

test "New Year's Eve runs into the new year, and doesn't include its own morning" {
  eve = hours(`{"from": "20:00", "until": "06:00", "dates": ["2026-12-24", "2026-12-31"]}`)
  expect not eve.covers(clock("2026-12-31T03:00:00"))
  expect eve.covers(clock("2026-12-31T23:00:00"))
  expect eve.covers(clock("2027-01-01T03:00:00"))
  expect not eve.covers(clock("2027-01-01T23:00:00"))
}

test "hours apply on each of their days" {
  days = hours(`{"days": ["mon", "wed", "sun"]}`)
  monday = clock("2027-01-04T12:00:00")
  expect List.filled_by(7, day => days.covers(monday + day * 24h))
    == [true, false, true, false, false, false, true]
}
