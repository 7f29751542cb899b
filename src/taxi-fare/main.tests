// These tests run the real main on a simulated machine.
import json
import server/scenarios { CommandResult, read_file, run_command, write_file }
import ../samples { city_tariff, tariff_json, trip_json }

fn with_samples(scene: fn()) {
  scenarios.run(
    main,
    autostart: false,
    files: [("tariff", tariff_json), ("trip", trip_json)],
    scene,
  )
}

fn refusal(message: Str) -> CommandResult {
  CommandResult { exit_code: 2, stderr: "taxi-fare: {message}\n" }
}

test "it prints the receipt, and the steps on request" with scenarios {
  with_samples(() => {
    plain = run_command("tariff trip")
    expect plain.exit_code == 0 and plain.stdout.ends_with("Total GBP          12.80\n")

    with_steps = run_command("tariff trip --steps")
    expect with_steps.stdout.starts_with(plain.stdout + "\nStep")
    expect with_steps.stdout.lines().size == plain.stdout.lines().size + 14
  })
}

test "the exit code says whether the amount charged was right" with scenarios {
  with_samples(() => {
    right = run_command("tariff trip --charged 12.8")
    expect right.exit_code == 0 and right.stdout.ends_with("\nCharged 12.80, which is correct.\n")

    wrong = run_command("tariff trip --charged 14")
    expect wrong.exit_code == 1 and wrong.stdout.ends_with("which is 1.20 too much.\n")

    short = run_command("tariff trip --charged 12.79")
    expect short.exit_code == 1 and short.stdout.ends_with("which is 0.01 too little.\n")
    expect run_command("tariff trip --charged 0").exit_code == 1
    expect run_command("tariff trip --charged 12.81").exit_code == 1
    expect run_command("tariff trip --charged 12.805").exit_code == 2
  })
}

test "a margin changes the verdict and the exit code, and not the receipt" with scenarios {
  with_samples(() => {
    receipt = run_command("tariff trip").stdout
    cases: List<(Str, Int, Str)> = [
      ("13.19 --margin 5", 0, "13.19, which is 0.39 over, and within the margin of 0.39"),
      ("12.41 --margin 5", 0, "12.41, which is 0.39 under, and within the margin of 0.39"),
      ("13.20 --margin 5", 1, "13.20, which is 0.40 too much, and outside the margin of 0.39"),
      ("12.40 --margin 5", 1, "12.40, which is 0.40 too little, and outside the margin of 0.39"),
      ("12.80 --margin 5", 0, "12.80, which is correct"),
      ("13.00 --margin 2.5", 1, "13.00, which is 0.20 too much, and outside the margin of 0.19"),
    ]

    for (options, exit_code, verdict) in cases {
      expect run_command("tariff trip --charged {options}")
        == CommandResult { exit_code, stdout: "{receipt}\nCharged {verdict}.\n" }
    }
  })
}

test "no margin excuses a wrong fixed fare" with scenarios {
  with_samples(() => {
    write_file("trip", trip_json.replace("suburbs", "airport").replace(`"Bag": 2`, ""))
    wrong = run_command("tariff trip --charged 33.51 --margin 100")
    expect wrong.exit_code == 1
    expect wrong.stdout.ends_with(
      "\nCharged 33.51, which is 0.01 too much, and outside the margin of 0.00.\n"
    )
  })
}

test "a margin needs a charge, and is from 0 to 100 with up to two places" with scenarios {
  with_samples(() => {
    wrong = ["-1", "100.01", "2.555", "five", ""].map(bad => "--charged 12.80 --margin {bad}")
    for options in wrong + ["--margin 5", "--margin 0"] {
      refused = run_command("tariff trip {options}".trim())
      expect refused.exit_code == 2 and refused.stdout == "" and refused.stderr.contains("--margin")
    }
  })
}

test "the steps, the verdict and the margin go by the trip up to --until" with scenarios {
  with_samples(() => {
    shorter = "tariff trip --until 2027-01-07T21:59:30Z"
    plain = run_command(shorter)
    expect plain.exit_code == 0 and plain.stdout.ends_with("Total GBP          7.10\n")
    expect plain.stdout.lines()[2] == "The record runs on until 2027-01-07 22:02:00 GMT."
    expect run_command("tariff trip --until 2027-01-07T22:59:30+01:00") == plain

    with_steps = run_command("{shorter} --steps")
    expect with_steps.stdout.starts_with(plain.stdout + "\nStep")
    expect with_steps.stdout.lines().size == plain.stdout.lines().size + 2 + 4

    verdict = "Charged 12.80, which is 5.70 too much, and outside the margin of 0.23."
    expect run_command("{shorter} --charged 12.80 --margin 5")
      == CommandResult { exit_code: 1, stdout: "{plain.stdout}\n{verdict}\n" }
    expect run_command("{shorter} --charged 7.10").exit_code == 0
  })
}

test "--until the last reading changes nothing" with scenarios {
  with_samples(() => {
    whole = "tariff trip --steps --charged 14"
    expect run_command("{whole} --until 2027-01-07T22:02:00Z") == run_command(whole)
  })
}

test "--until has to be a time within the record" with scenarios {
  with_samples(() => {
    for time in ["2027-01-07T21:54:59", "2027-01-07T22:02:01"] {
      expect run_command("tariff trip --until {time}Z")
        == refusal("trip: {time}.000Z isn't between the first reading and the last")
    }

    for time in ["21:59", "2027-01-07", "2027-01-07T21:59:30", "1799359170", ""] {
      refused = run_command("tariff trip --until {time}".trim())
      expect refused.exit_code == 2 and refused.stdout == "" and refused.stderr.contains("--until")
    }
  })
}

test "a refusal names the file that's at fault" with scenarios {
  with_samples(() => {
    expect run_command("tariff absent") == refusal("absent: no such file or folder")

    write_file("backward", trip_json.replace("48211.2", "48211.0"))
    expect run_command("tariff backward")
      == refusal("backward: readings[2] is lower than the reading before it")

    write_file("misspelled", tariff_json.replace("allowance", "alowance"))
    expect run_command("misspelled trip") == refusal(
      `misspelled: "rates[1]": line 17: alowance isn't allowed here. Did you mean allowance?`
    )

    write_file("nowhere", tariff_json.replace("Europe/London", "Nowhere"))
    expect run_command("nowhere trip") == refusal(`nowhere: there's no time zone called "Nowhere"`)
  })
}

// What the command does with the sample files, once a piece of the text of one has been changed.
fn run_edited(file: Str, text: Str, replacement: Str) -> CommandResult {
  write_file("tariff", tariff_json)
  write_file("trip", trip_json)
  write_file(file, (read_file(file) else panic("no such sample")).replace(text, replacement))
  run_command("tariff trip --charged 12.80")
}

test "a trip that can't be true gets a reason, and no price" with scenarios {
  with_samples(() => {
    expect run_edited("trip", "21:57:00", "21:54:59")
      == refusal("trip: readings[1] is earlier than the reading before it")
    expect run_edited("trip", "21:57:00", "21:55:00")
      == refusal("trip: readings[1] differs from another at the same moment")
    expect run_edited("trip", "22:01:00", "22:02:01")
      == refusal("trip: crossings[0] isn't between the first reading and the last")
    expect run_edited(
      "trip",
      `"suburbs"`,
      `"suburbs"}, {"at": "2027-01-07T22:00:00Z", "into": "center"`,
    ) == refusal("trip: crossings[1] is earlier than the crossing before it")
    expect run_edited("trip", "suburbs", "center")
      == refusal("trip: crossings[0] enters the zone that the car is already in")

    write_file("trip", `{"distance_unit": "km", "start_zone": "center", "readings": []}`)
    expect run_command("tariff trip") == refusal("trip: there are no readings")
  })
}

fn run_with_tick(tick: Str) -> CommandResult {
  run_edited("trip", `"start_zone"`, `"odometer_tick": ` + tick + `, "start_zone"`)
}

test "an odometer tick is a distance from 0 to 1" with scenarios {
  with_samples(() => {
    plain = run_command("tariff trip --charged 12.80")
    expect run_with_tick("0") == plain
    expect run_with_tick("1").stdout.contains("tick of 1 km.")

    for tick in ["-0.1", "1.000001", "0.0000001", "1e30", "null"] {
      refused = run_with_tick(tick)
      expect refused.exit_code == 2 and refused.stdout == ""
      expect refused.stderr.contains("odometer_tick")
    }
  })
}

test "a trip that the tariff can't price gets a reason, and no price" with scenarios {
  with_samples(() => {
    expect run_edited("trip", `"km"`, `"mi"`)
      == refusal("trip: the trip is in mi, but the tariff is in km")
    expect run_edited("trip", "suburbs", "moon")
      == refusal(`trip: the tariff has no zone called "moon"`)
    expect run_edited("trip", "Bag", "Dog") == refusal(`trip: the tariff has no extra called "Dog"`)
    expect run_edited("tariff", `"name": "day",`, `"name": "day", "zones": ["airport"],`)
      == refusal(`trip: no rate applies in "center" at 2027-01-07T21:55:00.000Z`)

    // The bags alone can be counted, but not with the rest of the bill.
    expect run_edited("trip", `"Bag": 2`, `"Bag": 184467440737095516`)
      == refusal("trip: the fare is too large to count")
  })
}

test "a tariff whose names don't agree gets a reason, and no price" with scenarios {
  with_samples(() => {
    expect run_edited("tariff", `["country"]`, `["country", "county"]`)
      == refusal(`tariff: "county" is used as a zone, but isn't in the list of zones`)
    expect run_edited("tariff", `"Airport drop-off"]`, `"Parking"]`)
      == refusal(`tariff: a fixed fare includes "Parking", but there's no such charge`)
    expect run_edited("tariff", `"airport"],`, `"airport", "center"],`)
      == refusal(`tariff: the name "center" is given twice`)

    other = `{"name": "Return", "from": "airport", "to": "center", "price": 30}`
    expect run_edited("tariff", `"fixed_fares": [`, `"fixed_fares": [` + other + ",")
      == refusal(`tariff: there are two fixed fares from "airport" to "center"`)
  })
}

test "a tariff with an emptied list gets a reason, and no price" with scenarios {
  with_samples(() => {
    expect run_edited("tariff", `["2027-12-25"]`, "[]")
      == refusal(`tariff: the rate "night" has an empty list of dates`)
  })
}

// What the command does if the day rate is listed before the night rate, and has these zones.
fn run_with_day_first(zones: List<Text>?) -> CommandResult {
  var prices = city_tariff()
  prices.rates[2].zones = zones
  prices.rates.swap(1, 2)
  write_file("tariff", json.encode(prices))
  run_command("tariff trip")
}

const night_is_hidden =
  `tariff: the rate "night" can never apply: each of its zones has an earlier rate with no hours`

test "a tariff with a hidden rate gets a reason, and no price" with scenarios {
  with_samples(() => {
    hidden = refusal(night_is_hidden)
    expect run_with_day_first(none) == hidden
    expect run_with_day_first(["center", "suburbs", "airport"]) == hidden

    priced = run_with_day_first(["center", "suburbs"])
    expect priced.exit_code == 0 and priced.stdout.ends_with(" 12.00\n")
  })
}

test "a tariff with a toll from a zone to itself gets a reason, and no price" with scenarios {
  with_samples(() => {
    expect run_edited("tariff", `"Tunnel", "from": "center"`, `"Tunnel", "from": "suburbs"`)
      == refusal(`tariff: the toll "Tunnel" is from a zone to itself`)
  })
}

test "a tariff with several faults gets the reason of the first check that fails" with scenarios {
  with_samples(() => {
    var faulty = city_tariff()
    faulty.rates.reverse()
    faulty.tolls[0].from = "suburbs"
    write_file("tariff", json.encode(faulty))
    expect run_command("tariff trip") == refusal(night_is_hidden)

    faulty.fixed_fares[0].includes.push("Parking")
    write_file("tariff", json.encode(faulty))
    expect run_command("tariff trip")
      == refusal(`tariff: a fixed fare includes "Parking", but there's no such charge`)
  })
}
