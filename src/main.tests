// These tests run the real main on a simulated machine.
import server/scenarios { CommandResult, run_command, write_file }
import ./samples { tariff_json, trip_json }

fn with_samples(scene: fn()) {
  scenarios.run(
    main,
    autostart: false,
    files: [("tariff", tariff_json), ("trip", trip_json)],
    scene,
  )
}

fn refusal(message: Str) -> CommandResult {
  CommandResult { exit_code: 2, stderr: "taxi-fare: {message}\n" }
}

test "it prints the receipt, and the steps on request" with scenarios {
  with_samples(() => {
    plain = run_command("tariff trip")
    expect plain.exit_code == 0 and plain.stdout.ends_with("Total GBP          12.80\n")

    with_steps = run_command("tariff trip --steps")
    expect with_steps.stdout.starts_with(plain.stdout + "\nStep")
    expect with_steps.stdout.lines().size == plain.stdout.lines().size + 14
  })
}

test "the exit code says whether the amount charged was right" with scenarios {
  with_samples(() => {
    right = run_command("tariff trip --charged 12.8")
    expect right.exit_code == 0 and right.stdout.ends_with("\nCharged 12.80, which is correct.\n")

    wrong = run_command("tariff trip --charged 14")
    expect wrong.exit_code == 1 and wrong.stdout.ends_with("which is 1.20 too much.\n")
    expect run_command("tariff trip --charged 12.805").exit_code == 2
  })
}

test "a refusal names the file that's at fault" with scenarios {
  with_samples(() => {
    expect run_command("tariff absent") == refusal("absent: no such file or folder")

    write_file("backward", trip_json.replace("48211.2", "48211.0"))
    expect run_command("tariff backward")
      == refusal("backward: readings[2] is lower than the reading before it")

    write_file("misspelled", tariff_json.replace("allowance", "alowance"))
    expect run_command("misspelled trip") == refusal(
      `misspelled: "rates[1]": line 17: alowance isn't allowed here. Did you mean allowance?`
    )

    write_file("nowhere", tariff_json.replace("Europe/London", "Nowhere"))
    expect run_command("nowhere trip") == refusal(`nowhere: there's no time zone called "Nowhere"`)
  })
}
