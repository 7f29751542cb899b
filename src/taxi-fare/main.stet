// taxi-fare TARIFF TRIP [--until TIME] [--steps] [--charged AMOUNT [--margin PERCENT]]
//
// Drives the library: reads two JSON files, replays the trip, and prints its receipt.
import cli
import io
import json { Json }
import system
import taxi_fare { Percent, Price, Receipt, Tariff, TariffProblem, Trip }

// Replays a taxi trip under a tariff, and prints its receipt.
data Options {
  tariff: cli.File,  // the tariff, as JSON
  trip: cli.File,    // what the car recorded, as JSON
  until: Moment?,    // price the trip as if the record stopped at this time, in RFC 3339
  steps: Bool,       // list every step of the meter
  charged: Price?,   // compare this amount with the total, and exit with 1 if they differ
  margin: Percent?,  // let that amount be off by this percentage of the metered fare
}

Options is cli.Cli {
  tariff as "TARIFF",
  trip as "TRIP",
  until as "--until TIME",
  charged as "--charged AMOUNT",
  margin as "--margin PERCENT"
}

data BadInput { message: Text }

// A field that isn't known is refused, since a misspelled one would silently change the fare.
fn read_json<T: Json + Owned>(file: cli.File) -> T {
  contents = io.read(file.path()) catch e { fail BadInput { message: "{e.unquoted()}" } }
  json.decode_strict<T>(contents) catch e { fail BadInput { message: "{file.text()}: {e}" } }
}

fn replay_files(options: Options) -> Receipt {
  tariff = read_json<Tariff>(options.tariff)
  trip = read_json<Trip>(options.trip)
  taxi_fare.replay_until(tariff, trip, options.until) catch e {
    file = if e is TariffProblem(_) { options.tariff } else { options.trip }
    fail BadInput { message: "{file.text()}: {e}" }
  }
}

fn print_receipt(receipt: Receipt, options: Options) {
  io.with_stdout(add => {
    add(taxi_fare.receipt_text(receipt))
    if options.charged is some(charged) {
      add("\n{taxi_fare.verdict(receipt, charged, options.margin)}\n")
    }

    if options.steps {
      add("\n")
      taxi_fare.write_steps(receipt, line => add(line))
    }
  })
}

fn main() -> u8 {
  options = cli.read<Options>("taxi-fare") catch e { return cli.report(e) }
  if options.margin is not none and options.charged is none {
    return cli.report(cli.invalid("taxi-fare", "--margin needs --charged"))
  }

  receipt = replay_files(options) catch e {
    return io.report(2, "taxi-fare: {system.unquoted_line(e.message)}")
  }

  print_receipt(receipt, options) catch e {
    return io.report(3, "taxi-fare: the output is incomplete: {e}")
  }

  charged = options.charged else return 0
  if taxi_fare.is_within_margin(receipt, charged, options.margin else 0) { 0 } else { 1 }
}
