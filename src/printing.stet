// A receipt as text for people. Times are by the tariff's local clock: exact in the heading, and to
// the second in legs and steps. Distances are to a thousandth of the unit.
import printf
import unicode
import zone
import ./fare { Line, Receipt }
import ./margin { Percent }
import ./record { Reading }
import ./units { Length, Price }

// Where the trip went, what the meter did on each leg, and the bill.
pub fn receipt_text(receipt: Receipt) -> Text {
  local_time = local_time_of(receipt)
  heading = ends_table(receipt, local_time)
    + tick_line(receipt)
    + runs_on_line(receipt, local_time)
    + estimate_line(receipt, local_time)
  [heading, legs_table(receipt, local_time), bill_table(receipt)].join("\n")
}

// Passes `add` a heading, and then a line for each step. There may be too many to hold at once.
pub fn write_steps<E>(receipt: Receipt, add: fn(Str) fails E) {
  local_time = local_time_of(receipt)
  add(step_row("Step", "At", "Odometer", "Meter", "By", "Rate"))
  receipt.each_step(step => {
    at = local_time.format("%T", step.reading.at)
    odometer = distance_text(step.reading.odometer)
    add(step_row("{step.number}", at, odometer, "{step.fare}", step.basis.name, step.rate_name))
  })
}

// How the amount that the passenger was charged compares with the receipt's total, and with the
// margin if one is given.
pub fn verdict(receipt: Receipt, charged: Price, percent: Percent? = none) -> Text {
  if charged == receipt.total { return "Charged {charged}, which is correct." }

  opening = "Charged {charged}, which is {(charged - receipt.total).abs()}"
  (fault, direction) = if charged > receipt.total {
    ("too much", "over")
  } else {
    ("too little", "under")
  }

  given = percent else return "{opening} {fault}."
  allowed = margin.amount(receipt, given)
  if margin.allows(receipt, charged, given) {
    "{opening} {direction}, and within the margin of {allowed}."
  } else {
    "{opening} {fault}, and outside the margin of {allowed}."
  }
}

fn local_time_of(receipt: Receipt) -> zone.Zone {
  receipt.tariff.local_time() catch _ { panic("replay refuses an unknown time zone") }
}

fn ends_table(receipt: Receipt, local_time: zone.Zone) -> Text {
  unit = receipt.tariff.distance_unit.name
  pickup = end_row("Pickup", receipt.route.start_zone, receipt.trace.start(), local_time, unit)
  dropoff = end_row("Drop-off", receipt.route.end_zone(), receipt.trace.end(), local_time, unit)
  unicode.format_table([pickup, dropoff], [:left, :left, :left, :right])
}

fn end_row(
  label: Str,
  place: Str,
  reading: Reading,
  local_time: zone.Zone,
  unit: Str,
) -> List<Text> {
  [label, place, date_and_time(reading.at, local_time), "{distance_text(reading.odometer)} {unit}"]
}

fn date_and_time(at: Moment, local_time: zone.Zone) -> Text {
  local_time.format("%F %T.%f %Z", at).without_trailing_zeros()
}

fn tick_line(receipt: Receipt) -> Text {
  if receipt.odometer_tick == 0 { return "" }
  tick = receipt.odometer_tick.text().without_trailing_zeros()
  unit = receipt.tariff.distance_unit.name
  "Priced as the steadiest drive for an odometer tick of {tick} {unit}.\n"
}

fn runs_on_line(receipt: Receipt, local_time: zone.Zone) -> Text {
  if receipt.record_end == receipt.trace.end().at { return "" }
  "The record runs on until {date_and_time(receipt.record_end, local_time)}.\n"
}

fn estimate_line(receipt: Receipt, local_time: zone.Zone) -> Text {
  last = receipt.estimated_from else return ""
  odometer = "{distance_text(last.odometer)} {receipt.tariff.distance_unit.name}"
  "The drop-off's odometer is an estimate. "
    + "The last reading before it is {odometer}, at {date_and_time(last.at, local_time)}.\n"
}

fn legs_table(receipt: Receipt, local_time: zone.Zone) -> Text {
  meter = receipt.meter
  var rows: List<List<Text>> = [
    ["Rate", "By", "From", "Until", receipt.tariff.distance_unit.name, "Steps", "Each", "Meter"],
    [meter.opening_rate, "opening fare", "", "", "", "", "", "{meter.opening_fare}"],
  ]

  for metered in meter.legs {
    leg = metered.leg
    rows.push([
      leg.rate_name,
      leg.basis.name,
      local_time.format("%T", leg.stretch.from.at),
      local_time.format("%T", leg.stretch.to.at),
      distance_text(leg.stretch.length()),
      "{metered.step_count()}",
      "{leg.step.price}",
      "{metered.fare_after}",
    ])
  }

  unicode.format_table(rows, [:left, :left, :left, :left, :right, :right, :right, :right])
}

fn bill_table(receipt: Receipt) -> Text {
  var rows = List<List<Text>>()
  if receipt.fixed_fare is some(fixed) {
    rows.push(["{fixed.name}, in place of the meter", "{fixed.price}"])
  } else {
    rows.push(["Meter", "{receipt.meter.fare}"])
  }

  for line in receipt.lines { rows.push(bill_row(line)) }
  rows.push(["Total {receipt.tariff.currency}", "{receipt.total}"])
  unicode.format_table(rows, [:left, :right])
}

fn bill_row(line: Line) -> List<Text> {
  charge = line.charge
  label = if charge.count == 1 {
    charge.name
  } else {
    "{charge.name}, {charge.count} at {charge.price}"
  }

  [label, if line.is_included { "included" } else { "{line.amount}" }]
}

fn step_row(number: Str, at: Str, odometer: Str, meter: Str, basis: Str, rate: Str) -> Text {
  "{number.pad_start(4)}  {at.pad_end(8)}  {odometer.pad_start(10)}  {meter.pad_start(7)}  "
    + "{basis.pad_end(8)}  {printf.replace_control_chars(rate)}\n"
}

type Thousandths = Decimal(3)

fn distance_text(distance: Length) -> Text {
  rounded = Thousandths.from_decimal(distance, :half_even) else panic("fewer places always fit")
  "{rounded}"
}
