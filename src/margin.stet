// How far a charge may be from a receipt's total. No log shows every short stop, so the meter is in
// some doubt. Tolls, zone charges, extras and fixed fares aren't.
import ./fare { Receipt }
import ./units { Price }

pub type Hundredths = Decimal(2)
pub type Percent = Hundredths where 0 <= it <= 100

// This percentage of the metered fare, rounded down, or nothing if there's a fixed fare.
pub fn amount(receipt: Receipt, percent: Percent) -> Price {
  claim never panics
  claim if receipt.fixed_fare is none {
    result.units == receipt.meter.fare.units * percent.units / 10_000
  } else {
    result == 0
  }

  if receipt.fixed_fare is not none { return 0 }
  receipt.meter.fare.mul_div(percent.units, 100 * 100, :floor)
    else panic("a part of a fare is no more than all of it")
}

pub fn allows(receipt: Receipt, charged: Price, percent: Percent) -> Bool {
  claim never panics
  claim result
    == (-amount(receipt, percent).units
      <= charged.units - receipt.total.units
      <= amount(receipt, percent).units)

  // The right charge is never called wrong, and no margin lets off any of the receipt's lines.
  claim if charged == receipt.total { result }
  claim if result {
    charged.units >= receipt.lines.sum(line => line.amount.units)
  }

  // With a fixed fare, only the right charge will do.
  claim if result and receipt.fixed_fare is not none { charged == receipt.total }

  (charged - receipt.total).abs() <= amount(receipt, percent)
}
