// The quantities that tariffs and trips are written in. All are exact decimals.
import json { Json }

pub type Money = Decimal(2)
pub type Price = Money where it >= 0

// In kilometers or miles, whichever the tariff uses. A millionth of a kilometer is a millimeter.
pub type Length = Decimal(6)
pub type Distance = Length where it >= 0

pub type DistanceUnit = km | mi

pub DistanceUnit is Json

pub data TooLarge {}

TooLarge is Shown {
  fn text(self) -> Text { "the fare is too large to count" }
}

pub fn add(a: Price, b: Price) -> Price {
  claim fails == (a.units + b.units > Int.max_value())
  claim if succeeds { result.units == a.units + b.units }

  Money.units(a.units.checked_add(b.units) else fail TooLarge {})
}

pub fn times(price: Price, count: Int) -> Price {
  require count >= 0

  claim fails == (price.units * count > Int.max_value())
  claim if succeeds { result.units == count * price.units }

  Money.units(price.units.checked_mul(count) else fail TooLarge {})
}
