// The quantities that tariffs and trips are written in. All are exact decimals.
import json { Json }

pub type Money = Decimal(2)
pub type Price = Money where it >= 0

// In kilometers or miles, whichever the tariff uses. A millionth of a kilometer is a millimeter.
pub type Length = Decimal(6)
pub type Distance = Length where it >= 0

pub type DistanceUnit = km | mi

pub DistanceUnit is Json
