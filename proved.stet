// `Number.to` is generic, so it's only proved for the types that something converts to.

import ./number { Number }

pub type Yen = Decimal(0)
pub type Dollars = Decimal(2)
pub type Dinars = Decimal(3)
pub type Finest = Decimal(18)

pub fn conversions(number: Number) -> (Yen?, Dollars?, Dinars?, Finest?) {
  (number.to<Yen>(), number.to<Dollars>(), number.to<Dinars>(), number.to<Finest>())
}
