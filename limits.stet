// How a caller says which amounts a field takes, and which limit an amount breaks.

import ./grammar { Amount, Unit }
import ./magnitude { Magnitude }
import ./number { Number }

// One unit that a field takes.
pub data Limits {
  unit: Unit,
  most_places: Int? = none,  // They're counted as typed, so 12.500 has three.
  least: Number? = none,     // If it's zero or more, even -0 is below it.
  greatest: Number? = none,
}

// The limit that an amount breaks. If it breaks several, it's the first of these.
pub type Breach =
  | unit_not_taken(Unit)
  | too_many_places(Int)  // It holds the most that there can be.
  | below_least(Number)
  | above_greatest(Number)

pub Breach is Shown {
  fn text(self) -> Text {
    match self {
      :unit_not_taken(:plain) => "the amount needs a symbol"
      :unit_not_taken(:percent) => "the amount can't be a percentage"
      :unit_not_taken(:currency(code)) => "the amount can't be in {code}"
      :too_many_places(0) => "the amount can't have decimal places"
      :too_many_places(most) =>
        "the amount can have at most {most.with_noun("decimal place", "decimal places")}"
      :below_least(least) => "the amount has to be at least {least}"
      :above_greatest(greatest) => "the amount can be at most {greatest}"
    }
  }
}

pub fn breach(listed: [Limits], amount: Amount) -> Breach? {
  limits =
    listed.first_where(each => each.unit == amount.unit) else return :unit_not_taken(amount.unit)

  number = amount.number
  places = number.fraction.size
  if limits.most_places is some(most) and places > most { return :too_many_places(most) }

  units = Magnitude.of_digits(number.whole.bytes + number.fraction.bytes)
  if limits.least is some(least) {
    bound = Magnitude.of_number(least)
    is_below = if is_below_zero(least) {
      number.is_negative and bound.is_below(units, places)
    } else {
      number.is_negative or bound.is_above(units, places)
    }

    if is_below { return :below_least(least) }
  }

  if limits.greatest is some(greatest) {
    bound = Magnitude.of_number(greatest)
    is_above = if is_below_zero(greatest) {
      not number.is_negative or bound.is_above(units, places)
    } else {
      not number.is_negative and bound.is_below(units, places)
    }

    if is_above { return :above_greatest(greatest) }
  }

  none
}

fn is_below_zero(number: Number) -> Bool {
  number.is_negative and not Magnitude.of_number(number).is_zero()
}
