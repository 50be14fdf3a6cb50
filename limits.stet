// How a caller says which amounts a field takes, and which limit an amount breaks.

import ./grammar { Amount, Unit }
import ./magnitude { Magnitude }
import ./number { Number }
import ./range { Range }

// One unit that a field takes.
pub data Limits {
  unit: Unit,
  most_places: Int? = none,  // They're counted as typed, so 12.500 has three.
  least: Number? = none,     // If it's zero or more, even -0 is below it.
  greatest: Number? = none,
}

pub type LimitsError =
  | no_units
  | listed_twice(Unit)
  | no_symbol(Unit)  // The conventions have no way to write it.
  | no_amount(Unit)  // None can be typed within its limits.

pub LimitsError is Shown {
  fn text(self) -> Text {
    match self {
      :no_units => "the limits list no unit"
      :listed_twice(unit) => "the limits list {name_of(unit)} twice"
      :no_symbol(unit) => "the conventions have no symbol for {name_of(unit)}"
      :no_amount(unit) => "no amount can be typed within the limits for {name_of(unit)}"
    }
  }
}

fn name_of(unit: Unit) -> Str {
  match unit {
    :plain => "plain numbers"
    :percent => "percentages"
    :currency(code) => code
  }
}

// The limit that an amount breaks. If it breaks several, it's the first of these.
pub type Breach =
  | unit_not_taken(Unit)
  | too_many_places(Int)  // It holds the most that there can be.
  | below_least(Number)
  | above_greatest(Number)

pub Breach is Shown {
  fn text(self) -> Text {
    match self {
      :unit_not_taken(:plain) => "the amount needs a symbol"
      :unit_not_taken(:percent) => "the amount can't be a percentage"
      :unit_not_taken(:currency(code)) => "the amount can't be in {code}"
      :too_many_places(0) => "the amount can't have decimal places"
      :too_many_places(most) =>
        "the amount can have at most {most.with_noun("decimal place", "decimal places")}"
      :below_least(least) => "the amount has to be at least {least}"
      :above_greatest(greatest) => "the amount can be at most {greatest}"
    }
  }
}

pub fn breach(listed: [Limits], amount: Amount) -> Breach? {
  limits =
    listed.first_where(each => each.unit == amount.unit) else return :unit_not_taken(amount.unit)

  number = amount.number
  places = number.fraction.size
  if limits.most_places is some(most) and places > most { return :too_many_places(most) }

  units = Magnitude.of_digits(number.whole.bytes + number.fraction.bytes)
  if limits.least is some(least) {
    bound = Magnitude.of_number(least)
    is_below = if is_below_zero(least) {
      number.is_negative and bound.is_below(units, places)
    } else {
      number.is_negative or bound.is_above(units, places)
    }

    if is_below { return :below_least(least) }
  }

  if limits.greatest is some(greatest) {
    bound = Magnitude.of_number(greatest)
    is_above = if is_below_zero(greatest) {
      not number.is_negative or bound.is_above(units, places)
    } else {
      not number.is_negative and bound.is_below(units, places)
    }

    if is_above { return :above_greatest(greatest) }
  }

  none
}

// Returns what can be typed with this sign, or none if nothing can.
internal fn Limits.range(self, is_negative: Bool) -> Range? {
  // A minus turns the bounds around, so that the greatest is the nearer one to zero.
  (near, far) = if is_negative { (@greatest, @least) } else { (@least, @greatest) }
  if far is some(bound) and is_below_zero(bound) != is_negative { return none }

  var bottom = Magnitude.zero()
  if near is some(bound) and is_below_zero(bound) == is_negative {
    bottom = Magnitude.of_number(bound)
  }

  Range.between(bottom, far.map(bound => Magnitude.of_number(bound)), @most_places)
}

fn is_below_zero(number: Number) -> Bool {
  number.is_negative and not Magnitude.of_number(number).is_zero()
}
