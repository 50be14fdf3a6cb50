// How a caller says which amounts a field takes, and which limit an amount breaks.

import ./grammar { Amount, Unit }
import ./magnitude { Magnitude, only_zero_is_nothing, order_is_by_value }
import ./number { Number, Value, value_of }
import ./range { Range, is_between }

part proofs/limits

// One unit that a field takes.
pub data Limits {
  unit: Unit,
  most_places: Int? = none,  // They're counted as typed, so 12.500 has three.
  least: Number? = none,     // If it's zero or more, even -0 is below it.
  greatest: Number? = none,
}

// This is the definition of being within the limits that the claims use.
internal spec fn Limits.allows(self, value: Value) -> Bool {
  not (@has_too_many_places(value) or @is_too_small(value) or @is_too_large(value))
}

spec fn Limits.has_too_many_places(self, value: Value) -> Bool {
  @most_places is some(most) and value.places > most
}

spec fn Limits.is_too_small(self, value: Value) -> Bool {
  @least is some(least)
    and (value.is_less_than(value_of(least))
      or (value.is_negative and value_of(least).signed() >= 0))
}

spec fn Limits.is_too_large(self, value: Value) -> Bool {
  @greatest is some(greatest) and value_of(greatest).is_less_than(value)
}

internal spec fn is_within(listed: [Limits], unit: Unit, value: Value) -> Bool {
  any limits in listed { limits.unit == unit and limits.allows(value) }
}

internal spec fn has_no_unit_twice(listed: [Limits]) -> Bool {
  every i in 0..listed.size {
    every j in 0..i { listed[i].unit != listed[j].unit }
  }
}

// Whether this is the first limit that the amount breaks.
internal spec fn Breach.is_first(self, listed: [Limits], amount: Amount) -> Bool {
  value = value_of(amount.number)
  limits = listed.first_where(each => each.unit == amount.unit)
    else return self == :unit_not_taken(amount.unit)

  if limits.has_too_many_places(value) {
    self is :too_many_places(most) and limits.most_places == most
  } else if limits.is_too_small(value) {
    self is :below_least(least) and limits.least == least
  } else {
    limits.is_too_large(value) and self is :above_greatest(greatest) and limits.greatest == greatest
  }
}

pub type LimitsError =
  | no_units
  | listed_twice(Unit)
  | no_symbol(Unit)  // The conventions have no way to write it.
  | no_amount(Unit)  // None can be typed within its limits.

pub LimitsError is Shown {
  fn text(self) -> Text {
    match self {
      :no_units => "the limits list no unit"
      :listed_twice(unit) => "the limits list {name_of(unit)} twice"
      :no_symbol(unit) => "the conventions have no symbol for {name_of(unit)}"
      :no_amount(unit) => "no amount can be typed within the limits for {name_of(unit)}"
    }
  }
}

fn name_of(unit: Unit) -> Str {
  match unit {
    :plain => "plain numbers"
    :percent => "percentages"
    :currency(code) => code
  }
}

// The limit that an amount breaks. If it breaks several, it's the first of these.
pub type Breach =
  | unit_not_taken(Unit)
  | too_many_places(Int)  // It holds the most that there can be.
  | below_least(Number)
  | above_greatest(Number)

pub Breach is Shown {
  fn text(self) -> Text {
    match self {
      :unit_not_taken(:plain) => "the amount needs a symbol"
      :unit_not_taken(:percent) => "the amount can't be a percentage"
      :unit_not_taken(:currency(code)) => "the amount can't be in {code}"
      :too_many_places(0) => "the amount can't have decimal places"
      :too_many_places(most) =>
        "the amount can have at most {most.with_noun("decimal place", "decimal places")}"
      :below_least(least) => "the amount has to be at least {least}"
      :above_greatest(greatest) => "the amount can be at most {greatest}"
    }
  }
}

pub fn breach(listed: [Limits], amount: Amount) -> Breach? {
  proved require has_no_unit_twice(listed)
  claim (result is none) == is_within(listed, amount.unit, value_of(amount.number))
  claim if result is some(broken) { broken.is_first(listed, amount) }

  limits =
    listed.first_where(each => each.unit == amount.unit) else return :unit_not_taken(amount.unit)

  number = amount.number
  places = number.fraction.size
  if limits.most_places is some(most) and places > most { return :too_many_places(most) }

  units = Magnitude.of_digits(number.whole.bytes + number.fraction.bytes)
  if limits.least is some(least) {
    bound = Magnitude.of_number(least)
    proof signs_set_order(least, bound, value_of(number))
    is_below = if is_below_zero(least) {
      number.is_negative and bound.is_below(units, places)
    } else {
      number.is_negative or bound.is_above(units, places)
    }

    if is_below { return :below_least(least) }
  }

  if limits.greatest is some(greatest) {
    bound = Magnitude.of_number(greatest)
    proof signs_set_order(greatest, bound, value_of(number))
    is_above = if is_below_zero(greatest) {
      not number.is_negative or bound.is_above(units, places)
    } else {
      not number.is_negative and bound.is_below(units, places)
    }

    if is_above { return :above_greatest(greatest) }
  }

  none
}

// Returns what can be typed with this sign, or none if nothing can.
internal fn Limits.range(self, is_negative: Bool) -> Range? {
  claim every value: Value {
    if value.is_negative == is_negative {
      @allows(value) == (result is some(range) and range.contains(value.units, value.places))
    }
  }

  // A minus turns the bounds around, so that the greatest is the nearer one to zero.
  (near, far) = if is_negative { (@greatest, @least) } else { (@least, @greatest) }
  if far is some(bound) and is_below_zero(bound) != is_negative { return none }

  var bottom = Magnitude.zero()
  if near is some(bound) and is_below_zero(bound) == is_negative {
    bottom = Magnitude.of_number(bound)
  }

  top = far.map(bound => Magnitude.of_number(bound))
  proof bounds_are_kept(self, is_negative, bottom, top)
  Range.between(bottom, top, @most_places)
}

fn is_below_zero(number: Number) -> Bool {
  claim result == (value_of(number).signed() < 0)

  magnitude = Magnitude.of_number(number)
  proof only_zero_is_nothing(magnitude, number.fraction.size)
  number.is_negative and not magnitude.is_zero()
}
