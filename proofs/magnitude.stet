// Shows that comparing digits compares values. A magnitude is known by the whole numbers that it's
// between at each decimal place, so that a step to the next place only multiplies by ten.

part of magnitude

pub spec fn are_digits(digits: [u8]) -> Bool {
  every digit in digits { '0' <= digit <= '9' }
}

spec fn is_trimmed(digits: [u8]) -> Bool {
  are_digits(digits) and (digits.size == 0 or (digits[0] != '0' and digits[digits.size - 1] != '0'))
}

// The digits go on with zeros.
spec fn digit_at(digits: [u8], at: Int) -> Int {
  if 0 <= at < digits.size and '0' <= digits[at] <= '9' { digits[at] - 48 } else { 0 }
}

// Returns the number that the first `count` digits spell.
spec fn head(digits: [u8], count: Int) -> Int {
  claim result >= 0

  if count <= 0 { 0 } else { 10 * head(digits, count - 1) + digit_at(digits, count - 1) }
}

// These count it in units of its last place, if it has that many, and round down or up.
pub spec fn Magnitude.floor(self, places: Int) -> Int {
  claim result >= 0

  head(@digits, @point + places)
}

pub spec fn Magnitude.ceiling(self, places: Int) -> Int {
  @floor(places) + if @is_exact_at(places) { 0 } else { 1 }
}

pub spec fn Magnitude.is_exact_at(self, places: Int) -> Bool {
  @digits.size == 0 or @digits.size - @point <= places
}

pub spec fn Magnitude.is_exactly(self, units: Int, places: Int) -> Bool {
  @is_exact_at(places) and @floor(places) == units
}

proof fn head_is_at_most(a: [u8], b: [u8], count: Int) {
  require every at in 0..count { digit_at(a, at) <= digit_at(b, at) }
  claim head(a, count) <= head(b, count)

  if count > 0 { head_is_at_most(a, b, count - 1) }
}

proof fn head_stays_less(a: [u8], b: [u8], count: Int, more: Int) {
  require 0 <= count <= more, head(a, count) < head(b, count)
  claim head(a, more) < head(b, more)

  if more > count { head_stays_less(a, b, count, more - 1) }
}

proof fn head_is_value(digits: [u8], count: Int) {
  require are_digits(digits), 0 <= count <= digits.size
  claim head(digits, count) == value_of_digits(digits[..count], 10)

  if count > 0 { head_is_value(digits, count - 1) }
}

proof fn leading_zeros_add_nothing(digits: [u8], zeros: Int, count: Int) {
  require 0 <= zeros <= digits.size, every at in 0..zeros { digits[at] == '0' }
  claim head(digits, count) == head(digits[zeros..], count - zeros)

  if count > 0 { leading_zeros_add_nothing(digits, zeros, count - 1) }
}

proof fn zeros_add_nothing(digits: [u8], first: Int, kept: [u8]) {
  require are_digits(digits), 0 <= first <= digits.size, kept.is_prefix_of(digits[first..])
  require every at in 0..digits.size { first <= at < first + kept.size or digits[at] == '0' }
  claim head(kept, digits.size - first) == value_of_digits(digits, 10)

  head_is_value(digits, digits.size)
  leading_zeros_add_nothing(digits, first, digits.size)
}

proof fn longer_is_greater(a: [u8], count: Int, b: [u8], fewer: Int) {
  require digit_at(a, 0) > 0, count > 0, count > fewer
  claim head(a, count) > head(b, fewer)

  if count > 1 { longer_is_greater(a, count - 1, b, fewer - 1) }
}

proof fn sizes_decide(bound: Magnitude, places: Int, units: Magnitude) {
  require units.is_exact_at(0)

  spec size = if bound.digits.size == 0 { 0 } else { max(0, bound.point + places) }
  claim if size < units.point { bound.floor(places) < units.floor(0) }
  claim if size > units.point { bound.floor(places) > units.floor(0) }
  claim if size == 0 { bound.floor(places) == 0 }

  if size < units.point {
    longer_is_greater(units.digits, units.point, bound.digits, size)
  }

  if size > units.point {
    longer_is_greater(bound.digits, size, units.digits, units.point)
  }
}

// The first `same` digits of both are known to be equal.
proof fn earlier_is_less(a: [u8], b: [u8], count: Int, same: Int) {
  require are_digits(a), are_digits(b), a.less(b), b.size <= count, b.last() != '0'
  require 0 <= same <= min(a.size, b.size), a[..same] == b[..same]
  claim head(a, count) < head(b, count)
  decreases a.size - same

  less_past(a, b, same)
  if same == a.size {
    head_is_at_most(a, b, b.size - 1)
    head_stays_less(a, b, b.size, count)
  } else if a[same] == b[same] {
    earlier_is_less(a, b, count, same + 1)
  } else {
    head_stays_less(a, b, same + 1, count)
  }
}

proof fn digits_decide(digits: [u8], kept: [u8], other: [u8], count: Int) {
  require are_digits(digits), is_trimmed(other), kept.is_prefix_of(digits), kept.last() != '0'
  require kept.size <= count, other.size <= count
  require every at in kept.size..min(count, digits.size) { digits[at] == '0' }
  claim if kept == other {
    head(digits, count) == head(other, count)
  } else if kept.less(other) {
    head(digits, count) < head(other, count)
  } else {
    head(digits, count) > head(other, count)
  }

  if kept.less(other) { earlier_is_less(kept, other, count, 0) }
  if other.less(kept) { earlier_is_less(other, kept, count, 0) }
}

// Adding one to a digit carries past the nines after it, as does a new 1 in front of only nines.
proof fn nines_carry(digits: [u8], kept: Int, count: Int) {
  require are_digits(digits), 0 <= kept <= count <= digits.size
  require every at in kept..count { digits[at] == '9' }
  require kept == 0 or digits[kept - 1] != '9'
  claim head(digits, count) + 1
    == if kept == 0 {
      head(['1'], count + 1)
    } else {
      head(digits[..kept - 1] + [digits[kept - 1] + 1], count)
    }

  if count > kept { nines_carry(digits, kept, count - 1) }
}

pub proof fn only_zero_is_nothing(magnitude: Magnitude, places: Int) {
  claim (magnitude.ceiling(places) == 0) == (magnitude.digits.size == 0)

  count = magnitude.point + places
  if magnitude.digits.size > 0 and count > 0 { longer_is_greater(magnitude.digits, count, [], 0) }
}

pub proof fn floor_grows(magnitude: Magnitude, places: Int, more: Int) {
  require places <= more
  claim magnitude.floor(places) <= magnitude.floor(more)
  decreases more - places

  if places < more { floor_grows(magnitude, places, more - 1) }
}

// If some number is between two magnitudes, they're in order at every place.
pub proof fn order_holds(a: Magnitude, b: Magnitude, places: Int, other: Int) {
  require a.ceiling(places) <= b.floor(places)
  claim a.floor(other) <= b.floor(other)
  claim if other >= places { a.ceiling(other) <= b.floor(other) }
  decreases max(other - places, places - other)

  if other != places {
    order_holds(a, b, places, if other > places { other - 1 } else { other + 1 })
  }
}

pub proof fn ceilings_agree(a: Magnitude, b: Magnitude, places: Int, fewer: Int) {
  require a.ceiling(places) == b.ceiling(places), fewer <= places
  claim a.ceiling(fewer) == b.ceiling(fewer)
  decreases places - fewer

  if fewer < places { ceilings_agree(a, b, places, fewer + 1) }
}

proof fn scaling_keeps_order(magnitude: Magnitude, units: Int, places: Int, more: Int) {
  require more >= 0
  claim (magnitude.floor(places + more) < units * Int(10).power(more))
    == (magnitude.floor(places) < units)
  claim (magnitude.ceiling(places + more) > units * Int(10).power(more))
    == (magnitude.ceiling(places) > units)

  if more > 0 { scaling_keeps_order(magnitude, units, places, more - 1) }
}

// Compares the fraction that a magnitude is with another, by multiplying each by the other's scale.
pub proof fn order_is_by_value(
  bound: Magnitude,
  own: Int,
  own_places: Int,
  units: Int,
  places: Int,
) {
  require bound.is_exactly(own, own_places), own_places >= 0, places >= 0
  claim (own * Int(10).power(places) < units * Int(10).power(own_places))
    == (bound.floor(places) < units)
  claim (own * Int(10).power(places) > units * Int(10).power(own_places))
    == (bound.ceiling(places) > units)

  scaling_keeps_order(bound, own, own_places, places)
  scaling_keeps_order(bound, units, places, own_places)
}
