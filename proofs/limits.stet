// Shows how signed bounds become comparisons of magnitudes.

part of limits

spec fn is_magnitude_of(magnitude: Magnitude, number: Number) -> Bool {
  magnitude.is_exactly(value_of(number).units, number.fraction.size)
}

proof fn signs_set_order(number: Number, magnitude: Magnitude, value: Value) {
  require is_magnitude_of(magnitude, number)

  spec bound = value_of(number)
  spec is_nearer = value.units < magnitude.ceiling(value.places)
  spec is_further = value.units > magnitude.floor(value.places)
  claim if bound.signed() < 0 {
    value.is_less_than(bound) == (value.is_negative and is_further)
      and bound.is_less_than(value) == (not value.is_negative or is_nearer)
  } else {
    (value.is_negative or value.is_less_than(bound) == is_nearer)
      and bound.is_less_than(value) == (not value.is_negative and is_further)
  }

  order_is_by_value(magnitude, bound.units, bound.places, value.units, value.places)
}

// Whether these are the nearest to zero and the furthest from it that the limits allow with a sign.
spec fn Limits.spans(self, is_negative: Bool, bottom: Magnitude, top: Magnitude?) -> Bool {
  near = if is_negative { @greatest } else { @least }
  far = if is_negative { @least } else { @greatest }
  (if near is some(bound) and (value_of(bound).signed() < 0) == is_negative {
    is_magnitude_of(bottom, bound)
  } else {
    bottom.digits.size == 0
  })
    and match far {
      some(bound) => (value_of(bound).signed() < 0) == is_negative
        and top is some(magnitude)
        and is_magnitude_of(magnitude, bound)
      none => top is none
    }
}

proof fn bounds_are_the_same(limits: Limits, bottom: Magnitude, top: Magnitude?, value: Value) {
  require limits.spans(value.is_negative, bottom, top)
  claim limits.allows(value)
    == is_between(bottom, top, limits.most_places, value.units, value.places)

  near = if value.is_negative { limits.greatest } else { limits.least }
  far = if value.is_negative { limits.least } else { limits.greatest }
  only_zero_is_nothing(bottom, value.places)
  if near is some(bound) {
    if is_magnitude_of(bottom, bound) { signs_set_order(bound, bottom, value) }
  }

  if far is some(bound) and top is some(magnitude) { signs_set_order(bound, magnitude, value) }
}

proof fn bounds_are_kept(limits: Limits, is_negative: Bool, bottom: Magnitude, top: Magnitude?) {
  require limits.spans(is_negative, bottom, top)
  claim every value: Value {
    if value.is_negative == is_negative {
      limits.allows(value) == is_between(bottom, top, limits.most_places, value.units, value.places)
    }
  } by {
    bounds_are_the_same(limits, bottom, top, value)
  }
}
