// Shows that counting a number in small units gives its exact value.

part of number

// Returns the number that the digits spell, up to `kept` places after the mark.
spec fn Number.value_to(self, kept: Int) -> Int {
  magnitude =
    value_of_digits(@whole.bytes + @fraction.bytes[..max(0, min(kept, @fraction.size))], 10)
  if @is_negative { -magnitude } else { magnitude }
}

proof fn value_of_joined(a: [u8], b: [u8]) {
  claim value_of_digits(a + b, 10)
    == value_of_digits(a, 10) * Int(10).power(b.size) + value_of_digits(b, 10)

  if b.size > 0 { value_of_joined(a, b[..b.size - 1]) }
}

proof fn value_is_small(digits: [u8]) {
  require every digit in digits { '0' <= digit <= '9' }
  claim value_of_digits(digits, 10) < Int(10).power(digits.size)
  claim (value_of_digits(digits, 10) == 0) == every digit in digits { digit == '0' }

  if digits.size > 0 { value_is_small(digits[..digits.size - 1]) }
}

proof fn quotient_is_exact(a: Int, b: Int, rest: Int, scale: Int) {
  require -scale < rest < scale
  claim (a * scale == b * scale + rest) == (a == b and rest == 0)
}

proof fn worth_in_units(number: Number, places: Int, kept: Int) {
  require 0 <= places, kept == min(places, number.fraction.size)
  claim every units: Int {
    number.is_worth(units, places)
      == ((every digit in number.fraction.bytes[kept..] { digit == '0' })
        and units == number.value_to(kept) * Int(10).power(places - kept))
  } by {
    worth_is(number, places, kept, units)
  }
}

proof fn worth_is(number: Number, places: Int, kept: Int, units: Int) {
  require 0 <= places, kept == min(places, number.fraction.size)
  claim number.is_worth(units, places)
    == ((every digit in number.fraction.bytes[kept..] { digit == '0' })
      and units == number.value_to(kept) * Int(10).power(places - kept))

  head = number.whole.bytes + number.fraction.bytes[..kept]
  rest = number.fraction.bytes[kept..]
  prove number.whole.bytes + number.fraction.bytes == head + rest
  value_of_joined(head, rest)
  value_is_small(rest)
  if places >= number.fraction.size {
    power_of_sum(10, places - kept, kept)
  } else {
    scale = Int(10).power(rest.size)
    left = if number.is_negative { -value_of_digits(rest, 10) } else { value_of_digits(rest, 10) }
    power_of_sum(10, rest.size, kept)
    quotient_is_exact(units * scale, number.value_to(kept) * scale + left, 0, Int(10).power(kept))
  }
}

proof fn digits_are_parsed(number: Number, kept: Int, text: [u8]) {
  require 0 <= kept <= number.fraction.size
  require text
    == (if number.is_negative { "-0".bytes } else { "0".bytes })
      + number.whole.bytes
      + number.fraction.bytes[..kept]
  claim parsed_int(text) == some(number.value_to(kept))

  head = number.whole.bytes + number.fraction.bytes[..kept]
  value_of_joined("0".bytes, head)
}

internal proof fn counts_keep_order(a: Number, a_units: Int, b: Number, b_units: Int, places: Int) {
  require a.is_worth(a_units, places), b.is_worth(b_units, places)
  claim value_of(a).is_less_than(value_of(b)) == (a_units < b_units)

  a_scale = Int(10).power(a.fraction.size)
  b_scale = Int(10).power(b.fraction.size)
  scale = Int(10).power(places)
  prove a_units * (a_scale * b_scale) == value_of(a).signed() * b_scale * scale
  prove b_units * (a_scale * b_scale) == value_of(b).signed() * a_scale * scale
}
