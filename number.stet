// An exact decimal of any length.

part proofs/number

pub type Digits = Text where it.bytes.all(byte => byte.is_digit())

// A number with just the digits that were typed, as ASCII. So 1.5 and 1.50 are different Numbers,
// as are 7 and 007, and 0 and -0.
pub data Number {
  is_negative: Bool,
  whole: Digits,     // empty for .5
  fraction: Digits,  // empty for 5, and for 5,- with its dash
}

pub data NotADecimal { written: Text }

pub NotADecimal is Shown {
  fn text(self) -> Text { "\"{@written}\" isn't a decimal such as -1234.50" }
}

// Reads a number as programs write it in every region, such as -1234.50.
pub fn Number.new(written: Str) -> Number fails NotADecimal {
  claim never panics
  claim if succeeds { result.is_written_as(written.bytes) }

  is_negative = written.starts_with("-")
  unsigned = if is_negative { written.trim_prefix("-") } else { written.trim_prefix("+") }
  (front, back) = unsigned.cut('.')
  if unsigned == "" or back == "" { fail NotADecimal { written } }

  whole = Digits.of(front) else fail NotADecimal { written }
  fraction = Digits.of(back else "") else fail NotADecimal { written }
  Number { is_negative, whole, fraction }
}

spec fn Number.is_written_as(self, written: [u8]) -> Bool {
  unsigned = @whole.bytes + if @fraction.size > 0 { ".".bytes + @fraction.bytes } else { [] }
  if @is_negative {
    written == "-".bytes + unsigned
  } else {
    written == unsigned or written == "+".bytes + unsigned
  }
}

// Writes the number for other programs to read, as in -1234.50.
pub Number is Shown {
  fn text(self) -> Text {
    claim result == @printed()

    sign = if @is_negative { "-" } else { "" }
    whole = if @whole.is_empty() { "0" } else { @whole[..] }
    if @fraction.is_empty() { "{sign}{whole}" } else { "{sign}{whole}.{@fraction}" }
  }
}

spec fn Number.printed(self) -> [u8] {
  (if @is_negative { "-".bytes } else { [] })
    + (if @whole.size > 0 { @whole.bytes } else { "0".bytes })
    + (if @fraction.size > 0 { ".".bytes + @fraction.bytes } else { [] })
}

// No digit, sign or point is lost in print, so different numbers look different. The exception is
// that .5 prints as 0.5.
pub proof fn print_is_faithful(a: Number, b: Number) {
  require a.whole != "", b.whole != "", a.text() == b.text()
  claim a == b
}

// Converts to a Decimal type, or returns none if the number would need rounding or doesn't fit.
pub fn Number.to<D: Decimal>(self) -> D? {
  claim never panics
  claim if result is some(value) { @is_worth(value.units, D.places) }
  claim every units: Int {
    if @is_worth(units, D.places) { result is not none }
  }

  D.units(try @to_units(D.places))
}

// Counts the number in its smallest units, such as cents if `places` is 2. Returns none if it would
// need rounding or doesn't fit in an Int.
pub fn Number.to_units(self, places: Size) -> Int? {
  claim never panics
  claim if result is some(units) { @is_worth(units, places) }
  claim every units: Int {
    if @is_worth(units, places) { result == units }
  }

  // `decimal.read` gives the same answers, but its claims are in terms that a proof here can't
  // name.
  kept = min(places, @fraction.size)
  proof worth_in_units(self, places, kept)
  if @fraction.bytes[kept..].any(digit => digit != '0') { return none }

  sign = if @is_negative { "-" } else { "" }
  digits = "{sign}0{@whole}{@fraction[..kept]}"
  proof digits_are_parsed(self, kept, digits)
  units = try digits.to_int()
  if units == 0 { 0 } else { units.checked_mul(try Int(10).checked_pow(places - kept)) }
}

// Whether the number is exactly `units` divided by ten to the power `places`.
pub spec fn Number.is_worth(self, units: Int, places: Int) -> Bool {
  magnitude = value_of_digits(@whole.bytes + @fraction.bytes, 10)
  value = if @is_negative { -magnitude } else { magnitude }
  units * Int(10).power(@fraction.size) == value * Int(10).power(places)
}

// For the claims, a number is its `units` divided by ten to the power `places`.
internal spec data Value { is_negative: Bool, units: Int, places: Int }
  where units >= 0 and places >= 0

internal spec fn value_of(number: Number) -> Value {
  Value {
    is_negative: number.is_negative,
    units: value_of_digits(number.whole.bytes + number.fraction.bytes, 10),
    places: number.fraction.size,
  }
}

internal spec fn Value.signed(self) -> Int {
  if @is_negative { -@units } else { @units }
}

internal spec fn Value.is_less_than(self, other: Value) -> Bool {
  @signed() * Int(10).power(other.places) < other.signed() * Int(10).power(@places)
}
