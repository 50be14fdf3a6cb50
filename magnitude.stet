// Compares decimals of any length by value, leaving out their signs.

import ./number { Number }

part proofs/magnitude

// How many digits come before the decimal point. It's negative if zeros come after that instead.
type Point = Int where -Size.max_items() <= it <= 4 * Size.max_items()

// The digits have no zeros at either end, so 0.050 is "5" at -1, and 1200 is "12" at 4. A
// comparison then reads no more than the shorter number, however long the other is.
pub type Magnitude { pub readonly digits: List<u8>, pub readonly point: Point }
  claim is_trimmed(@digits) and (@digits.size > 0 or @point == 0)

pub type Order = less | equal | greater

// `digits` are ASCII, and `point` of them come before the decimal point.
fn Magnitude.new(digits: [u8], point: Size) -> Magnitude {
  proved require are_digits(digits), point <= digits.size
  claim result.is_exactly(value_of_digits(digits, 10), digits.size - point)

  first = digits.find_where(digit => digit != '0') else digits.size
  kept = without_last(digits[first..], '0')
  proof zeros_add_nothing(digits, first, kept)
  if kept.is_empty() { Magnitude.zero() } else { Magnitude { digits: kept, point: point - first } }
}

pub fn Magnitude.zero() -> Magnitude { Magnitude { digits: [], point: 0 } }

pub fn Magnitude.of_number(number: Number) -> Magnitude {
  claim result.is_exactly(
    value_of_digits(number.whole.bytes + number.fraction.bytes, 10),
    number.fraction.size,
  )

  Magnitude(number.whole.bytes + number.fraction.bytes, number.whole.size)
}

// Returns the whole number that the digits spell.
pub fn Magnitude.of_digits(digits: [u8]) -> Magnitude {
  proved require are_digits(digits)
  claim result.is_exactly(value_of_digits(digits, 10), 0)

  Magnitude(digits, digits.size)
}

pub fn Magnitude.is_zero(self) -> Bool { @digits.is_empty() }

// Returns how many decimal places it takes to write. That's negative for a multiple of ten.
pub fn Magnitude.places(self) -> Int { @digits.size - @point }

// Cuts this off after some decimal places, and compares what its digits then spell with `units`,
// which is a whole number. So 12.34 is equal to 123 at one place, and to 1 at minus one.
pub fn Magnitude.compare_at(self, places: i128, units: Magnitude) -> Order {
  proved require units.is_exact_at(0)
  claim (result is :less) == (@floor(places) < units.floor(0))
  claim (result is :greater) == (@floor(places) > units.floor(0))

  proof sizes_decide(self, places, units)
  if @is_zero() or places <= -@point {
    return if units.is_zero() { :equal } else { :less }
  }

  // At this many places, both have the same number of digits.
  level = units.point - @point
  if places != level {
    return if places < level { :less } else { :greater }
  }

  kept = without_last(@digits.first_items(units.point), '0')
  proof digits_decide(@digits, kept, units.digits, units.point)
  if kept == units.digits { :equal } else if kept < units.digits[..] { :less } else { :greater }
}

// Whether this is less than the number that has the digits of `units`, and that many places.
pub fn Magnitude.is_below(self, units: Magnitude, places: i128) -> Bool {
  proved require units.is_exact_at(0)
  claim result == (@floor(places) < units.floor(0))

  @compare_at(places, units) is :less
}

pub fn Magnitude.is_above(self, units: Magnitude, places: i128) -> Bool {
  proved require units.is_exact_at(0)
  claim result == (@ceiling(places) > units.floor(0))

  match @compare_at(places, units) {
    :less => false
    :equal => not @is_zero() and @places() > places
    :greater => true
  }
}

// Returns how many more digits have to be cut off this, after `places`, to leave at most `units`.
pub fn Magnitude.excess_digits(self, places: Size, units: Magnitude) -> Int {
  proved require units.is_exact_at(0)
  claim result >= 0 and @floor(places - result) <= units.floor(0)
  claim result == 0 or @floor(places - result + 1) > units.floor(0)

  if @compare_at(places, units) is not :greater { return 0 }

  excess = @point + places - units.point
  proof sizes_decide(self, places - excess + 1, units)
  proof sizes_decide(self, places - excess - 1, units)
  if @compare_at(places - excess, units) is :greater { excess + 1 } else { excess }
}

// Returns the least number that's at least this one, and has no more than `most` decimal places.
pub fn Magnitude.rounded_up(self, most: Int) -> Magnitude {
  proved require most >= 0
  claim result.is_exactly(@ceiling(most), most)

  if @places() <= most { return self }

  var digits = copy without_last(@digits[..max(0, @point + most)], '9')
  proof nines_carry(@digits, digits.size, max(0, @point + most))
  last = digits.pop() else return Magnitude { digits: ['1'], point: max(@point, -most) + 1 }
  digits.push(last + 1)
  Magnitude { digits, point: @point }
}

// Leaves off any run of `digit` at the end.
fn without_last(digits: [u8], digit: u8) -> [u8] {
  claim result.is_prefix_of(digits) and result.last() != digit
  claim every at in result.size..digits.size { digits[at] == digit }

  last = digits.find_last_where(other => other != digit) else return digits[..0]
  digits[..last + 1]
}
