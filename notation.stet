// Reads the digits of a number, with its group separators and its decimal mark.

import ./blanks { ends_cell, is_blank }
import ./magnitude { are_digits }
import ./number { Digits, Number }

part proofs/notation, proofs/progress

pub type GroupSize = Int where it >= 1

// One way to write a number. A number keeps to one set of digits and one separator, so conventions
// that offer a choice of those have a Notation for each combination.
pub data Notation {
  digits: [Char; 10],  // from zero to nine
  mark: Char,
  separators: List<Char>,  // the characters that count as the one separator, if there is one
  group_size: GroupSize,
  last_group_size: GroupSize,  // of the group just before the decimal mark
}
  where not digits.has(mark) and not is_blank(mark),
    every c in separators { c != mark and not digits.has(c) and not ends_cell(c) },
    every c in digits { not is_blank(c) },
    every value, c in digits { not digits[..value].has(c) }

// This is the definition of a number that the claims use: a whole part, a fraction or both.
pub spec fn Notation.is_number(self, chars: [Char]) -> Bool {
  (chars.size > 0 and @is_whole(chars)) or any at in 0..chars.size - 1 { @has_mark_at(chars, at) }
}

spec fn Notation.has_mark_at(self, chars: [Char], at: Int) -> Bool {
  0 <= at < chars.size
    and chars[at] == @mark
    and @is_whole(chars[..at])
    and @all_digits(chars[at + 1..])
}

// A whole part has either no separators, or all of them.
spec fn Notation.is_whole(self, chars: [Char]) -> Bool {
  @all_digits(chars) or @is_grouped(chars, @last_group_size)
}

// Whether `chars` is some leading groups, then a separator, and then `size` digits.
spec fn Notation.is_grouped(self, chars: [Char], size: Int) -> Bool {
  @ends_with_group(chars, size) and @is_leading_groups(chars[..chars.size - size - 1])
}

// Only the first group can be short, and it can't start with a zero.
spec fn Notation.is_leading_groups(self, chars: [Char]) -> Bool {
  if chars.size <= @group_size {
    chars.size > 0 and @all_digits(chars) and chars[0] != @digits[0]
  } else {
    @ends_with_group(chars, @group_size)
      and @is_leading_groups(chars[..chars.size - @group_size - 1])
  }
}

spec fn Notation.ends_with_group(self, chars: [Char], size: Int) -> Bool {
  0 <= size < chars.size
    and @separators.has(chars[chars.size - size - 1])
    and @all_digits(chars[chars.size - size..])
}

pub spec fn Notation.all_digits(self, chars: [Char]) -> Bool {
  every c in chars { @digits.has(c) }
}

// Where a reader is within a number. Each Int counts the digits so far in that group.
pub type Place = start | first_group(Int) | ungrouped | group(Int) | after_mark | fraction

// Returns where one more character leads, or none if no number goes on that way.
fn Notation.step(self, place: Place, c: Char) -> Place? {
  if @digits.has(c) {
    match place {
      // Whoever types 0,123 is using the comma as a decimal mark, and doesn't mean 123.
      :start => if c == @digits[0] { :ungrouped } else { :first_group(1) }
      :first_group(count) if count < @group_size => :first_group(count + 1)
      :first_group(_) | :ungrouped => :ungrouped
      :group(count) if count < max(@group_size, @last_group_size) => :group(count + 1)
      :group(_) => none
      :after_mark | :fraction => :fraction
    }
  } else if c == @mark and @can_take_mark(place) {
    :after_mark
  } else if @separators.has(c) and @can_take_separator(place) {
    :group(0)
  } else {
    none
  }
}

fn Notation.can_take_mark(self, place: Place) -> Bool {
  match place {
    :start | :first_group(_) | :ungrouped => true
    :group(count) => count == @last_group_size
    :after_mark | :fraction => false
  }
}

fn Notation.can_take_separator(self, place: Place) -> Bool {
  match place {
    :first_group(_) => true
    :group(count) => count == @group_size
    :start | :ungrouped | :after_mark | :fraction => false
  }
}

fn Notation.can_end(self, place: Place) -> Bool {
  match place {
    :first_group(_) | :ungrouped | :fraction => true
    :group(count) => count == @last_group_size
    :start | :after_mark => false
  }
}

pub data Scan {
  reach: Size,  // how many characters are the beginning of some number
  end: Size?,   // how many make the longest complete number
}

// Reads as much of a number as it can from the start of `chars`.
pub fn Notation.scan(self, chars: [Char]) -> Scan {
  claim result.reach <= chars.size and @begins_number(chars[..result.reach])
  claim every k in 0..=chars.size {
    if @begins_number(chars[..k]) { k <= result.reach }
  }

  claim if result.end is some(end) { end <= result.reach and @is_number(chars[..end]) }
  claim every k in 0..=chars.size {
    if @is_number(chars[..k]) { result.end is some(end) and k <= end }
  }

  var place = Place.start
  var end: Size? = none
  for at, c in chars {
    invariant @place_after(chars[..at]) == place
    invariant every k in 0..=at {
      if @is_number(chars[..k]) { end is some(size) and k <= size }
    }

    proof steps_accept_numbers(self, chars[..at + 1])
    place = @step(place, c) else return Scan { reach: at, end }

    if @can_end(place) { end = at + 1 }
  }

  Scan { reach: chars.size, end }
}

// The beginning of a number, with its digits in ASCII. The last `places` of them follow the mark.
pub data Progress { place: Place = :start, digits: List<u8> = [], places: Size = 0 }

// Goes on from the first `done` characters to the first `wanted`, unless those begin no number.
pub fn Notation.advanced(
  self,
  from: Progress,
  chars: [Char],
  done: Size,
  wanted: Size,
) -> Progress? {
  proved require done <= wanted <= chars.size, @has_reached(from, chars[..done])
  claim if result is some(progress) {
    @has_reached(progress, chars[..wanted])
  } else {
    not @begins_number(chars[..wanted])
  }

  var progress = from
  for at in done..wanted {
    invariant @has_reached(progress, chars[..at])

    c = chars[at]
    proof one_more_step(self, chars[..at], c)
    prove if @begins_number(chars[..wanted]) { @begins_number(chars[..at + 1]) } by {
      prefix_begins(self, chars[..wanted], at + 1)
    }

    progress.place = try @step(progress.place, c)
    if @digits.find(c) is some(value) { progress.digits.push('0' + u8(value)) }
    if progress.place is :fraction { progress.places += 1 }
  }

  progress
}

// Returns the fewest digits, but no fewer than `wanted`, that can be added to the whole part from
// here. Each of the sizes can fill an Int, so their sum needs a wider type.
pub fn Notation.more_whole_digits(self, place: Place, wanted: Int, must_group: Bool) -> i128? {
  proved require wanted >= 0, @is_real(place)
  claim if result is some(more) { more >= wanted and @can_add(place, more, must_group) }
  claim every other: Count {
    if other.digits >= wanted and @can_add(place, other.digits, must_group) {
      result is some(more) and more <= other.digits
    }
  }

  size = i128(@group_size)
  last_size = i128(@last_group_size)
  match place {
    :after_mark | :fraction => if wanted == 0 { 0 } else { none }
    :start | :first_group(_) | :ungrouped if not must_group => wanted
    :first_group(count) if not @separators.is_empty() => {
      // Digits that don't make a full group have to fit in the first one.
      leading = max(0, wanted - last_size)
      spare = leading % size
      last_size + if count + spare <= size { leading } else { leading - spare + size }
    }
    :group(count) if wanted <= last_size - count => last_size - count
    :group(count) if count <= size => {
      // This group isn't the last, so it's filled, and so is any other before the last.
      leading = wanted - last_size + count
      last_size - count + ((leading - 1) / size + 1) * size
    }
    else => none
  }
}

// Returns the value of a number that `scan` found to be complete.
pub fn Notation.value(self, chars: [Char], is_negative: Bool) -> Number {
  claim result.is_negative == is_negative and @has_digits_of(result, chars)

  mark_at = chars.find(@mark) else chars.size
  Number {
    is_negative,
    whole: @ascii_digits(chars[..mark_at]),
    fraction: @ascii_digits(chars[mark_at..]),
  }
}

fn Notation.ascii_digits(self, chars: [Char]) -> Digits {
  claim result == @digits_in(chars)

  var text = ""
  for c in chars {
    if @digits.find(c) is some(value) { text.push('0' + u8(value)) }
  }

  text
}

// Whether `number` has the digits before the mark as its whole part, and the rest as its fraction.
pub spec fn Notation.has_digits_of(self, number: Number, chars: [Char]) -> Bool {
  match chars.find(@mark) {
    some(at) =>
      number.whole == @digits_in(chars[..at]) and number.fraction == @digits_in(chars[at..])
    none => number.whole == @digits_in(chars) and number.fraction == ""
  }
}

// Returns each digit in `chars`, in order, as ASCII.
pub spec fn Notation.digits_in(self, chars: [Char]) -> [u8] {
  chars.flat_map(c => if @digits.find(c) is some(value) { ["0123456789"[value]] } else { [] })
}

// A number's value is its `units_in`, divided by ten to the power of its `places_in`.
pub spec fn Notation.units_in(self, chars: [Char]) -> Int { value_of_digits(@digits_in(chars), 10) }

pub spec fn Notation.places_in(self, chars: [Char]) -> Int {
  if chars.find(@mark) is some(at) { @digits_in(chars[at..]).size } else { 0 }
}
