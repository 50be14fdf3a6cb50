// Reads the digits of a number, with its group separators and its decimal mark.

import ./number { Number }

pub type GroupSize = Int where it >= 1

// One way to write a number. A number keeps to one set of digits and one separator, so conventions
// that offer a choice of those have a Notation for each combination.
pub data Notation {
  digits: [Char; 10],  // from zero to nine
  mark: Char,
  separators: List<Char>,  // the characters that count as the one separator, if there is one
  group_size: GroupSize,
  last_group_size: GroupSize,  // of the group just before the decimal mark
}

// Where a reader is within a number. Each Int counts the digits so far in that group.
type Place = start | first_group(Int) | ungrouped | group(Int) | after_mark | fraction

// Returns where one more character leads, or none if no number goes on that way.
fn Notation.step(self, place: Place, c: Char) -> Place? {
  if @digits.has(c) {
    match place {
      // Whoever types 0,123 is using the comma as a decimal mark, and doesn't mean 123.
      :start => if c == @digits[0] { :ungrouped } else { :first_group(1) }
      :first_group(count) if count < @group_size => :first_group(count + 1)
      :first_group(_) | :ungrouped => :ungrouped
      :group(count) if count < max(@group_size, @last_group_size) => :group(count + 1)
      :group(_) => none
      :after_mark | :fraction => :fraction
    }
  } else if c == @mark and @can_take_mark(place) {
    :after_mark
  } else if @separators.has(c) and @can_take_separator(place) {
    :group(0)
  } else {
    none
  }
}

fn Notation.can_take_mark(self, place: Place) -> Bool {
  match place {
    :start | :first_group(_) | :ungrouped => true
    :group(count) => count == @last_group_size
    :after_mark | :fraction => false
  }
}

fn Notation.can_take_separator(self, place: Place) -> Bool {
  match place {
    :first_group(_) => true
    :group(count) => count == @group_size
    :start | :ungrouped | :after_mark | :fraction => false
  }
}

fn Notation.can_end(self, place: Place) -> Bool {
  match place {
    :first_group(_) | :ungrouped | :fraction => true
    :group(count) => count == @last_group_size
    :start | :after_mark => false
  }
}

pub data Scan {
  reach: Size,  // how many characters are the beginning of some number
  end: Size?,   // how many make the longest complete number
}

// Reads as much of a number as it can from the start of `chars`.
pub fn Notation.scan(self, chars: [Char]) -> Scan {
  var place = Place.start
  var end: Size? = none
  for at, c in chars {
    place = @step(place, c) else return Scan { reach: at, end }
    if @can_end(place) { end = at + 1 }
  }

  Scan { reach: chars.size, end }
}

// Returns the value of a number that `scan` found to be complete.
pub fn Notation.value(self, chars: [Char], is_negative: Bool) -> Number {
  mark_at = chars.find(@mark) else chars.size
  Number {
    is_negative,
    whole: @ascii_digits(chars[..mark_at]),
    fraction: @ascii_digits(chars[mark_at..]),
  }
}

fn Notation.ascii_digits(self, chars: [Char]) -> Text {
  var text = ""
  for c in chars {
    if @digits.find(c) is some(value) { text.push('0' + u8(value)) }
  }

  text
}
