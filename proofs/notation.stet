// Shows that the steps of a scan accept exactly what `is_number` defines.

part of notation

// Returns where the steps lead after all of `chars`.
pub spec fn Notation.place_after(self, chars: [Char]) -> Place? {
  last = chars.last() else return :start
  @step(try @place_after(chars[..chars.size - 1]), last)
}

// `number_prefix_begins` and `beginning_can_finish` show that this means what its name says.
pub spec fn Notation.begins_number(self, chars: [Char]) -> Bool { @place_after(chars) is not none }

// What's known about the characters that led to a place.
spec fn Notation.describes(self, place: Place, chars: [Char]) -> Bool {
  match place {
    :start => chars.size == 0
    :first_group(count) => count == chars.size <= @group_size and @is_leading_groups(chars)
    :ungrouped => chars.size > 0 and @all_digits(chars)
    :group(count) => count <= max(@group_size, @last_group_size) and @is_grouped(chars, count)
    :after_mark => @has_mark_at(chars, chars.size - 1)
    :fraction => any at in 0..chars.size - 1 { @has_mark_at(chars, at) }
  }
}

proof fn place_describes(notation: Notation, chars: [Char]) {
  claim if notation.place_after(chars) is some(place) { notation.describes(place, chars) }

  if chars.size > 0 { place_describes(notation, chars[..chars.size - 1]) }
}

proof fn digits_are_read(notation: Notation, chars: [Char]) {
  require chars.size > 0, notation.all_digits(chars)
  claim if chars.size <= notation.group_size and chars[0] != notation.digits[0] {
    notation.place_after(chars) is some(:first_group(count)) and count == chars.size
  } else {
    notation.place_after(chars) is some(:ungrouped)
  }

  if chars.size > 1 { digits_are_read(notation, chars[..chars.size - 1]) }
}

proof fn group_is_read(notation: Notation, chars: [Char], size: Int) {
  require notation.is_grouped(chars, size),
    size <= max(notation.group_size, notation.last_group_size)
  claim notation.place_after(chars) is some(:group(count)) and count == size
  decreases chars.size

  rest = chars[..chars.size - 1]
  if size > 0 {
    group_is_read(notation, rest, size - 1)
  } else if rest.size <= notation.group_size {
    digits_are_read(notation, rest)
  } else {
    group_is_read(notation, rest, notation.group_size)
  }
}

proof fn whole_is_read(notation: Notation, chars: [Char]) {
  require notation.is_whole(chars)
  claim notation.place_after(chars) is some(place)
    and notation.can_take_mark(place)
    and (chars.size == 0 or notation.can_end(place))

  if not notation.all_digits(chars) {
    group_is_read(notation, chars, notation.last_group_size)
  } else if chars.size > 0 {
    digits_are_read(notation, chars)
  }
}

proof fn fraction_is_read(notation: Notation, chars: [Char], at: Int) {
  require notation.has_mark_at(chars, at)
  claim notation.place_after(chars)
    == if at == chars.size - 1 { some(Place.after_mark) } else { some(Place.fraction) }

  rest = chars[..chars.size - 1]
  if at == rest.size { whole_is_read(notation, rest) } else { fraction_is_read(notation, rest, at) }
}

pub proof fn steps_accept_numbers(notation: Notation, chars: [Char]) {
  claim notation.is_number(chars)
    == (notation.place_after(chars) is some(place) and notation.can_end(place))

  place_describes(notation, chars)
  if notation.is_whole(chars) { whole_is_read(notation, chars) }
  prove every at in 0..chars.size - 1 {
    if notation.has_mark_at(chars, at) { notation.place_after(chars) is some(:fraction) }
  } by {
    fraction_is_read(notation, chars, at)
  }
}

proof fn prefix_begins(notation: Notation, chars: [Char], size: Int) {
  require 0 <= size <= chars.size, notation.begins_number(chars)
  claim notation.begins_number(chars[..size])

  if size < chars.size { prefix_begins(notation, chars[..chars.size - 1], size) }
}

pub proof fn number_prefix_begins(notation: Notation, number: [Char], size: Int) {
  require 0 <= size <= number.size, notation.is_number(number)
  claim notation.begins_number(number[..size])

  steps_accept_numbers(notation, number)
  prefix_begins(notation, number, size)
}

pub proof fn number_begins_visibly(notation: Notation, chars: [Char]) {
  require chars.size > 0, notation.begins_number(chars)
  claim notation.digits.has(chars[0]) or chars[0] == notation.mark
}

pub proof fn number_ends_with_digit(notation: Notation, chars: [Char]) {
  require notation.is_number(chars)
  claim chars.size > 0
    and notation.digits.has(chars[chars.size - 1])
    and notation.begins_number(chars)

  steps_accept_numbers(notation, chars)
}

// Returns `chars` with enough digits added to make it a number. A group can be one too long to be
// the last, and then it takes a separator as well.
pub spec fn Notation.finished(self, chars: [Char]) -> [Char] {
  match @place_after(chars) {
    some(:group(count)) if count <= @last_group_size => chars + @zeros(@last_group_size - count)
    some(:group(count)) => chars
      + @zeros(@group_size - count)
      + [@separators.first() else @mark]
      + @zeros(@last_group_size)
    some(:start) | some(:after_mark) => chars + @zeros(1)
    else => chars
  }
}

// Returns a number that begins with this one, and is more than just digits.
pub spec fn Notation.with_punctuation(self, number: [Char]) -> [Char] {
  claim number.is_prefix_of(result) and not @all_digits(result)
  claim if @is_number(number) { @is_number(result) }

  if @all_digits(number) { number + [@mark, @digits[0]] } else { number }
}

spec fn Notation.zeros(self, count: Int) -> [Char] {
  claim result.size == max(count, 0) and @all_digits(result)

  if count <= 0 { [] } else { @zeros(count - 1) + [@digits[0]] }
}

pub proof fn beginning_can_finish(notation: Notation, chars: [Char]) {
  require notation.begins_number(chars)
  claim chars.is_prefix_of(notation.finished(chars))
    and notation.is_number(notation.finished(chars))

  place_describes(notation, chars)
}

pub proof fn number_has_nothing_else(notation: Notation, chars: [Char]) {
  require notation.begins_number(chars)
  claim every c in chars {
    notation.digits.has(c) or c == notation.mark or notation.separators.has(c)
  }

  if chars.size > 0 { number_has_nothing_else(notation, chars[..chars.size - 1]) }
}

pub proof fn number_has_one_mark(notation: Notation, chars: [Char], at: Int) {
  require notation.is_number(chars), 0 <= at < chars.size, chars[at] == notation.mark
  claim chars.find(notation.mark) == at and notation.has_mark_at(chars, at)

  prove every k in 0..chars.size {
    if notation.is_whole(chars[..k]) { not chars[..k].has(notation.mark) }
  } by {
    whole_has_no_mark(notation, chars[..k])
  }
}

proof fn whole_has_no_mark(notation: Notation, chars: [Char]) {
  require notation.is_whole(chars)
  claim not chars.has(notation.mark)

  if not notation.all_digits(chars) {
    groups_have_no_mark(notation, chars[..chars.size - notation.last_group_size - 1])
  }
}

proof fn groups_have_no_mark(notation: Notation, chars: [Char]) {
  require notation.is_leading_groups(chars)
  claim not chars.has(notation.mark)

  if chars.size > notation.group_size {
    groups_have_no_mark(notation, chars[..chars.size - notation.group_size - 1])
  }
}

proof fn each_digit_counts(notation: Notation, chars: [Char]) {
  require notation.all_digits(chars)
  claim notation.digits_in(chars).size == chars.size
}

// The last group adds its own digits to those that follow an earlier place.
proof fn last_group_counts(notation: Notation, chars: [Char], size: Int, at: Int) {
  require notation.ends_with_group(chars, size),
    0 <= at < chars.size,
    not notation.digits.has(chars[at])

  spec cut = chars.size - size - 1
  claim at <= cut
    and notation.digits_in(chars[at..]).size == notation.digits_in(chars[at..cut]).size + size

  each_digit_counts(notation, chars[cut + 1..])
  prove chars[at..] == chars[at..cut] + [chars[cut]] + chars[cut + 1..]
}

proof fn leading_groups_are_full(notation: Notation, chars: [Char], at: Int) {
  require notation.is_leading_groups(chars),
    0 <= at < chars.size,
    not notation.digits.has(chars[at])
  claim notation.separators.has(chars[at])
    and notation.digits_in(chars[at..]).size % notation.group_size == 0

  cut = chars.size - notation.group_size - 1
  last_group_counts(notation, chars, notation.group_size, at)
  if at < cut { leading_groups_are_full(notation, chars[..cut], at) }
}

proof fn groups_are_full(notation: Notation, whole: [Char], at: Int) {
  require notation.is_whole(whole), 0 <= at < whole.size, not notation.digits.has(whole[at])

  spec after = notation.digits_in(whole[at..]).size - notation.last_group_size
  claim notation.separators.has(whole[at]) and after >= 0 and after % notation.group_size == 0

  cut = whole.size - notation.last_group_size - 1
  last_group_counts(notation, whole, notation.last_group_size, at)
  if at < cut { leading_groups_are_full(notation, whole[..cut], at) }
}

pub proof fn separator_is_placed(notation: Notation, chars: [Char], number: Number, at: Int) {
  require notation.is_number(chars), notation.has_digits_of(number, chars)
  require 0 <= at < chars.size, not notation.digits.has(chars[at]), chars[at] != notation.mark

  spec after = number.whole.size - notation.digits_in(chars[..at]).size - notation.last_group_size
  claim notation.separators.has(chars[at]) and after >= 0 and after % notation.group_size == 0

  end = chars.find(notation.mark) else chars.size
  if end < chars.size { number_has_one_mark(notation, chars, end) }
  whole = chars[..end]
  prove notation.is_whole(whole) and at < end
  groups_are_full(notation, whole, at)
  prove notation.digits_in(whole)
    == notation.digits_in(chars[..at]) + notation.digits_in(whole[at..])
}
