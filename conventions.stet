// How a caller describes a region's amounts, and the checks that the description has one meaning.

import unicode
import ./blanks { is_blank, spaces }
import ./notation { GroupSize, Notation }

pub data Conventions {
  // There's no default, since a wrong one would be off by a thousand.
  decimal_mark: Char,
  grouping: Grouping? = none,
  // Each is ten digits, from zero to nine. A number can use any one of them.
  digits: List<Text> = ["0123456789"],
}

// Groups are optional in a number, but one that has any separators must have them all.
pub data Grouping {
  separators: List<Char>,  // A number can use any one of them.
  size: Int = 3,
  last_size: Int? = none,  // of the group just before the decimal mark, if it isn't `size`
}

pub type ConventionsError =
  | no_digits
  | not_zero_to_nine(Text)
  | no_separators
  | bad_group_size(Int)
  | blank(Char)
  | used_twice(Char)

pub ConventionsError is Shown {
  fn text(self) -> Text {
    match self {
      :no_digits => "the conventions have no digits"
      :not_zero_to_nine(digits) => "\"{digits}\" isn't the ten digits from zero to nine"
      :no_separators => "the grouping has no separators"
      :bad_group_size(size) => "a group can't have {size} digits"
      :blank(c) => "the blank character U+{Int(c).hex(4).upper_ascii()} can't be used in a number"
      :used_twice(c) => "\"{c}\" has two meanings in a number"
    }
  }
}

// Returns each combination of a set of digits and a separator.
internal fn Conventions.notations(self) -> List<Notation> {
  if @digits.is_empty() { fail ConventionsError.no_digits }
  digit_sets = @digits.map(digits => digit_set(digits))
  separators = if @grouping is some(grouping) { grouping.distinct_separators() } else { [[]] }
  check_roles(digit_sets, @decimal_mark, separators)

  // Without a separator, the sizes are never used.
  size = group_size(@grouping?.size else 1)
  last_size = group_size(@grouping?.last_size else size)
  digit_sets.flat_map(digits => separators.map(spellings => Notation {
    digits,
    mark: @decimal_mark,
    separators: spellings,
    group_size: size,
    last_group_size: last_size,
  }))
}

fn digit_set(text: Str) -> [Char; 10] {
  chars = text.char_list()
  if chars.size != 10 { fail ConventionsError.not_zero_to_nine(text) }

  var digits: [Char; 10] = ['0'; 10]
  for value, c in chars {
    // The keyboard's order, "1234567890", would silently change every amount.
    if unicode.digit_value(c) is some(known) and known != value {
      fail ConventionsError.not_zero_to_nine(text)
    }

    digits[value] = c
  }

  digits
}

fn group_size(size: Int) -> GroupSize {
  GroupSize.of(size) else fail ConventionsError.bad_group_size(size)
}

// Returns each separator once, as the list of characters that count as it.
fn Grouping.distinct_separators(self) -> List<List<Char>> {
  if @separators.is_empty() { fail ConventionsError.no_separators }

  var distinct = List<List<Char>>()
  for c in @separators {
    if is_blank(c) and not spaces.has(c) { fail ConventionsError.blank(c) }
    distinct.push_unique(if spaces.has(c) { spaces } else { [c] })
  }

  distinct
}

// Fails unless each character of a number has just one role.
fn check_roles(digit_sets: [[Char; 10]], mark: Char, separators: [List<Char>]) {
  var used = digit_sets.flat_map(digits => copy digits[..]) + [mark]
  if used.first_where(is_blank) is some(c) { fail ConventionsError.blank(c) }

  for spellings in separators { used.extend(spellings) }
  for at, c in used {
    if used[..at].has(c) { fail ConventionsError.used_twice(c) }
  }
}
