// Shows what an amount has to do with its text, in terms of the caller's own conventions.

part of conventions

// Whether a grammar that was made from the conventions finds this amount in the text, by this
// layout.
spec fn Conventions.reads(
  self,
  grammar: Grammar,
  chars: [Char],
  layout: Layout,
  amount: Amount,
) -> Bool {
  @is_clear()
    and @is_followed_by(grammar)
    and grammar.fits(chars, layout)
    and layout.gives(chars, amount)
}

// A character of a number is a digit to the conventions just if it is to the number's own notation.
proof fn digit_is_the_same(conventions: Conventions, notation: Notation, c: Char) {
  require conventions.has_clear_numbers(), conventions.allows_notation(notation)
  require notation.digits.has(c) or c == notation.mark or notation.separators.has(c)
  claim conventions.digit_value(c) == notation.digits.find(c)

  joined_repeats(conventions.all_digits(), [conventions.decimal_mark])
  if conventions.digits.find_where(digits => notation.digits[..] == digits.char_list()) is some(own)
      and conventions.digits.find_where(digits => digits.char_list().has(c)) is some(first) {
    prove conventions.all_digits().has(c)
    prove notation.digits.has(c)
    if first < own { digit_sets_are_apart(conventions.digits, first, own, c) }
    prove first == own
  }
}

proof fn affix_has_no_digits(conventions: Conventions, affix: [Char], chars: [Char]) {
  require conventions.has_clear_numbers(), without_blanks(chars) == affix
  require every c in conventions.all_digits() { not affix.has(c) }
  claim conventions.digits_in(chars).size == 0

  prove every c in chars { not conventions.all_digits().has(c) }
  prove every c in chars { conventions.digit_value(c) is none }
}

proof fn digits_are_joined(conventions: Conventions, chars: [Char], at: Int) {
  require 0 <= at <= chars.size
  claim conventions.digits_in(chars)
    == conventions.digits_in(chars[..at]) + conventions.digits_in(chars[at..])
}

proof fn number_digits_are_the_same(conventions: Conventions, notation: Notation, chars: [Char]) {
  require conventions.has_clear_numbers(), conventions.allows_notation(notation)
  require every c in chars {
    notation.digits.has(c) or c == notation.mark or notation.separators.has(c)
  }

  claim conventions.digits_in(chars) == notation.digits_in(chars)

  prove every c in chars { conventions.digit_value(c) == notation.digits.find(c) } by {
    digit_is_the_same(conventions, notation, c)
  }
}

// Wherever the number is cut, the text has just the number's digits on each side.
proof fn digits_are_in_number(
  conventions: Conventions,
  grammar: Grammar,
  chars: [Char],
  layout: Layout,
  amount: Amount,
  at: Int,
) {
  require conventions.reads(grammar, chars, layout, amount), layout.start <= at <= layout.end
  claim conventions.digits_in(chars[..at]) == layout.notation.digits_in(chars[layout.start..at])
  claim conventions.digits_in(chars[at..]) == layout.notation.digits_in(chars[at..layout.end])

  number = chars[layout.start..layout.end]
  number_ends_with_digit(layout.notation, number)
  number_has_nothing_else(layout.notation, number)
  frame_has_no_digits(conventions, layout.frame)
  affix_has_no_digits(conventions, layout.frame.before, chars[..layout.start])
  affix_has_no_digits(conventions, layout.frame.after, chars[layout.end..])
  number_digits_are_the_same(conventions, layout.notation, chars[layout.start..at])
  number_digits_are_the_same(conventions, layout.notation, chars[at..layout.end])
  digits_are_joined(conventions, chars[..at], layout.start)
  digits_are_joined(conventions, chars[at..], layout.end - at)
}

proof fn layout_has_all_digits(
  conventions: Conventions,
  grammar: Grammar,
  chars: [Char],
  layout: Layout,
  amount: Amount,
) {
  require conventions.reads(grammar, chars, layout, amount)

  spec digits = amount.number.whole.bytes + amount.number.fraction.bytes
  claim digits == conventions.digits_in(chars) and digits.size > 0

  number_ends_with_digit(layout.notation, chars[layout.start..layout.end])
  digits_are_in_number(conventions, grammar, chars, layout, amount, layout.end)
  digits_are_joined(conventions, chars, layout.end)
  prove digits == layout.notation.digits_in(chars[layout.start..layout.end])
}

internal proof fn meaning_has_all_digits(
  conventions: Conventions,
  grammar: Grammar,
  chars: [Char],
  amount: Amount,
) {
  require conventions.is_clear(),
    conventions.is_followed_by(grammar),
    grammar.can_mean(chars, amount)

  spec digits = amount.number.whole.bytes + amount.number.fraction.bytes
  claim digits == conventions.digits_in(chars) and digits.size > 0

  prove every layout: Layout {
    if conventions.reads(grammar, chars, layout, amount) {
      digits == conventions.digits_in(chars) and digits.size > 0
    }
  } by {
    layout_has_all_digits(conventions, grammar, chars, layout, amount)
  }
}

proof fn digits_surround_number(
  conventions: Conventions,
  grammar: Grammar,
  chars: [Char],
  layout: Layout,
  amount: Amount,
  at: Int,
) {
  require conventions.reads(grammar, chars, layout, amount),
    conventions.is_between_digits(chars, at)
  claim layout.start <= at < layout.end

  if at < layout.start {
    digits_are_in_number(conventions, grammar, chars, layout, amount, layout.start)
    digits_are_joined(conventions, chars[..layout.start], at)
  } else if at >= layout.end {
    digits_are_in_number(conventions, grammar, chars, layout, amount, layout.end)
    digits_are_joined(conventions, chars[layout.end..], at - layout.end)
  }
}

proof fn mark_divides(
  conventions: Conventions,
  grammar: Grammar,
  chars: [Char],
  layout: Layout,
  amount: Amount,
  at: Int,
) {
  require conventions.reads(grammar, chars, layout, amount)
  require layout.start <= at < layout.end, chars[at] == conventions.decimal_mark
  claim conventions.divides_at(chars, at, amount.number)

  number_has_one_mark(layout.notation, chars[layout.start..layout.end], at - layout.start)
  digits_are_in_number(conventions, grammar, chars, layout, amount, at)
}

proof fn layout_is_divided_by_mark(
  conventions: Conventions,
  grammar: Grammar,
  chars: [Char],
  layout: Layout,
  amount: Amount,
) {
  require conventions.reads(grammar, chars, layout, amount)
  claim conventions.is_divided_by_mark(chars, amount.number)

  if chars[layout.start..layout.end].find(conventions.decimal_mark) is some(at) {
    mark_divides(conventions, grammar, chars, layout, amount, layout.start + at)
  }

  prove every at in 0..chars.size {
    if chars[at] == conventions.decimal_mark and conventions.is_between_digits(chars, at) {
      conventions.divides_at(chars, at, amount.number)
    }
  } by {
    digits_surround_number(conventions, grammar, chars, layout, amount, at)
    mark_divides(conventions, grammar, chars, layout, amount, at)
  }
}

internal proof fn meaning_is_divided_by_mark(
  conventions: Conventions,
  grammar: Grammar,
  chars: [Char],
  amount: Amount,
) {
  require conventions.is_clear(),
    conventions.is_followed_by(grammar),
    grammar.can_mean(chars, amount)
  claim conventions.is_divided_by_mark(chars, amount.number)

  prove every layout: Layout {
    if conventions.reads(grammar, chars, layout, amount) {
      conventions.is_divided_by_mark(chars, amount.number)
    }
  } by {
    layout_is_divided_by_mark(conventions, grammar, chars, layout, amount)
  }
}

proof fn layout_has_whole_groups(
  conventions: Conventions,
  grammar: Grammar,
  chars: [Char],
  layout: Layout,
  amount: Amount,
  at: Int,
) {
  require conventions.reads(grammar, chars, layout, amount)
  require conventions.is_between_digits(chars, at), chars[at] != conventions.decimal_mark
  claim conventions.can_separate(
    chars[at],
    amount.number.whole.size - conventions.digits_in(chars[..at]).size,
  )

  digits_surround_number(conventions, grammar, chars, layout, amount, at)
  digits_are_in_number(conventions, grammar, chars, layout, amount, at)
  if layout.notation.digits.has(chars[at]) {
    digit_is_the_same(conventions, layout.notation, chars[at])
  }

  separator_is_placed(
    layout.notation,
    chars[layout.start..layout.end],
    amount.number,
    at - layout.start,
  )
}

internal proof fn meaning_has_whole_groups(
  conventions: Conventions,
  grammar: Grammar,
  chars: [Char],
  amount: Amount,
  at: Int,
) {
  require conventions.is_clear(),
    conventions.is_followed_by(grammar),
    grammar.can_mean(chars, amount)
  require conventions.is_between_digits(chars, at), chars[at] != conventions.decimal_mark

  spec after = amount.number.whole.size - conventions.digits_in(chars[..at]).size
  claim conventions.can_separate(chars[at], after)

  prove every layout: Layout {
    if conventions.reads(grammar, chars, layout, amount) {
      conventions.can_separate(chars[at], after)
    }
  } by {
    layout_has_whole_groups(conventions, grammar, chars, layout, amount, at)
  }
}
