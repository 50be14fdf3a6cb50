// Shows what an amount has to do with its text, in terms of the caller's own conventions.

part of conventions

// Whether a grammar that was made from the conventions finds this amount in the text, by this
// layout.
spec fn Conventions.reads(
  self,
  grammar: Grammar,
  chars: [Char],
  layout: Layout,
  amount: Amount,
) -> Bool {
  @is_clear()
    and @is_followed_by(grammar)
    and grammar.fits(chars, layout)
    and layout.gives(chars, amount)
}

proof fn digits_are_listed(conventions: Conventions, notation: Notation) {
  require conventions.allows_notation(notation)
  claim every c in notation.digits { conventions.all_digits().has(c) }
}

// A character of a number is a digit to the conventions just if it is to the number's own notation.
proof fn digit_is_the_same(conventions: Conventions, notation: Notation, c: Char) {
  require conventions.has_clear_numbers(), conventions.allows_notation(notation)
  require notation.digits.has(c) or c == notation.mark or notation.separators.has(c)
  claim conventions.digit_value(c) == notation.digits.find(c)

  if conventions.digits.find_where(digits => notation.digits[..] == digits.char_list()) is some(own)
      and conventions.digits.find_where(digits => digits.char_list().has(c)) is some(first) {
    prove conventions.all_digits().has(c)
    prove notation.digits.has(c)
    if first < own { digit_sets_are_apart(conventions.digits, first, own, c) }
  }
}

proof fn affix_has_no_digits(conventions: Conventions, affix: [Char], chars: [Char]) {
  require conventions.has_clear_numbers(), without_blanks(chars) == affix
  require every c in conventions.all_digits() { not affix.has(c) }
  claim conventions.digits_in(chars).size == 0

  prove every c in chars { not conventions.all_digits().has(c) }
}

proof fn dash_has_no_digits(conventions: Conventions, grammar: Grammar, dash: List<Char>?) {
  require conventions.has_clear_numbers(), conventions.has_clear_dashes()
  require conventions.is_followed_by(grammar), grammar.is_listed(dash)
  claim every c in conventions.all_digits() { not grammar.as_typed(dash).has(c) }
}

proof fn digits_are_joined(conventions: Conventions, chars: [Char], at: Int) {
  require 0 <= at <= chars.size
  claim conventions.digits_in(chars)
    == conventions.digits_in(chars[..at]) + conventions.digits_in(chars[at..])
}

internal proof fn digit_has_own_value(conventions: Conventions, chars: [Char], at: Int) {
  require conventions.is_clear(), 0 <= at < chars.size, conventions.all_digits().has(chars[at])
  claim if own_value(chars[at]) is some(value) {
    conventions.digits_in(chars).get(conventions.digits_in(chars[..at]).size) == "0123456789"[value]
  }

  prove conventions.digit_value(chars[at]) is some(listed)
    and (own_value(chars[at]) else listed) == listed

  digits_are_joined(conventions, chars, at)
}

proof fn number_digits_are_the_same(conventions: Conventions, notation: Notation, chars: [Char]) {
  require conventions.has_clear_numbers(), conventions.allows_notation(notation)
  require every c in chars {
    notation.digits.has(c) or c == notation.mark or notation.separators.has(c)
  }

  claim conventions.digits_in(chars) == notation.digits_in(chars)

  prove every c in chars { conventions.digit_value(c) == notation.digits.find(c) } by {
    digit_is_the_same(conventions, notation, c)
  }
}

// Wherever the number is cut, the text has just the number's digits on each side.
proof fn digits_are_in_number(
  conventions: Conventions,
  grammar: Grammar,
  chars: [Char],
  layout: Layout,
  amount: Amount,
  at: Int,
) {
  require conventions.reads(grammar, chars, layout, amount), layout.start <= at <= layout.end
  claim conventions.digits_in(chars[..at]) == layout.notation.digits_in(chars[layout.start..at])
  claim conventions.digits_in(chars[at..]) == layout.notation.digits_in(chars[at..layout.end])

  number = chars[layout.start..layout.end]
  number_ends_with_digit(layout.notation, number)
  number_has_nothing_else(layout.notation, number)
  frame_has_no_digits(conventions, layout.frame)
  affix_has_no_digits(conventions, layout.frame.before, chars[..layout.start])
  layout_is_spelled(grammar, chars, layout)
  dash_has_no_digits(conventions, grammar, layout.dash)
  affix_has_no_digits(
    conventions,
    grammar.as_typed(layout.dash) + layout.frame.after,
    chars[layout.end..],
  )
  number_digits_are_the_same(conventions, layout.notation, chars[layout.start..at])

  // The same goes for the rest of the number.
  number_digits_are_the_same(conventions, layout.notation, chars[at..layout.end])
  digits_are_joined(conventions, chars[..at], layout.start)
  digits_are_joined(conventions, chars[at..], layout.end - at)
}

proof fn layout_has_all_digits(
  conventions: Conventions,
  grammar: Grammar,
  chars: [Char],
  layout: Layout,
  amount: Amount,
) {
  require conventions.reads(grammar, chars, layout, amount)

  spec digits = amount.number.whole.bytes + amount.number.fraction.bytes
  claim digits == conventions.digits_in(chars) and digits.size > 0

  number_ends_with_digit(layout.notation, chars[layout.start..layout.end])
  digits_are_in_number(conventions, grammar, chars, layout, amount, layout.end)
  digits_are_joined(conventions, chars, layout.end)
}

internal proof fn meaning_has_all_digits(
  conventions: Conventions,
  grammar: Grammar,
  chars: [Char],
  amount: Amount,
) {
  require conventions.is_clear(),
    conventions.is_followed_by(grammar),
    grammar.can_mean(chars, amount)

  spec digits = amount.number.whole.bytes + amount.number.fraction.bytes
  claim digits == conventions.digits_in(chars) and digits.size > 0

  prove every layout: Layout {
    if conventions.reads(grammar, chars, layout, amount) {
      digits == conventions.digits_in(chars) and digits.size > 0
    }
  } by {
    layout_has_all_digits(conventions, grammar, chars, layout, amount)
  }
}

proof fn digits_surround_number(
  conventions: Conventions,
  grammar: Grammar,
  chars: [Char],
  layout: Layout,
  amount: Amount,
  at: Int,
) {
  require conventions.reads(grammar, chars, layout, amount),
    conventions.is_between_digits(chars, at)
  claim layout.start <= at < layout.end

  if at < layout.start {
    digits_are_in_number(conventions, grammar, chars, layout, amount, layout.start)
    digits_are_joined(conventions, chars[..layout.start], at)
  } else if at >= layout.end {
    digits_are_in_number(conventions, grammar, chars, layout, amount, layout.end)
    digits_are_joined(conventions, chars[layout.end..], at - layout.end)
  }
}

spec fn Conventions.is_more_than_punctuation(self, affix: [Char]) -> Bool {
  affix.size == 0 or any c in affix { c != @decimal_mark and not @is_separator(c) }
}

proof fn opening_is_not_punctuation(conventions: Conventions, frame: Frame) {
  require conventions.has_clear_signs(),
    conventions.has_clear_symbols(),
    conventions.allows_frame(frame)
  claim conventions.is_more_than_punctuation(frame.before)
}

proof fn separator_has_notation(
  conventions: Conventions,
  grammar: Grammar,
  notation: Notation,
  c: Char,
) {
  require conventions.has_clear_numbers(), conventions.has_just_notations(grammar.notations)
  require grammar.notations.has(notation), conventions.is_separator(c), not is_blank(c)
  claim any other in grammar.notations { other.separators.has(c) }

  prove conventions.allows_notation(Notation { ..notation, separators: [c] })
}

proof fn leading_point_is_in_number(
  conventions: Conventions,
  grammar: Grammar,
  chars: [Char],
  layout: Layout,
  amount: Amount,
  at: Int,
) {
  require conventions.reads(grammar, chars, layout, amount)
  require conventions.leads_digits(chars, at)
  require chars[at] == conventions.decimal_mark or conventions.has_leading_separator(chars, at)
  claim layout.start <= at < layout.end

  frame_has_no_digits(conventions, layout.frame)
  prove if at + 1 < layout.start { layout.frame.before.has(chars[at + 1]) }

  if conventions.has_leading_separator(chars, at) {
    separator_has_notation(conventions, grammar, layout.notation, chars[at])
  }

  opening_is_not_punctuation(conventions, layout.frame)
  prove if layout.start == 1 and at == 0 { layout.frame.before == [chars[0]] }
}

proof fn mark_divides(
  conventions: Conventions,
  grammar: Grammar,
  chars: [Char],
  layout: Layout,
  amount: Amount,
  at: Int,
) {
  require conventions.reads(grammar, chars, layout, amount)
  require layout.start <= at < layout.end, chars[at] == conventions.decimal_mark
  claim conventions.divides_at(chars, at, amount.number)

  number_has_one_mark(layout.notation, chars[layout.start..layout.end], at - layout.start)
  digits_are_in_number(conventions, grammar, chars, layout, amount, at)
}

proof fn layout_is_divided_by_mark(
  conventions: Conventions,
  grammar: Grammar,
  chars: [Char],
  layout: Layout,
  amount: Amount,
) {
  require conventions.reads(grammar, chars, layout, amount)
  claim conventions.is_divided_by_mark(chars, amount.number)

  if chars[layout.start..layout.end].find(conventions.decimal_mark) is some(at) {
    mark_divides(conventions, grammar, chars, layout, amount, layout.start + at)
  }

  prove every at in 0..chars.size {
    if chars[at] == conventions.decimal_mark
        and (conventions.is_between_digits(chars, at) or conventions.leads_digits(chars, at)) {
      conventions.divides_at(chars, at, amount.number)
    }
  } by {
    if conventions.leads_digits(chars, at) {
      leading_point_is_in_number(conventions, grammar, chars, layout, amount, at)
    } else {
      digits_surround_number(conventions, grammar, chars, layout, amount, at)
    }

    // Either way the mark is inside the number, so it's the one that divides it.
    mark_divides(conventions, grammar, chars, layout, amount, at)
  }
}

internal proof fn meaning_is_divided_by_mark(
  conventions: Conventions,
  grammar: Grammar,
  chars: [Char],
  amount: Amount,
) {
  require conventions.is_clear(),
    conventions.is_followed_by(grammar),
    grammar.can_mean(chars, amount)
  claim conventions.is_divided_by_mark(chars, amount.number)

  prove every layout: Layout {
    if conventions.reads(grammar, chars, layout, amount) {
      conventions.is_divided_by_mark(chars, amount.number)
    }
  } by {
    layout_is_divided_by_mark(conventions, grammar, chars, layout, amount)
  }
}

proof fn layout_has_whole_groups(
  conventions: Conventions,
  grammar: Grammar,
  chars: [Char],
  layout: Layout,
  amount: Amount,
  at: Int,
) {
  require conventions.reads(grammar, chars, layout, amount)
  require conventions.is_between_digits(chars, at), chars[at] != conventions.decimal_mark
  claim conventions.can_separate(
    chars[at],
    amount.number.whole.size - conventions.digits_in(chars[..at]).size,
  )

  digits_surround_number(conventions, grammar, chars, layout, amount, at)
  digits_are_in_number(conventions, grammar, chars, layout, amount, at)
  if layout.notation.digits.has(chars[at]) {
    digit_is_the_same(conventions, layout.notation, chars[at])
  }

  separator_is_placed(
    layout.notation,
    chars[layout.start..layout.end],
    amount.number,
    at - layout.start,
  )
}

internal proof fn meaning_has_whole_groups(
  conventions: Conventions,
  grammar: Grammar,
  chars: [Char],
  amount: Amount,
  at: Int,
) {
  require conventions.is_clear(),
    conventions.is_followed_by(grammar),
    grammar.can_mean(chars, amount)
  require conventions.is_between_digits(chars, at), chars[at] != conventions.decimal_mark

  spec after = amount.number.whole.size - conventions.digits_in(chars[..at]).size
  claim conventions.can_separate(chars[at], after)

  prove every layout: Layout {
    if conventions.reads(grammar, chars, layout, amount) {
      conventions.can_separate(chars[at], after)
    }
  } by {
    layout_has_whole_groups(conventions, grammar, chars, layout, amount, at)
  }
}

// It would be inside the number, right after a space. But a number keeps to one separator.
proof fn layout_has_no_leading_separator(
  conventions: Conventions,
  grammar: Grammar,
  chars: [Char],
  layout: Layout,
  amount: Amount,
  at: Int,
) {
  require conventions.reads(grammar, chars, layout, amount)
  claim not conventions.has_leading_separator(chars, at)

  if conventions.has_leading_separator(chars, at) {
    number = chars[layout.start..layout.end]
    leading_point_is_in_number(conventions, grammar, chars, layout, amount, at)
    number_ends_with_digit(layout.notation, number)
    number_begins_visibly(layout.notation, number)
    number_has_nothing_else(layout.notation, number)
    digits_are_listed(conventions, layout.notation)
  }
}

internal proof fn meaning_has_no_leading_separator(
  conventions: Conventions,
  grammar: Grammar,
  chars: [Char],
  amount: Amount,
  at: Int,
) {
  require conventions.is_clear(),
    conventions.is_followed_by(grammar),
    grammar.can_mean(chars, amount)

  spec leads = conventions.has_leading_separator(chars, at)
  claim not leads

  prove every layout: Layout {
    if conventions.reads(grammar, chars, layout, amount) { not leads }
  } by {
    layout_has_no_leading_separator(conventions, grammar, chars, layout, amount, at)
  }
}

// Whether both sides of the frame are somewhere in `seen`, which has no blanks.
spec fn is_seen(frame: Frame, seen: [Char]) -> Bool {
  is_part_of(frame.before, seen) and is_part_of(frame.after, seen)
}

proof fn nested_are_seen(outer: Frame, inner: Frame, number: [Char], seen: [Char]) {
  require seen == outer.before + inner.before + number + inner.after + outer.after
  claim is_seen(outer, seen) and is_seen(inner, seen)
}

proof fn sign_was_typed(conventions: Conventions, sign: Frame, seen: [Char]) {
  require conventions.allows_sign(sign), is_seen(sign, seen)
  claim not sign.is_negative or any negative in conventions.negatives { negative.appears_in(seen) }
  claim every c in sign.before + sign.after { conventions.is_in_sign(c, sign.is_negative) }
}

proof fn symbol_was_typed(conventions: Conventions, frame: Frame, seen: [Char]) {
  require conventions.allows_symbol(frame), is_seen(frame, seen)
  claim any symbol in conventions.symbols_of(frame.unit) {
    is_part_of(without_blanks(symbol.char_list()), seen)
      and frame.before + frame.after == without_blanks(symbol.char_list())
  }
}

proof fn frame_was_typed(
  conventions: Conventions,
  frame: Frame,
  number: [Char],
  chars: [Char],
  amount: Amount,
) {
  require conventions.allows_frame(frame),
    without_blanks(chars) == frame.before + number + frame.after
  require amount.number.is_negative == frame.is_negative, amount.unit == frame.unit

  spec is_typed = conventions.shows_sign_and_unit(chars, amount)
    and every c in frame.before + frame.after { conventions.accounts_for(c, amount) }
  claim is_typed

  seen = without_blanks(chars)
  if conventions.allows_sign(frame) {
    nested_are_seen(frame, Frame { before: [], after: [], is_negative: false }, number, seen)
  } else {
    prove every sign: Frame {
      every symbol: Frame {
        if conventions.allows_sign(sign)
            and conventions.allows_symbol(symbol)
            and combines(frame, sign, symbol) {
          is_typed
        }
      }
    } by {
      // The sign is either outside the symbol or inside it.
      if frame.before == sign.before + symbol.before and frame.after == symbol.after + sign.after {
        nested_are_seen(sign, symbol, number, seen)
      } else {
        nested_are_seen(symbol, sign, number, seen)
      }

      sign_was_typed(conventions, sign, seen)
      symbol_was_typed(conventions, symbol, seen)
    }
  }
}

proof fn layout_was_typed(
  conventions: Conventions,
  grammar: Grammar,
  chars: [Char],
  layout: Layout,
  amount: Amount,
) {
  require conventions.reads(grammar, chars, layout, amount)
  claim conventions.shows_sign_and_unit(chars, amount)
  claim conventions.accounts_for_all(chars, amount)

  number = chars[layout.start..layout.end]
  typed = grammar.as_typed(layout.dash)
  layout_is_spelled(grammar, chars, layout)
  prove chars == chars[..layout.start] + number + chars[layout.end..]
  frame_was_typed(conventions, layout.frame, without_blanks(number) + typed, chars, amount)
  number_ends_with_digit(layout.notation, number)
  number_has_nothing_else(layout.notation, number)
  digits_are_listed(conventions, layout.notation)
  prove every c in number { conventions.accounts_for(c, amount) }

  tail = chars[layout.end + typed.size..]
  prove without_blanks(tail) == layout.frame.after
  prove every c in tail { conventions.accounts_for(c, amount) }
  prove every c in chars[..layout.start] { conventions.accounts_for(c, amount) }
  prove every c in chars[..layout.end] + tail { conventions.accounts_for(c, amount) }
  if layout.dash is not none {
    prove conventions.accounts_for_rest(chars, layout.end, typed, amount)
  } else {
    prove chars == chars[..layout.end] + tail
  }
}

internal proof fn meaning_was_typed(
  conventions: Conventions,
  grammar: Grammar,
  chars: [Char],
  amount: Amount,
) {
  require conventions.is_clear(),
    conventions.is_followed_by(grammar),
    grammar.can_mean(chars, amount)

  spec is_typed =
    conventions.shows_sign_and_unit(chars, amount) and conventions.accounts_for_all(chars, amount)
  claim is_typed

  prove every layout: Layout {
    if conventions.reads(grammar, chars, layout, amount) { is_typed }
  } by {
    layout_was_typed(conventions, grammar, chars, layout, amount)
  }
}

internal proof fn meaning_is_shown(
  conventions: Conventions,
  grammar: Grammar,
  chars: [Char],
  amount: Amount,
) {
  require conventions.is_clear(),
    conventions.is_followed_by(grammar),
    grammar.can_mean(chars, amount)

  spec is_shown = grammar.can_mean(without_direction_marks(chars), amount)
  claim is_shown

  prove every layout: Layout {
    if conventions.reads(grammar, chars, layout, amount) { is_shown }
  } by {
    layout_is_shown(grammar, chars, layout, amount)
  }
}
