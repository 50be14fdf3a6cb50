// Shows that a dash leaves a whole number's amount as it was, and is never taken for a minus.

part of conventions

// The last digit of the text ends the number, which then has no mark if it has no fraction.
proof fn whole_number_ends_at(
  conventions: Conventions,
  grammar: Grammar,
  chars: [Char],
  layout: Layout,
  amount: Amount,
  at: Int,
) {
  require conventions.reads(grammar, chars, layout, amount)
  require conventions.can_take_dash(chars, at, amount)
  claim layout.end == at and layout.dash is none
  claim not chars[layout.start..layout.end].has(layout.notation.mark)

  number = chars[layout.start..layout.end]
  number_ends_with_digit(layout.notation, number)
  digits_are_listed(conventions, layout.notation)

  frame_has_no_digits(conventions, layout.frame)
  dash_has_no_digits(conventions, grammar, layout.dash)
  if number.find(layout.notation.mark) is some(mark_at) {
    prove layout.notation.digits_in(number[mark_at..]).size > 0
  }
}

internal proof fn meaning_takes_dash(
  conventions: Conventions,
  grammar: Grammar,
  chars: [Char],
  amount: Amount,
  at: Int,
  dash: Text,
) {
  require conventions.is_clear(),
    conventions.is_followed_by(grammar),
    grammar.can_mean(chars, amount)
  require conventions.can_take_dash(chars, at, amount), conventions.dashes.has(dash)

  spec marked = [conventions.decimal_mark] + dash.char_list()
  spec is_meant = grammar.can_mean(chars[..at] + marked + chars[at..], amount)
  claim is_meant

  prove every layout: Layout {
    if conventions.reads(grammar, chars, layout, amount) { is_meant }
  } by {
    whole_number_ends_at(conventions, grammar, chars, layout, amount, at)
    layout_takes_dash(grammar, chars, layout, amount, dash.char_list())
  }
}

// A number with no whole part starts at its mark, and no other mark has a digit right after it.
proof fn fraction_starts_at(
  conventions: Conventions,
  grammar: Grammar,
  chars: [Char],
  layout: Layout,
  amount: Amount,
  at: Int,
) {
  require conventions.reads(grammar, chars, layout, amount), amount.number.whole.size == 0
  require 0 <= at < chars.size - 1, chars[at] == conventions.decimal_mark
  require conventions.all_digits().has(chars[at + 1])
  claim layout.start == at

  number = chars[layout.start..layout.end]
  number_ends_with_digit(layout.notation, number)
  number_begins_visibly(layout.notation, number)
  prove number[0] == layout.notation.mark

  frame_has_no_digits(conventions, layout.frame)
  layout_is_spelled(grammar, chars, layout)
  dash_has_no_digits(conventions, grammar, layout.dash)
  prove every c in chars[..layout.start] { not conventions.all_digits().has(c) }
  prove every c in chars[layout.end..] { not conventions.all_digits().has(c) }
  prove layout.start <= at and at + 1 < layout.end
  number_has_one_mark(layout.notation, number, at - layout.start)
}

internal proof fn meaning_has_no_leading_dash(
  conventions: Conventions,
  grammar: Grammar,
  chars: [Char],
  amount: Amount,
  at: Int,
) {
  require conventions.is_clear(),
    conventions.is_followed_by(grammar),
    grammar.can_mean(chars, amount)
  require conventions.dashes.size > 0, amount.number.whole.size == 0

  spec leads = conventions.has_dash_lookalike_before_fraction(chars, at)
  claim not leads

  prove every layout: Layout {
    if conventions.reads(grammar, chars, layout, amount) { not leads }
  } by {
    if leads {
      fraction_starts_at(conventions, grammar, chars, layout, amount, at)
    }
  }
}

// The strokes begin with a dash, and stop before the closing does.
proof fn closing_is_after_strokes(
  conventions: Conventions,
  grammar: Grammar,
  chars: [Char],
  layout: Layout,
  amount: Amount,
  at: Int,
  end: Int,
) {
  require conventions.reads(grammar, chars, layout, amount)
  require conventions.has_strokes_for_fraction(chars, at, end)

  spec typed = grammar.as_typed(layout.dash)
  claim layout.end == at
  claim without_blanks(chars[end..]) == typed[min(end - at, typed.size)..] + layout.frame.after

  number_ends_with_digit(layout.notation, chars[layout.start..layout.end])
  digits_are_listed(conventions, layout.notation)
  frame_has_no_digits(conventions, layout.frame)
  layout_is_spelled(grammar, chars, layout)
  dash_has_no_digits(conventions, grammar, layout.dash)
  prove every c in chars[layout.end..] { not conventions.all_digits().has(c) }
  prove layout.end == at and layout.dash is not none

  dash_end = at + typed.size
  prove without_blanks(chars[dash_end..]) == layout.frame.after

  // Any stroke past the dash would start the closing, and none can.
  if end > dash_end {
    strokes = without_blanks(chars[dash_end..end])
    prove layout.frame.after == strokes + without_blanks(chars[end..])
    prove every c in strokes { conventions.is_stroke(c) }
    prove if layout.frame.after.first() is some(c) { not conventions.is_stroke(c) }
  }
}

internal proof fn meaning_is_not_in_strokes(
  conventions: Conventions,
  grammar: Grammar,
  chars: [Char],
  amount: Amount,
  at: Int,
  end: Int,
) {
  require conventions.is_clear(),
    conventions.is_followed_by(grammar),
    grammar.can_mean(chars, amount)
  require conventions.has_strokes_for_fraction(chars, at, end)

  spec rest = chars[..at] + chars[end..]
  spec is_shown = conventions.shows_sign_and_unit(rest, amount)
  claim is_shown

  prove every layout: Layout {
    if conventions.reads(grammar, chars, layout, amount) { is_shown }
  } by {
    closing_is_after_strokes(conventions, grammar, chars, layout, amount, at, end)
    number = chars[layout.start..at]
    typed = grammar.as_typed(layout.dash)
    inside = without_blanks(number) + typed[min(end - at, typed.size)..]
    frame_was_typed(conventions, layout.frame, inside, rest, amount)
  }
}
