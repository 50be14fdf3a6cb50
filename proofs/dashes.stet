// Shows that a dash can be typed after any whole number, and leaves its amount as it was.

part of conventions

// The last digit of the text ends the number, which then has no mark if it has no fraction.
proof fn whole_number_ends_at(
  conventions: Conventions,
  grammar: Grammar,
  chars: [Char],
  layout: Layout,
  amount: Amount,
  at: Int,
) {
  require conventions.reads(grammar, chars, layout, amount)
  require conventions.can_take_dash(chars, at, amount)
  claim layout.end == at and layout.dash.size == 0
  claim not chars[layout.start..layout.end].has(layout.notation.mark)

  number = chars[layout.start..layout.end]
  number_ends_with_digit(layout.notation, number)
  digits_are_listed(conventions, layout.notation)

  frame_has_no_digits(conventions, layout.frame)
  dash_has_no_digits(conventions, layout.dash)
  prove every c in chars[layout.end..] { not conventions.all_digits().has(c) }
  if number.find(layout.notation.mark) is some(mark_at) {
    prove layout.notation.digits_in(number[mark_at..]).size > 0
  }
}

internal proof fn meaning_takes_dash(
  conventions: Conventions,
  grammar: Grammar,
  chars: [Char],
  amount: Amount,
  at: Int,
  dash: Text,
) {
  require conventions.is_clear(),
    conventions.is_followed_by(grammar),
    grammar.can_mean(chars, amount)
  require conventions.can_take_dash(chars, at, amount), conventions.dashes.has(dash)

  spec marked = [conventions.decimal_mark] + dash.char_list()
  spec is_meant = grammar.can_mean(chars[..at] + marked + chars[at..], amount)
  claim is_meant

  prove every layout: Layout {
    if conventions.reads(grammar, chars, layout, amount) { is_meant }
  } by {
    whole_number_ends_at(conventions, grammar, chars, layout, amount, at)
    layout_takes_dash(grammar, chars, layout, amount, marked)
  }
}
