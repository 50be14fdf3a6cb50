// Shows that an amount is still the same amount once its direction marks are taken out.

part of grammar

proof fn blanks_include_direction_marks(chars: [Char]) {
  claim without_blanks(without_direction_marks(chars)) == without_blanks(chars)

  if chars.size > 0 { blanks_include_direction_marks(chars[..chars.size - 1]) }
}

proof fn last_shown_is_kept(chars: [Char]) {
  spec trimmed = up_to_last_shown(chars)
  spec shown = without_direction_marks(chars)
  claim up_to_last_shown(shown) == shown
  claim if trimmed.last() is some(last) {
    shown == without_direction_marks(trimmed[..trimmed.size - 1]) + [last]
  } else {
    shown.size == 0
  }

  if chars.size > 0 { last_shown_is_kept(chars[..chars.size - 1]) }
}

proof fn doubt_is_not_hidden(grammar: Grammar, opening: [Char]) {
  spec shown = without_direction_marks(opening)
  claim if grammar.ends_with_loose_point(shown) { grammar.ends_with_loose_point(opening) }
  claim if grammar.ends_with_spare_mark(shown) { grammar.ends_with_spare_mark(opening) }

  last_shown_is_kept(opening)
  trimmed = up_to_last_shown(opening)
  if trimmed.size > 0 { blanks_include_direction_marks(trimmed[..trimmed.size - 1]) }
}

proof fn shown_is_one_cell(chars: [Char]) {
  spec shown = without_direction_marks(chars)
  claim is_all_blank(shown) == is_all_blank(chars)
  claim if is_unbroken(chars) { is_unbroken(shown) }
  claim if is_one_cell(chars) { is_one_cell(shown) }

  if chars.size > 0 { shown_is_one_cell(chars[..chars.size - 1]) }
}

proof fn closing_is_shown(notation: Notation, tail: [Char], exact: [Char], after: [Char]) {
  require is_closing(tail, exact, after), has_no_blank_or_digit(exact, notation)
  claim is_closing(without_direction_marks(tail), exact, after)

  rest = tail[exact.size..]
  blanks_include_direction_marks(rest)
}

pub proof fn layout_is_shown(grammar: Grammar, chars: [Char], layout: Layout, amount: Amount) {
  require grammar.fits(chars, layout), layout.gives(chars, amount)
  require every c in layout.notation.separators { not is_direction_mark(c) }
  claim grammar.can_mean(without_direction_marks(chars), amount)

  head = without_direction_marks(chars[..layout.start])
  number = chars[layout.start..layout.end]
  tail = without_direction_marks(chars[layout.end..])
  number_ends_with_digit(layout.notation, number)
  number_has_nothing_else(layout.notation, number)
  prove without_direction_marks(number) == number
  prove chars == chars[..layout.start] + number + chars[layout.end..]

  shown = head + number + tail
  prove without_direction_marks(chars) == shown
  shown_is_one_cell(chars)
  blanks_include_direction_marks(chars[..layout.start])
  closing_is_shown(
    layout.notation,
    chars[layout.end..],
    grammar.as_typed(layout.dash),
    layout.frame.after,
  )
  doubt_is_not_hidden(grammar, chars[..layout.start])

  moved = Layout { ..layout, start: head.size, end: head.size + number.size }
  prove shown[..moved.start] == head
    and shown[moved.start..moved.end] == number
    and shown[moved.end..] == tail
  prove grammar.fits(shown, moved) and moved.gives(shown, amount)
}
