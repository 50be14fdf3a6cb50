// Shows that the first cell that isn't blank decides what a text is.

part of grammar

pub spec fn has_no_breaks(chars: [Char]) -> Bool {
  every c in chars { not is_tab_or_break(c) }
}

proof fn number_has_no_breaks(notation: Notation, number: [Char]) {
  require notation.is_number(number)
  claim has_no_breaks(number)

  number_ends_with_digit(notation, number)
  number_has_nothing_else(notation, number)
}

proof fn prefix_is_unbroken(chars: [Char], size: Int) {
  require is_unbroken(chars), 0 <= size <= chars.size
  claim is_unbroken(chars[..size])
}

pub proof fn cell_goes_on(chars: [Char], more: [Char]) {
  require is_unbroken(chars), has_no_breaks(more)
  claim is_unbroken(chars + more)
}

proof fn cell_takes_more(chars: [Char], at: Int, more: [Char]) {
  require is_one_cell(chars), 0 < at <= chars.size, not is_blank(chars[at - 1]), has_no_breaks(more)

  spec longer = chars[..at] + more + chars[at..]
  claim is_one_cell(longer)
}

proof fn closing_ignores_end(
  notation: Notation,
  tail: [Char],
  end: Int,
  exact: [Char],
  after: [Char],
) {
  require 0 <= end <= tail.size, is_all_blank(tail[end..]), has_no_blank_or_digit(exact, notation)
  claim is_closing(tail, exact, after) == is_closing(tail[..end], exact, after)
}

// Blanks at the end of a text make no difference to how it's taken apart.
pub proof fn layout_ignores_end(grammar: Grammar, chars: [Char], end: Int, layout: Layout) {
  require 0 <= end <= chars.size, is_all_blank(chars[end..])
  claim grammar.fits(chars, layout) == grammar.fits(chars[..end], layout)
  claim if grammar.fits(chars, layout) {
    every amount: Amount {
      layout.gives(chars, amount) == layout.gives(chars[..end], amount)
    }
  }

  if grammar.fits(chars, layout) {
    number_ends_with_digit(layout.notation, chars[layout.start..layout.end])
  }

  if grammar.fits(chars, layout) or grammar.fits(chars[..end], layout) {
    closing_ignores_end(
      layout.notation,
      chars[layout.end..],
      end - layout.end,
      grammar.as_typed(layout.dash),
      layout.frame.after,
    )
  }
}

proof fn amount_ignores_end(grammar: Grammar, chars: [Char], end: Int) {
  require 0 <= end <= chars.size, is_all_blank(chars[end..])
  claim grammar.is_amount(chars) == grammar.is_amount(chars[..end])

  prove every layout: Layout {
    grammar.fits(chars, layout) == grammar.fits(chars[..end], layout)
  } by {
    layout_ignores_end(grammar, chars, end, layout)
  }
}

// A text that goes past a break can only be finished if it already is.
proof fn break_ends_amount(grammar: Grammar, chars: [Char], end: Int, size: Int) {
  require is_break_after_text(chars, end), end < size <= chars.size
  require grammar.begins_amount(chars[..size])
  claim grammar.is_amount(chars[..end]) and is_all_blank(chars[end..size])

  prove every ending: Ending {
    if grammar.is_amount(chars[..size] + ending.chars) {
      grammar.is_amount(chars[..end]) and is_all_blank(chars[end..size])
    }
  } by {
    amount_ignores_end(grammar, chars[..size] + ending.chars, end)
  }
}

proof fn next_cell_is_wrong(grammar: Grammar, chars: [Char], end: Int, at: Int) {
  require is_break_after_text(chars, end), grammar.is_amount(chars[..end])
  require end <= at < chars.size, is_all_blank(chars[end..at]), not is_blank(chars[at])
  claim grammar.reads_as(chars, :stopped(at))

  amount_ignores_end(grammar, chars[..at], end)
  amount_begins_itself(grammar, chars[..at])
}

proof fn cell_decides(grammar: Grammar, chars: [Char], end: Int, reading: Reading) {
  require end == chars.size or is_break_after_text(chars, end)
  require grammar.reads_as(chars[..end], reading)
  require reading is :stopped(_) or is_all_blank(chars[end..])
  claim grammar.reads_as(chars, reading)

  match reading {
    :complete(amount) => {
      prove every layout: Layout {
        if grammar.fits(chars[..end], layout) and layout.gives(chars[..end], amount) {
          grammar.fits(chars, layout) and layout.gives(chars, amount)
        }
      } by {
        layout_ignores_end(grammar, chars, end, layout)
      }
    }
    :stopped(_) => {
      prove every k in end + 1..=chars.size { not grammar.begins_amount(chars[..k]) } by {
        if grammar.begins_amount(chars[..k]) { break_ends_amount(grammar, chars, end, k) }
      }
    }
  }
}
