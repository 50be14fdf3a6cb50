// What an amount is, for the claims. It's written apart from the code that reads one, so that one
// slip can't change both.

part of grammar

// One way to take a text apart, in which its number is from `start` to `end`. If it has a dash,
// the mark and that dash come right after the number.
pub spec data Layout { notation: Notation, frame: Frame, start: Int, end: Int, dash: List<Char>? }

// This is the definition of an amount that the claims use.
pub spec fn Grammar.is_amount(self, chars: [Char]) -> Bool {
  any layout: Layout { @fits(chars, layout) }
}

pub spec fn Grammar.fits(self, chars: [Char], layout: Layout) -> Bool {
  is_one_cell(chars)
    and @opens(chars, layout.notation, layout.frame, layout.start)
    and has_number(chars, layout.notation, layout.start, layout.end)
    and @allows_dash(
      @dash_rule_for(chars[..layout.start], layout.notation, chars[layout.start..layout.end]),
      layout.dash,
      layout.frame.after,
    )
    and is_closing(chars[layout.end..], @as_typed(layout.dash), layout.frame.after)
}

pub spec fn has_number(chars: [Char], notation: Notation, start: Int, end: Int) -> Bool {
  0 <= start < end <= chars.size and notation.is_number(chars[start..end])
}

// Whether the amount has the digits, the sign and the unit that this layout finds in the text.
pub spec fn Layout.gives(self, chars: [Char], amount: Amount) -> Bool {
  0 <= @start <= @end <= chars.size
    and @notation.has_digits_of(amount.number, chars[@start..@end])
    and amount.number.is_negative == @frame.is_negative
    and amount.unit == @frame.unit
}

pub spec fn Grammar.can_mean(self, chars: [Char], amount: Amount) -> Bool {
  any layout: Layout { @fits(chars, layout) and layout.gives(chars, amount) }
}

pub spec data Ending { chars: List<Char> }

// Whether the text is an amount, or more typing could make it one.
pub spec fn Grammar.begins_amount(self, chars: [Char]) -> Bool {
  any ending: Ending { @is_amount(chars + ending.chars) }
}

// Whether the reading is the text's meaning, or else stops just where the text goes wrong or ends.
pub spec fn Grammar.reads_as(self, chars: [Char], reading: Reading) -> Bool {
  match reading {
    :complete(amount) => @is_amount(chars) and @can_mean(chars, amount)
    :stopped(reach) => not @is_amount(chars)
      and reach <= chars.size
      and @begins_amount(chars[..reach])
      and every k in reach + 1..=chars.size { not @begins_amount(chars[..k]) }
  }
}

// Before the number

// Whether the text opens with the frame, so that a number can be at `start`.
pub spec fn Grammar.opens(
  self,
  chars: [Char],
  notation: Notation,
  frame: Frame,
  start: Int,
) -> Bool {
  @notations.has(notation)
    and @frames.has(frame)
    and 0 <= start < chars.size
    and without_blanks(chars[..start]) == frame.before
    and (chars[start] != @mark or @is_clear_mark(frame.before))
    and not @ends_with_loose_point(chars[..start])
}

// A mark or a separator with a blank in front of it and a digit right after it looks like the start
// of a number.
spec fn Grammar.ends_with_loose_point(self, opening: [Char]) -> Bool {
  chars = up_to_last_shown(opening)
  chars.size >= 2 and is_blank(chars[chars.size - 2]) and any notation in @notations {
    last = chars[chars.size - 1]
    last == notation.mark or (notation.separators.has(last) and not is_blank(last))
  }
}

// A number can only start with its decimal mark if that couldn't be part of a symbol, and what's
// before it couldn't be a dash for no whole part.
spec fn Grammar.is_clear_mark(self, before: [Char]) -> Bool {
  cannot_be_abbreviation(before)
    and not (@dashes.size > 0 and before.last() is some(last) and is_hyphen_or_minus(last))
    and every frame in @frames { not (before + [@mark]).is_prefix_of(frame.before) }
}

// Whether the opening ends with a mark that it's whole without, and that could start a number
// there.
pub spec fn Grammar.ends_with_spare_mark(self, opening: [Char]) -> Bool {
  chars = up_to_last_shown(opening)
  if chars.last() != @mark { return false }

  before = without_blanks(chars[..chars.size - 1])
  cannot_be_abbreviation(before) and any frame in @frames { frame.before == before }
}

pub spec fn cannot_be_abbreviation(before: [Char]) -> Bool {
  before.size == 0 or is_never_abbreviated(before[before.size - 1])
}

// These are ( + - − $ £ €. The claims have their own list, so that a slip in the code's can't
// change them too.
spec fn is_never_abbreviated(c: Char) -> Bool {
  Int(c) is 0x28 | 0x2b | 0x2d | 0x2212 | 0x24 | 0xa3 | 0x20ac
}

pub spec fn is_hyphen_or_minus(c: Char) -> Bool { Int(c) is 0x2d | 0x2212 }

// After the number

// A number can't have a dash if it has a mark of its own. It can go without one unless it could
// then have started any earlier.
pub spec fn Grammar.dash_rule_for(
  self,
  opening: [Char],
  notation: Notation,
  number: [Char],
) -> DashRule {
  if @ends_with_spare_mark(opening) and notation.all_digits(number) {
    :required
  } else if @dashes.size > 0 and not number.has(@mark) {
    :optional
  } else {
    :forbidden
  }
}

// Whether this dash, or the lack of one, can come between a number and its closing.
pub spec fn Grammar.allows_dash(self, rule: DashRule, dash: List<Char>?, after: [Char]) -> Bool {
  match dash {
    some(listed) =>
      rule is not :forbidden and @dashes.has(listed) and is_clear_of_dashes(@dashes, after)
    none => rule is not :required
  }
}

// Returns what's typed between a number and its closing.
pub spec fn Grammar.as_typed(self, dash: List<Char>?) -> [Char] {
  if dash is some(listed) { [@mark] + listed } else { [] }
}

// Whether a closing can come after a dash. It can't if it starts like more of one, as in 5,--.
pub spec fn is_clear_of_dashes(dashes: [List<Char>], after: [Char]) -> Bool {
  not (after.first() is some(first) and is_hyphen_or_minus(first))
    and every dash in dashes { not dash.is_prefix_of(after) }
}

// Whether `tail` is `exact`, with no blank before it or inside it, and then the closing.
pub spec fn is_closing(tail: [Char], exact: [Char], after: [Char]) -> Bool {
  exact.is_prefix_of(tail) and without_blanks(tail[exact.size..]) == after
}

// What keeps a grammar from giving a text two meanings

pub spec fn has_no_lookalikes(frames: [Frame]) -> Bool {
  every a in frames {
    every b in frames {
      if a.before == b.before and a.after == b.after { a == b }
    }
  }
}

pub spec fn are_plain_dashes(dashes: [List<Char>], notations: [Notation]) -> Bool {
  every notation in notations {
    every dash in dashes { has_no_blank_or_digit(dash, notation) }
  }
}

pub spec fn has_no_blank_or_digit(chars: [Char], notation: Notation) -> Bool {
  every c in chars { not is_blank(c) and not notation.digits.has(c) }
}

pub spec fn leave_meaning_clear(mark: Char, dashes: [List<Char>], frames: [Frame]) -> Bool {
  every a in frames {
    every b in frames { not confuse_meaning(mark, dashes, a, b) }
  }
}

pub spec fn leave_mark_clear(mark: Char, dashes: [List<Char>], frames: [Frame]) -> Bool {
  every a in frames {
    every b in frames { not confuse_mark(mark, dashes, a, b) }
  }
}

// Whether `a` with a dash looks like `b`, with or without one, and they differ in sign or unit.
pub spec fn confuse_meaning(mark: Char, dashes: [List<Char>], a: Frame, b: Frame) -> Bool {
  a.before == b.before
    and (a.is_negative != b.is_negative or a.unit != b.unit)
    and is_clear_of_dashes(dashes, a.after)
    and any dash in dashes {
      [mark] + dash + a.after == b.after
        or (is_clear_of_dashes(dashes, b.after)
          and any other in dashes { dash + a.after == other + b.after })
    }
}

// Whether `a`, around digits and a dash, looks like `b` around the mark and those digits.
pub spec fn confuse_mark(mark: Char, dashes: [List<Char>], a: Frame, b: Frame) -> Bool {
  cannot_be_abbreviation(b.before)
    and is_clear_of_dashes(dashes, a.after)
    and a.before == b.before + [mark]
    and any dash in dashes { [mark] + dash + a.after == b.after }
}
