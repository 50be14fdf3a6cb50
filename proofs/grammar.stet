// Shows that a reading stops exactly where the text stops being the beginning of an amount.

part of grammar

// Whether `start` is as far as the text matches the beginning of any frame.
pub spec fn Grammar.opening_ends_at(self, chars: [Char], start: Int) -> Bool {
  0 <= start <= chars.size
    and (any frame in @frames { without_blanks(chars[..start]).is_prefix_of(frame.before) })
    and every frame in @frames {
      every k in start + 1..=chars.size {
        not without_blanks(chars[..k]).is_prefix_of(frame.before)
      }
    }
}

// Whether the first `size` characters end in a number at `start`, or in a dash or the frame's
// closing after it.
spec fn Grammar.goes_on(
  self,
  chars: [Char],
  notation: Notation,
  frame: Frame,
  start: Int,
  size: Int,
) -> Bool {
  0 <= start < size <= chars.size
    and (notation.begins_number(chars[start..size])
      or any end in start + 1..=size { @is_in_closing(chars, notation, frame, start, end, size) })
}

pub spec fn Grammar.is_in_closing(
  self,
  chars: [Char],
  notation: Notation,
  frame: Frame,
  start: Int,
  end: Int,
  size: Int,
) -> Bool {
  has_number(chars, notation, start, end)
    and end <= size <= chars.size
    and @begins_any_closing(
      chars[end..size],
      @dash_rule_for(chars[..start], notation, chars[start..end]),
      frame.after,
    )
}

spec fn Grammar.is_closed(
  self,
  chars: [Char],
  notation: Notation,
  frame: Frame,
  start: Int,
  end: Int,
) -> Bool {
  has_number(chars, notation, start, end)
    and @is_any_closing(
      chars[end..],
      @dash_rule_for(chars[..start], notation, chars[start..end]),
      frame.after,
    )
}

// Whether a number at `start` in this notation makes no amount of the text, and leads no further
// than `reach`.
spec fn Grammar.is_stopped(
  self,
  chars: [Char],
  notation: Notation,
  start: Int,
  reach: Int,
) -> Bool {
  every frame in @frames {
    if @opens(chars, notation, frame, start) {
      (every k in reach + 1..=chars.size { not @goes_on(chars, notation, frame, start, k) })
        and every end in start + 1..=chars.size {
          not @is_closed(chars, notation, frame, start, end)
        }
    }
  }
}

proof fn one_more_char(chars: [Char], at: Int) {
  require 0 <= at < chars.size
  claim without_blanks(chars[..at + 1])
    == without_blanks(chars[..at]) + if is_blank(chars[at]) { [] } else { [chars[at]] }
}

pub proof fn visible_prefix(chars: [Char], short: Int, long: Int) {
  require 0 <= short <= long <= chars.size
  claim without_blanks(chars[..short]).is_prefix_of(without_blanks(chars[..long]))
}

// Returns what has to be typed after `chars` to finish the affix.
pub spec fn rest_of(affix: [Char], chars: [Char]) -> [Char] {
  affix[min(without_blanks(chars).size, affix.size)..]
}

pub proof fn parts_make_amount(
  grammar: Grammar,
  notation: Notation,
  frame: Frame,
  head: [Char],
  number: [Char],
  dash: List<Char>?,
  tail: [Char],
) {
  require grammar.notations.has(notation), grammar.frames.has(frame), notation.is_number(number)
  require without_blanks(head) == frame.before,
    is_closing(tail, grammar.as_typed(dash), frame.after)
  require number.size > 0 and (number[0] != notation.mark or grammar.is_clear_mark(frame.before))
  require is_unbroken(head), has_no_breaks(tail)
  require not grammar.ends_with_loose_point(head)
  require grammar.allows_dash(grammar.dash_rule_for(head, notation, number), dash, frame.after)
  claim grammar.fits(head + number + tail, Layout {
    notation,
    frame,
    start: head.size,
    end: head.size + number.size,
    dash,
  })

  claim grammar.is_amount(head + number + tail)

  number_has_no_breaks(notation, number)
}

pub proof fn prefix_begins_amount(grammar: Grammar, chars: [Char], amount: [Char]) {
  require chars.is_prefix_of(amount), grammar.is_amount(amount)
  claim grammar.begins_amount(chars)

  ending = Ending { chars: amount[chars.size..] }
  prove chars + ending.chars == amount
}

pub proof fn amount_begins_itself(grammar: Grammar, chars: [Char]) {
  claim if grammar.is_amount(chars) { grammar.begins_amount(chars) }

  if grammar.is_amount(chars) { prefix_begins_amount(grammar, chars, chars) }
}

proof fn opening_can_finish(grammar: Grammar, chars: [Char]) {
  require is_unbroken(chars)
  require any frame in grammar.frames { without_blanks(chars).is_prefix_of(frame.before) }
  claim grammar.begins_amount(chars)

  if grammar.frames.first_where(frame => without_blanks(chars).is_prefix_of(frame.before))
      is some(frame) {
    notation = grammar.notations[0]
    head = chars + rest_of(frame.before, chars) + [' ']
    number = [notation.digits[0]]
    cell_goes_on(chars, rest_of(frame.before, chars))
    cell_goes_on(chars + rest_of(frame.before, chars), [' '])
    parts_make_amount(grammar, notation, frame, head, number, none, frame.after)
    prefix_begins_amount(grammar, chars, head + number + frame.after)
  }
}

// Whether the tests that `read_from` makes before it scans have passed.
spec fn Grammar.can_scan(self, chars: [Char], notation: Notation, start: Int) -> Bool {
  is_unbroken(chars) and @notations.has(notation) and @opening_ends_at(chars, start) and {
    before = without_blanks(chars[..start])
    (any frame in @frames { frame.before == before })
      and (chars.get(start) != notation.mark
        or (cannot_be_abbreviation(before)
          and not (@dashes.size > 0 and before.last() is some(last) and is_hyphen_or_minus(last))))
      and not @ends_with_loose_point(chars[..start])
  }
}

proof fn scan_opens(grammar: Grammar, chars: [Char], notation: Notation, frame: Frame, start: Int) {
  require grammar.can_scan(chars, notation, start), start < chars.size
  require grammar.frames.has(frame), frame.before == without_blanks(chars[..start])
  claim grammar.opens(chars, notation, frame, start)
}

proof fn scan_can_finish(
  grammar: Grammar,
  chars: [Char],
  notation: Notation,
  start: Int,
  reach: Int,
) {
  require grammar.can_scan(chars, notation, start)
  require start <= reach <= chars.size, notation.begins_number(chars[start..reach])
  claim reach == start or grammar.begins_amount(chars[..reach])

  if reach > start
      and grammar.frames.first_where(frame => frame.before == without_blanks(chars[..start]))
        is some(frame) {
    number = notation.with_punctuation(notation.finished(chars[start..reach]))
    scan_opens(grammar, chars, notation, frame, start)
    beginning_can_finish(notation, chars[start..reach])
    prefix_is_unbroken(chars, start)
    parts_make_amount(grammar, notation, frame, chars[..start], number, none, frame.after)
    prefix_begins_amount(grammar, chars[..reach], chars[..start] + number + frame.after)
  }
}

proof fn closing_can_finish(
  grammar: Grammar,
  chars: [Char],
  notation: Notation,
  start: Int,
  end: Int,
  reach: Int,
) {
  require grammar.can_scan(chars, notation, start)
  require reach == end or any frame in grammar.frames {
    frame.before == without_blanks(chars[..start])
      and grammar.is_in_closing(chars, notation, frame, start, end, reach)
  }

  claim reach == end or grammar.begins_amount(chars[..reach])

  if grammar.frames.first_where(
    frame => frame.before == without_blanks(chars[..start])
      and grammar.is_in_closing(chars, notation, frame, start, end, reach)
  ) is some(frame) {
    rule = grammar.dash_rule_for(chars[..start], notation, chars[start..end])
    dash = grammar.dash_begun(chars[end..reach], rule, frame.after)
    exact = grammar.as_typed(dash)
    tail = chars[end..reach] + rest_of_closing(chars[end..reach], exact, frame.after)
    scan_opens(grammar, chars, notation, frame, start)
    number_ends_with_digit(notation, chars[start..end])
    closing_is_finished(notation, chars[end..reach], exact, frame)
    parts_make_amount(grammar, notation, frame, chars[..start], chars[start..end], dash, tail)
    prefix_begins_amount(grammar, chars[..reach], chars[..start] + chars[start..end] + tail)
  }
}

proof fn closed_number_is_meant(
  grammar: Grammar,
  chars: [Char],
  notation: Notation,
  frame: Frame,
  start: Int,
  end: Int,
  amount: Amount,
) {
  require grammar.can_scan(chars, notation, start),
    grammar.is_closed(chars, notation, frame, start, end)
  require grammar.frames.has(frame), frame.before == without_blanks(chars[..start])
  require notation.has_digits_of(amount.number, chars[start..end])
  require amount.number.is_negative == frame.is_negative, amount.unit == frame.unit
  claim grammar.can_mean(chars, amount)

  scan_opens(grammar, chars, notation, frame, start)
  rule = grammar.dash_rule_for(chars[..start], notation, chars[start..end])
  dash = grammar.dashes.first_where(
    each => grammar.is_closing_with(chars[end..], rule, each, frame.after)
  )
  layout = Layout { notation, frame, start, end, dash }
  prove grammar.fits(chars, layout) and layout.gives(chars, amount)
}

// Only the longest number needs trying, since a shorter one would leave a digit in the closing.
proof fn closing_is_stopped(
  grammar: Grammar,
  chars: [Char],
  notation: Notation,
  start: Int,
  end: Int,
  reach: Int,
) {
  require grammar.notations.has(notation),
    0 <= start < end <= reach <= chars.size,
    notation.is_number(chars[start..end])
  require every k in end + 1..=chars.size { not notation.is_number(chars[start..k]) }
  require every k in reach + 1..=chars.size { not notation.begins_number(chars[start..k]) }
  require every frame in grammar.frames {
    if frame.before == without_blanks(chars[..start]) {
      not grammar.is_any_closing(
        chars[end..],
        grammar.dash_rule_for(chars[..start], notation, chars[start..end]),
        frame.after,
      )
        and every k in reach + 1..=chars.size {
          not grammar.is_in_closing(chars, notation, frame, start, end, k)
        }
    }
  }

  claim grammar.is_stopped(chars, notation, start, reach)

  prove every frame in grammar.frames {
    every shorter in start..end {
      every k in end..=chars.size {
        not grammar.is_in_closing(chars, notation, frame, start, shorter, k)
      }
    }
  } by {
    rule = grammar.dash_rule_for(chars[..start], notation, chars[start..shorter])
    closing_has_no_digit(grammar, notation, frame, rule, chars[shorter..k], end - 1 - shorter)
  }

  prove every frame in grammar.frames {
    every shorter in start..end {
      not grammar.is_closed(chars, notation, frame, start, shorter)
    }
  } by {
    prove not grammar.is_in_closing(chars, notation, frame, start, shorter, chars.size)
  }
}

proof fn no_number_is_stopped(
  grammar: Grammar,
  chars: [Char],
  notation: Notation,
  start: Int,
  reach: Int,
) {
  require 0 <= start <= reach <= chars.size
  require every k in 0..=chars.size - start { not notation.is_number(chars[start..][..k]) }
  require every k in reach + 1..=chars.size { not notation.begins_number(chars[start..k]) }
  claim grammar.is_stopped(chars, notation, start, reach)

  prove every end in start + 1..=chars.size { not has_number(chars, notation, start, end) }
}

pub proof fn start_is_forced(
  grammar: Grammar,
  chars: [Char],
  notation: Notation,
  frame: Frame,
  at: Int,
  start: Int,
) {
  require grammar.opening_ends_at(chars, start), grammar.opens(chars, notation, frame, at)
  require notation.digits.has(chars[at]) or chars[at] == notation.mark
  claim at == start

  if at < start
      and grammar.frames.first_where(
        other => without_blanks(chars[..start]).is_prefix_of(other.before)
      ) is some(other) {
    one_more_char(chars, at)
    prove (frame.before + [chars[at]]).is_prefix_of(other.before)
    prove other.before[frame.before.size] == chars[at]
  }
}

proof fn layout_starts_at(grammar: Grammar, chars: [Char], layout: Layout, start: Int) {
  require grammar.opening_ends_at(chars, start), grammar.fits(chars, layout)
  claim layout.start == start

  number_ends_with_digit(layout.notation, chars[layout.start..layout.end])
  number_begins_visibly(layout.notation, chars[layout.start..layout.end])
  start_is_forced(grammar, chars, layout.notation, layout.frame, layout.start, start)
}

// If the text agrees with some amount for `size` characters, then a reading gets that far.
proof fn amount_is_followed(
  grammar: Grammar,
  chars: [Char],
  start: Int,
  amount: [Char],
  layout: Layout,
  size: Int,
) {
  require grammar.opening_ends_at(chars, start), grammar.fits(amount, layout)
  require start < size <= chars.size, size <= amount.size, chars[..size] == amount[..size]
  claim grammar.opens(chars, layout.notation, layout.frame, start)
    and grammar.goes_on(chars, layout.notation, layout.frame, start, size)

  notation = layout.notation
  number = amount[layout.start..layout.end]
  if size <= layout.start {
    visible_prefix(amount, size, layout.start)
  } else {
    number_begins_visibly(notation, number)
    start_is_forced(grammar, chars, notation, layout.frame, layout.start, start)
    if size <= layout.end {
      number_prefix_begins(notation, number, size - start)
    } else {
      tail = amount[layout.end..]
      closing_prefix_begins(
        tail,
        grammar.as_typed(layout.dash),
        layout.frame.after,
        size - layout.end,
      )
      prove chars[start..layout.end] == number
        and chars[layout.end..size] == tail[..size - layout.end]
    }
  }
}

// Once an amount's beginning is past its opening, any frame that opens that way can have a number.
pub proof fn beginning_opens(
  grammar: Grammar,
  chars: [Char],
  start: Int,
  notation: Notation,
  frame: Frame,
) {
  require grammar.begins_amount(chars), grammar.opening_ends_at(chars, start), start < chars.size
  require grammar.notations.has(notation),
    grammar.frames.has(frame),
    frame.before == without_blanks(chars[..start])
  claim grammar.opens(chars, notation, frame, start)

  prove every ending: Ending {
    every layout: Layout {
      if grammar.fits(chars + ending.chars, layout) { grammar.opens(chars, notation, frame, start) }
    }
  } by {
    if grammar.fits(chars + ending.chars, layout) {
      amount_is_followed(grammar, chars, start, chars + ending.chars, layout, chars.size)
    }
  }
}

proof fn nothing_goes_further(grammar: Grammar, chars: [Char], start: Int, reach: Int) {
  require grammar.opening_ends_at(chars, start), start <= reach <= chars.size
  require every notation in grammar.notations { grammar.is_stopped(chars, notation, start, reach) }
  claim not grammar.is_amount(chars)
  claim every k in reach + 1..=chars.size { not grammar.begins_amount(chars[..k]) }

  prove every layout: Layout { not grammar.fits(chars, layout) } by {
    if grammar.fits(chars, layout) { layout_starts_at(grammar, chars, layout, start) }
  }

  prove every k in reach + 1..=chars.size {
    every ending: Ending {
      every layout: Layout { not grammar.fits(chars[..k] + ending.chars, layout) }
    }
  } by {
    amount = chars[..k] + ending.chars
    if grammar.fits(amount, layout) { amount_is_followed(grammar, chars, start, amount, layout, k) }
  }
}

pub spec fn Grammar.includes(self, other: Grammar) -> Bool {
  (every notation in other.notations { @notations.has(notation) })
    and (every frame in other.frames { @frames.has(frame) })
    and every dash in other.dashes { @dashes.has(dash) }
}

// Whether one of the other grammar's dashes is followed by one that only this grammar has.
pub spec fn Grammar.has_new_dash_after_dash(self, other: Grammar, chars: [Char]) -> Bool {
  any at in 0..=chars.size {
    any dash in other.dashes {
      any added in @dashes {
        not other.dashes.has(added)
          and has_dash_after_dash(chars[at..], other.as_typed(dash), added)
      }
    }
  }
}

pub spec fn has_dash_after_dash(tail: [Char], typed: [Char], next: [Char]) -> Bool {
  typed.is_prefix_of(tail) and next.is_prefix_of(without_blanks(tail[typed.size..]))
}

// Whether the layout fits, apart from the rules about a leading mark and what can follow a dash.
// Unlike `fits`, this stays true in a grammar that has more frames or dashes.
spec fn Grammar.spells(self, chars: [Char], layout: Layout) -> Bool {
  @notations.has(layout.notation)
    and @frames.has(layout.frame)
    and 0 <= layout.start < layout.end <= chars.size
    and without_blanks(chars[..layout.start]) == layout.frame.before
    and layout.notation.is_number(chars[layout.start..layout.end])
    and @is_listed(layout.dash)
    and without_blanks(chars[layout.end..]) == @as_typed(layout.dash) + layout.frame.after
}

pub spec fn Grammar.is_listed(self, dash: List<Char>?) -> Bool {
  if dash is some(chars) { @dashes.has(chars) } else { true }
}

pub proof fn layout_is_spelled(grammar: Grammar, chars: [Char], layout: Layout) {
  require grammar.fits(chars, layout)
  claim grammar.is_listed(layout.dash)
  claim has_no_blank_or_digit(grammar.as_typed(layout.dash), layout.notation)
  claim without_blanks(chars[layout.end..]) == grammar.as_typed(layout.dash) + layout.frame.after
}

// The first layout's number can only start inside the second's opening at a mark that ends it.
proof fn only_a_mark_is_shared(grammar: Grammar, chars: [Char], a: Layout, b: Layout) {
  require grammar.spells(chars, a), grammar.spells(chars, b), a.start < b.start
  claim b.start == a.start + 1 and chars[a.start] == a.notation.mark
  claim b.frame.before == a.frame.before + [a.notation.mark]
  claim a.notation.all_digits(chars[b.start..a.end])

  number = chars[a.start..a.end]
  number_ends_with_digit(a.notation, number)
  number_begins_visibly(a.notation, number)
  prove has_no_digits(b.frame, a.notation)
  prove every at in 0..b.start { not a.notation.digits.has(chars[at]) }

  number_has_one_mark(a.notation, number, 0)
}

// It can't end inside the second's closing at all.
proof fn ends_no_later(grammar: Grammar, chars: [Char], a: Layout, b: Layout) {
  require grammar.spells(chars, a), grammar.spells(chars, b)
  claim a.end <= b.end and a.notation.digits.has(chars[a.end - 1])

  number_ends_with_digit(a.notation, chars[a.start..a.end])
  prove has_no_digits(b.frame, a.notation)
    and has_no_blank_or_digit(grammar.as_typed(b.dash), a.notation)
}

// The wider grammar has both frames, so it would refuse a mark that they shared.
proof fn starts_agree(grammar: Grammar, wider: Grammar, chars: [Char], a: Layout, b: Layout) {
  require wider.includes(grammar), grammar.fits(chars, a), wider.fits(chars, b)
  claim a.start == b.start

  prove are_compatible(a.notation, b.notation)

  layout_is_spelled(grammar, chars, a)
  layout_is_spelled(wider, chars, b)

  if b.start < a.start { only_a_mark_is_shared(wider, chars, b, a) }
  if a.start < b.start {
    only_a_mark_is_shared(wider, chars, a, b)
    ends_no_later(wider, chars, a, b)

    // The second number is then just digits after a spare mark, so it needs a dash. But no dash
    // looks like part of the first one's closing.
    prove wider.ends_with_spare_mark(chars[..b.start])
    prove confuse_mark(wider.mark, wider.dashes, b.frame, a.frame)
  }
}

// A dash may be the start of another layout's closing, but only if their frames mean the same.
proof fn frames_agree(grammar: Grammar, chars: [Char], a: Layout, b: Layout) {
  require grammar.spells(chars, a), grammar.spells(chars, b), a.start == b.start
  require grammar.allows_dash(:optional, a.dash, a.frame.after),
    grammar.allows_dash(:optional, b.dash, b.frame.after)
  claim a.end == b.end
    and a.frame.is_negative == b.frame.is_negative
    and a.frame.unit == b.frame.unit

  ends_no_later(grammar, chars, a, b)
  ends_no_later(grammar, chars, b, a)
  prove not confuse_meaning(grammar.mark, grammar.dashes, a.frame, b.frame)
  prove not confuse_meaning(grammar.mark, grammar.dashes, b.frame, a.frame)
}

// However a text is taken apart, it has the same number, sign and unit.
pub proof fn layouts_match(grammar: Grammar, chars: [Char], a: Layout, b: Layout) {
  require grammar.fits(chars, a), grammar.fits(chars, b)
  claim a.start == b.start and a.end == b.end
  claim a.frame.is_negative == b.frame.is_negative and a.frame.unit == b.frame.unit
  claim a.notation.digits == b.notation.digits and a.notation.mark == b.notation.mark

  starts_agree(grammar, grammar, chars, a, b)
  layout_is_spelled(grammar, chars, a)
  layout_is_spelled(grammar, chars, b)
  frames_agree(grammar, chars, a, b)
  prove are_compatible(a.notation, b.notation)
}

proof fn layouts_agree(
  grammar: Grammar,
  wider: Grammar,
  chars: [Char],
  a: Layout,
  b: Layout,
  amount: Amount,
  other: Amount,
) {
  require wider.includes(grammar), not wider.has_new_dash_after_dash(grammar, chars)
  require grammar.fits(chars, a),
    a.gives(chars, amount),
    wider.fits(chars, b),
    b.gives(chars, other)
  claim amount == other

  starts_agree(grammar, wider, chars, a, b)
  layout_is_spelled(grammar, chars, a)
  layout_is_spelled(wider, chars, b)
  frames_agree(wider, chars, a, b)
  prove are_compatible(a.notation, b.notation)

  number = chars[a.start..a.end]
  number_ends_with_digit(a.notation, number)
  number_ends_with_digit(b.notation, number)
}

pub proof fn meanings_agree(
  grammar: Grammar,
  wider: Grammar,
  chars: [Char],
  amount: Amount,
  other: Amount,
) {
  require wider.includes(grammar), grammar.can_mean(chars, amount), wider.can_mean(chars, other)
  require not wider.has_new_dash_after_dash(grammar, chars)
  claim amount == other

  prove every a: Layout {
    every b: Layout {
      if grammar.fits(chars, a)
          and a.gives(chars, amount)
          and wider.fits(chars, b)
          and b.gives(chars, other) {
        amount == other
      }
    }
  } by {
    layouts_agree(grammar, wider, chars, a, b, amount, other)
  }
}
