// Shows that a reading stops exactly where the text stops being the beginning of an amount.

part of grammar

// Whether `start` is as far as the text matches the beginning of any frame.
pub spec fn Grammar.opening_ends_at(self, chars: [Char], start: Int) -> Bool {
  0 <= start <= chars.size
    and (any frame in @frames { without_blanks(chars[..start]).is_prefix_of(frame.before) })
    and every frame in @frames {
      every k in start + 1..=chars.size {
        not without_blanks(chars[..k]).is_prefix_of(frame.before)
      }
    }
}

// Whether the first `size` characters end in a number at `start`, or in the frame's closing after
// it.
spec fn Grammar.goes_on(
  self,
  chars: [Char],
  notation: Notation,
  frame: Frame,
  start: Int,
  size: Int,
) -> Bool {
  0 <= start < size <= chars.size
    and (notation.begins_number(chars[start..size]) or any end in start + 1..=size {
      @has_number(chars, notation, start, end)
        and without_blanks(chars[end..size]).is_prefix_of(frame.after)
    })
}

// Whether a number at `start` in this notation makes no amount of the text, and leads no further
// than `reach`.
spec fn Grammar.is_stopped(
  self,
  chars: [Char],
  notation: Notation,
  start: Int,
  reach: Int,
) -> Bool {
  every frame in @frames {
    if @opens(chars, notation, frame, start) {
      (every k in reach + 1..=chars.size { not @goes_on(chars, notation, frame, start, k) })
        and every end in start + 1..=chars.size {
          not (@has_number(chars, notation, start, end)
            and without_blanks(chars[end..]) == frame.after)
        }
    }
  }
}

proof fn one_more_char(chars: [Char], at: Int) {
  require 0 <= at < chars.size
  claim without_blanks(chars[..at + 1])
    == without_blanks(chars[..at]) + if is_blank(chars[at]) { [] } else { [chars[at]] }
}

pub proof fn visible_prefix(chars: [Char], short: Int, long: Int) {
  require 0 <= short <= long <= chars.size
  claim without_blanks(chars[..short]).is_prefix_of(without_blanks(chars[..long]))
}

// Returns what has to be typed after `chars` to finish the affix.
pub spec fn rest_of(affix: [Char], chars: [Char]) -> [Char] {
  affix[min(without_blanks(chars).size, affix.size)..]
}

pub proof fn parts_make_amount(
  grammar: Grammar,
  notation: Notation,
  frame: Frame,
  head: [Char],
  number: [Char],
  tail: [Char],
) {
  require grammar.notations.has(notation), grammar.frames.has(frame), notation.is_number(number)
  require without_blanks(head) == frame.before, without_blanks(tail) == frame.after
  require number.size > 0
    and (number[0] != notation.mark or grammar.is_clear_mark(frame.before, notation.mark))
  require is_unbroken(head), has_no_breaks(tail)
  require not grammar.ends_with_loose_point(head)
  require not (grammar.ends_with_spare_mark(head, notation.mark) and notation.all_digits(number))
  claim grammar.fits(head + number + tail, Layout {
    notation,
    frame,
    start: head.size,
    end: head.size + number.size,
  })

  claim grammar.is_amount(head + number + tail)

  number_has_no_breaks(notation, number)
}

pub proof fn prefix_begins_amount(grammar: Grammar, chars: [Char], amount: [Char]) {
  require chars.is_prefix_of(amount), grammar.is_amount(amount)
  claim grammar.begins_amount(chars)

  ending = Ending { chars: amount[chars.size..] }
  prove chars + ending.chars == amount
}

pub proof fn amount_begins_itself(grammar: Grammar, chars: [Char]) {
  claim if grammar.is_amount(chars) { grammar.begins_amount(chars) }

  if grammar.is_amount(chars) { prefix_begins_amount(grammar, chars, chars) }
}

proof fn opening_can_finish(grammar: Grammar, chars: [Char]) {
  require is_unbroken(chars)
  require any frame in grammar.frames { without_blanks(chars).is_prefix_of(frame.before) }
  claim grammar.begins_amount(chars)

  if grammar.frames.first_where(frame => without_blanks(chars).is_prefix_of(frame.before))
      is some(frame) {
    notation = grammar.notations[0]
    head = chars + rest_of(frame.before, chars) + [' ']
    number = [notation.digits[0]]
    cell_goes_on(chars, rest_of(frame.before, chars))
    cell_goes_on(chars + rest_of(frame.before, chars), [' '])
    parts_make_amount(grammar, notation, frame, head, number, frame.after)
    prefix_begins_amount(grammar, chars, head + number + frame.after)
  }
}

// Whether the tests that `read_from` makes before it scans have passed.
spec fn Grammar.can_scan(self, chars: [Char], notation: Notation, start: Int) -> Bool {
  is_unbroken(chars) and @notations.has(notation) and @opening_ends_at(chars, start) and {
    before = without_blanks(chars[..start])
    (any frame in @frames { frame.before == before })
      and (chars.get(start) != notation.mark
        or before.size == 0
        or can_precede_mark(before[before.size - 1]))
      and not @ends_with_loose_point(chars[..start])
  }
}

proof fn scan_opens(grammar: Grammar, chars: [Char], notation: Notation, frame: Frame, start: Int) {
  require grammar.can_scan(chars, notation, start), start < chars.size
  require grammar.frames.has(frame), frame.before == without_blanks(chars[..start])
  claim grammar.opens(chars, notation, frame, start)
}

proof fn scan_can_finish(
  grammar: Grammar,
  chars: [Char],
  notation: Notation,
  start: Int,
  reach: Int,
) {
  require grammar.can_scan(chars, notation, start)
  require start <= reach <= chars.size, notation.begins_number(chars[start..reach])
  claim reach == start or grammar.begins_amount(chars[..reach])

  if reach > start
      and grammar.frames.first_where(frame => frame.before == without_blanks(chars[..start]))
        is some(frame) {
    number = notation.with_punctuation(notation.finished(chars[start..reach]))
    scan_opens(grammar, chars, notation, frame, start)
    beginning_can_finish(notation, chars[start..reach])
    prefix_is_unbroken(chars, start)
    parts_make_amount(grammar, notation, frame, chars[..start], number, frame.after)
    prefix_begins_amount(grammar, chars[..reach], chars[..start] + number + frame.after)
  }
}

proof fn closing_can_finish(
  grammar: Grammar,
  chars: [Char],
  notation: Notation,
  start: Int,
  end: Int,
  reach: Int,
) {
  require grammar.can_scan(chars, notation, start)
  require start <= end <= reach <= chars.size, grammar.has_number(chars, notation, start, end)
  require any frame in grammar.frames {
    frame.before == without_blanks(chars[..start])
      and without_blanks(chars[end..reach]).is_prefix_of(frame.after)
  }

  claim start < end and grammar.begins_amount(chars[..reach])

  if grammar.frames.first_where(
    frame => frame.before == without_blanks(chars[..start])
      and without_blanks(chars[end..reach]).is_prefix_of(frame.after)
  ) is some(frame) {
    tail = chars[end..reach] + rest_of(frame.after, chars[end..reach])
    scan_opens(grammar, chars, notation, frame, start)
    prefix_is_unbroken(chars, start)
    number_ends_with_digit(notation, chars[start..end])
    no_break_follows(chars, end, reach)
    parts_make_amount(grammar, notation, frame, chars[..start], chars[start..end], tail)
    prefix_begins_amount(grammar, chars[..reach], chars[..start] + chars[start..end] + tail)
  }
}

pub proof fn affix_has_no_digit(notation: Notation, affix: [Char], chars: [Char], at: Int) {
  require 0 <= at < chars.size, notation.digits.has(chars[at])
  require every digit in notation.digits { not affix.has(digit) }
  claim not without_blanks(chars).is_prefix_of(affix)
}

// Only the longest number needs trying, since a shorter one would leave a digit in the closing.
proof fn closing_is_stopped(
  grammar: Grammar,
  chars: [Char],
  notation: Notation,
  start: Int,
  end: Int,
  reach: Int,
) {
  require grammar.notations.has(notation),
    0 <= start < end <= reach <= chars.size,
    notation.is_number(chars[start..end])
  require every k in end + 1..=chars.size { not notation.is_number(chars[start..k]) }
  require every k in reach + 1..=chars.size { not notation.begins_number(chars[start..k]) }
  require every frame in grammar.frames {
    if frame.before == without_blanks(chars[..start]) {
      without_blanks(chars[end..]) != frame.after and every k in reach + 1..=chars.size {
        not without_blanks(chars[end..k]).is_prefix_of(frame.after)
      }
    }
  }

  claim grammar.is_stopped(chars, notation, start, reach)

  number_ends_with_digit(notation, chars[start..end])
  prove every frame in grammar.frames {
    every shorter in start..end {
      every k in end..=chars.size {
        not without_blanks(chars[shorter..k]).is_prefix_of(frame.after)
      }
    }
  } by {
    affix_has_no_digit(notation, frame.after, chars[shorter..k], end - 1 - shorter)
  }
}

// If the longest number is just digits, so is any shorter one, and a spare mark rules them all out.
proof fn digits_are_stopped(
  grammar: Grammar,
  chars: [Char],
  notation: Notation,
  start: Int,
  end: Int,
  reach: Int,
) {
  require 0 <= start <= end <= reach <= chars.size
  require grammar.ends_with_spare_mark(chars[..start], notation.mark),
    notation.all_digits(chars[start..end])
  require every k in end + 1..=chars.size { not notation.is_number(chars[start..k]) }
  require every k in reach + 1..=chars.size { not notation.begins_number(chars[start..k]) }
  claim grammar.is_stopped(chars, notation, start, reach)
}

pub proof fn start_is_forced(
  grammar: Grammar,
  chars: [Char],
  notation: Notation,
  frame: Frame,
  at: Int,
  start: Int,
) {
  require grammar.opening_ends_at(chars, start), grammar.opens(chars, notation, frame, at)
  require notation.digits.has(chars[at]) or chars[at] == notation.mark
  claim at == start

  if at < start
      and grammar.frames.first_where(
        other => without_blanks(chars[..start]).is_prefix_of(other.before)
      ) is some(other) {
    one_more_char(chars, at)
    prove (frame.before + [chars[at]]).is_prefix_of(other.before)
    prove other.before[frame.before.size] == chars[at]
  }
}

proof fn layout_starts_at(grammar: Grammar, chars: [Char], layout: Layout, start: Int) {
  require grammar.opening_ends_at(chars, start), grammar.fits(chars, layout)
  claim layout.start == start

  number_ends_with_digit(layout.notation, chars[layout.start..layout.end])
  number_begins_visibly(layout.notation, chars[layout.start..layout.end])
  start_is_forced(grammar, chars, layout.notation, layout.frame, layout.start, start)
}

// If the text agrees with some amount for `size` characters, then a reading gets that far.
proof fn amount_is_followed(
  grammar: Grammar,
  chars: [Char],
  start: Int,
  amount: [Char],
  layout: Layout,
  size: Int,
) {
  require grammar.opening_ends_at(chars, start), grammar.fits(amount, layout)
  require start < size <= chars.size, size <= amount.size, chars[..size] == amount[..size]
  claim grammar.opens(chars, layout.notation, layout.frame, start)
    and grammar.goes_on(chars, layout.notation, layout.frame, start, size)

  notation = layout.notation
  number = amount[layout.start..layout.end]
  if size <= layout.start {
    visible_prefix(amount, size, layout.start)
  } else {
    number_begins_visibly(notation, number)
    start_is_forced(grammar, chars, notation, layout.frame, layout.start, start)
    if size <= layout.end {
      number_prefix_begins(notation, number, size - start)
    } else {
      tail = amount[layout.end..]
      visible_prefix(tail, size - layout.end, tail.size)
      prove chars[start..layout.end] == number
        and chars[layout.end..size] == tail[..size - layout.end]
    }
  }
}

// Once an amount's beginning is past its opening, any frame that opens that way can have a number.
pub proof fn beginning_opens(
  grammar: Grammar,
  chars: [Char],
  start: Int,
  notation: Notation,
  frame: Frame,
) {
  require grammar.begins_amount(chars), grammar.opening_ends_at(chars, start), start < chars.size
  require grammar.notations.has(notation),
    grammar.frames.has(frame),
    frame.before == without_blanks(chars[..start])
  claim grammar.opens(chars, notation, frame, start)

  prove every ending: Ending {
    every layout: Layout {
      if grammar.fits(chars + ending.chars, layout) { grammar.opens(chars, notation, frame, start) }
    }
  } by {
    if grammar.fits(chars + ending.chars, layout) {
      amount_is_followed(grammar, chars, start, chars + ending.chars, layout, chars.size)
    }
  }
}

proof fn nothing_goes_further(grammar: Grammar, chars: [Char], start: Int, reach: Int) {
  require grammar.opening_ends_at(chars, start), start <= reach <= chars.size
  require every notation in grammar.notations { grammar.is_stopped(chars, notation, start, reach) }
  claim not grammar.is_amount(chars)
  claim every k in reach + 1..=chars.size { not grammar.begins_amount(chars[..k]) }

  prove every layout: Layout { not grammar.fits(chars, layout) } by {
    if grammar.fits(chars, layout) { layout_starts_at(grammar, chars, layout, start) }
  }

  prove every k in reach + 1..=chars.size {
    every ending: Ending {
      every layout: Layout { not grammar.fits(chars[..k] + ending.chars, layout) }
    }
  } by {
    amount = chars[..k] + ending.chars
    if grammar.fits(amount, layout) { amount_is_followed(grammar, chars, start, amount, layout, k) }
  }
}

pub spec fn Grammar.includes(self, other: Grammar) -> Bool {
  (every notation in other.notations { @notations.has(notation) })
    and every frame in other.frames { @frames.has(frame) }
}

// Whether the layout fits, apart from the rules about a mark between its opening and its number.
// Unlike `fits`, this stays true in a grammar that has more frames.
spec fn Grammar.spells(self, chars: [Char], layout: Layout) -> Bool {
  @notations.has(layout.notation)
    and @frames.has(layout.frame)
    and 0 <= layout.start < layout.end <= chars.size
    and without_blanks(chars[..layout.start]) == layout.frame.before
    and layout.notation.is_number(chars[layout.start..layout.end])
    and without_blanks(chars[layout.end..]) == layout.frame.after
}

// The first layout's number can only start inside the second's opening at a mark that ends it.
proof fn only_a_mark_is_shared(grammar: Grammar, chars: [Char], a: Layout, b: Layout) {
  require grammar.spells(chars, a), grammar.spells(chars, b), a.start < b.start
  claim b.start == a.start + 1 and chars[a.start] == a.notation.mark
  claim b.frame.before == a.frame.before + [a.notation.mark]
  claim a.notation.all_digits(chars[b.start..a.end])

  number = chars[a.start..a.end]
  number_ends_with_digit(a.notation, number)
  number_begins_visibly(a.notation, number)
  prove has_no_digits(b.frame, a.notation)
  prove every at in 0..b.start { not a.notation.digits.has(chars[at]) }

  number_has_one_mark(a.notation, number, 0)
}

// It can't end inside the second's closing at all.
proof fn ends_no_later(grammar: Grammar, chars: [Char], a: Layout, b: Layout) {
  require grammar.spells(chars, a), grammar.spells(chars, b)
  claim a.end <= b.end and a.notation.digits.has(chars[a.end - 1])

  number_ends_with_digit(a.notation, chars[a.start..a.end])
  prove has_no_digits(b.frame, a.notation)
}

// The wider grammar has both frames, so it would refuse a mark that they shared.
proof fn starts_agree(grammar: Grammar, wider: Grammar, chars: [Char], a: Layout, b: Layout) {
  require wider.includes(grammar), grammar.fits(chars, a), wider.fits(chars, b)
  claim a.start == b.start

  prove are_compatible(a.notation, b.notation)

  if b.start < a.start { only_a_mark_is_shared(wider, chars, b, a) }
  if a.start < b.start {
    only_a_mark_is_shared(wider, chars, a, b)
    ends_no_later(wider, chars, b, a)

    // The second number is then just digits after a spare mark, which `has_number` rules out.
    prove wider.ends_with_spare_mark(chars[..b.start], b.notation.mark)
  }
}

// A text can only be taken apart in one way, though several notations may have its number.
pub proof fn layouts_match(grammar: Grammar, chars: [Char], a: Layout, b: Layout) {
  require grammar.fits(chars, a), grammar.fits(chars, b)
  claim a.start == b.start and a.end == b.end and a.frame == b.frame
  claim a.notation.digits == b.notation.digits and a.notation.mark == b.notation.mark

  starts_agree(grammar, grammar, chars, a, b)
  ends_no_later(grammar, chars, a, b)
  ends_no_later(grammar, chars, b, a)
  prove are_compatible(a.notation, b.notation)
}

proof fn layouts_agree(
  grammar: Grammar,
  wider: Grammar,
  chars: [Char],
  a: Layout,
  b: Layout,
  amount: Amount,
  other: Amount,
) {
  require wider.includes(grammar)
  require grammar.fits(chars, a),
    a.gives(chars, amount),
    wider.fits(chars, b),
    b.gives(chars, other)
  claim amount == other

  starts_agree(grammar, wider, chars, a, b)
  ends_no_later(wider, chars, a, b)
  ends_no_later(wider, chars, b, a)
  prove are_compatible(a.notation, b.notation)
}

pub proof fn meanings_agree(
  grammar: Grammar,
  wider: Grammar,
  chars: [Char],
  amount: Amount,
  other: Amount,
) {
  require wider.includes(grammar), grammar.can_mean(chars, amount), wider.can_mean(chars, other)
  claim amount == other

  prove every a: Layout {
    every b: Layout {
      if grammar.fits(chars, a)
          and a.gives(chars, amount)
          and wider.fits(chars, b)
          and b.gives(chars, other) {
        amount == other
      }
    }
  } by {
    layouts_agree(grammar, wider, chars, a, b, amount, other)
  }
}
