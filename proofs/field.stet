// Shows that a field stops exactly where the text stops being the beginning of an amount it takes.

part of field

// Whether the first `size` characters end in a number at `start` that the choice could take, or in
// a dash or its closing after one that it does take.
spec fn Rules.goes_on(
  self,
  chars: [Char],
  notation: Notation,
  choice: Choice,
  start: Int,
  size: Int,
) -> Bool {
  0 <= start < size <= chars.size
    and choice.frame.before == without_blanks(chars[..start])
    and (@is_in_number(chars, notation, choice, start, size)
      or any end in start + 1..=size { @is_in_closing(chars, notation, choice, start, end, size) })
}

spec fn Rules.is_in_number(
  self,
  chars: [Char],
  notation: Notation,
  choice: Choice,
  start: Int,
  size: Int,
) -> Bool {
  0 <= start < size <= chars.size
    and choice.frame.before == without_blanks(chars[..start])
    and @goal_after(chars[..start], choice).begins(notation, chars[start..size])
}

spec fn Rules.goal_after(self, opening: [Char], choice: Choice) -> Goal {
  @goal_of(choice, @grammar.ends_with_spare_mark(opening))
}

// After a spare mark, a number can only be just digits if it can have a dash.
spec fn Rules.goal_of(self, choice: Choice, has_spare_mark: Bool) -> Goal {
  Goal { range: choice.range, needs_punctuation: has_spare_mark and not @takes_dash(choice.frame) }
}

spec fn Rules.takes_dash(self, frame: Frame) -> Bool {
  @grammar.dashes.size > 0 and is_clear_of_dashes(@grammar.dashes, frame.after)
}

spec fn Rules.is_in_closing(
  self,
  chars: [Char],
  notation: Notation,
  choice: Choice,
  start: Int,
  end: Int,
  size: Int,
) -> Bool {
  0 <= start < end <= size <= chars.size
    and choice.frame.before == without_blanks(chars[..start])
    and @goal_after(chars[..start], choice).takes(notation, chars[start..end])
    and @grammar.is_in_closing(chars, notation, choice.frame, start, end, size)
}

spec fn Rules.is_stopped(self, chars: [Char], notation: Notation, start: Int, reach: Int) -> Bool {
  every choice in @choices {
    every k in reach + 1..=chars.size { not @goes_on(chars, notation, choice, start, k) }
  }
}

spec fn Rules.number_stops_at(
  self,
  chars: [Char],
  notation: Notation,
  start: Int,
  stop: Int,
) -> Bool {
  0 <= start <= stop <= chars.size
    and (stop == start
      or any choice in @choices { @is_in_number(chars, notation, choice, start, stop) })
    and every choice in @choices {
      every k in stop + 1..=chars.size { not @is_in_number(chars, notation, choice, start, k) }
    }
}

proof fn value_is_typed(notation: Notation, chars: [Char], number: Number) {
  require notation.has_digits_of(number, chars)
  claim value_of(number).units == notation.units_in(chars)
    and value_of(number).places == notation.places_in(chars)
}

// A shorter number would leave a digit in the closing.
proof fn only_longest_can_close(
  rules: Rules,
  chars: [Char],
  notation: Notation,
  start: Int,
  stop: Int,
  longest: Int?,
) {
  require rules.grammar.notations.has(notation), rules.number_stops_at(chars, notation, start, stop)
  require if longest is some(size) {
    0 <= size <= stop - start and notation.is_number(chars[start..stop][..size])
  }

  require every k in 0..=stop - start {
    if notation.is_number(chars[start..stop][..k]) { longest is some(size) and k <= size }
  }

  claim every choice in rules.choices {
    every k in stop + 1..=chars.size {
      every end in start + 1..=k {
        if rules.is_in_closing(chars, notation, choice, start, end, k) { longest == end - start }
      }
    }
  } by {
    if rules.is_in_closing(chars, notation, choice, start, end, k) {
      number = chars[start..end]
      prefix_of_taken(rules.goal_after(chars[..start], choice), notation, number, number)
      if longest is some(size) and start + size > end {
        rule = rules.grammar.dash_rule_for(chars[..start], notation, number)
        closing_has_no_digit(
          rules.grammar,
          notation,
          choice.frame,
          rule,
          chars[end..k],
          start + size - 1 - end,
        )
      }
    }
  }
}

proof fn number_begins_choice(
  rules: Rules,
  chars: [Char],
  notation: Notation,
  choice: Choice,
  start: Int,
  size: Int,
) {
  require is_unbroken(chars), rules.grammar.opens(chars, notation, choice.frame, start)
  require rules.is_in_number(chars, notation, choice, start, size)
  claim choice.begins(rules.grammar, chars[..size])

  head = chars[..start]
  prove every ending: Ending {
    if rules.goal_after(head, choice).takes(notation, chars[start..size] + ending.chars) {
      choice.begins(rules.grammar, chars[..size])
    }
  } by {
    number = chars[start..size] + ending.chars
    rule = rules.grammar.dash_rule_for(head, notation, number)
    dash = rules.grammar.dash_begun([], rule, choice.frame.after)
    exact = rules.grammar.as_typed(dash)
    closing_is_finished(notation, [], exact, choice.frame)
    parts_begin_choice(
      rules.grammar,
      choice,
      notation,
      chars[..size],
      head,
      number,
      dash,
      rest_of_closing([], exact, choice.frame.after),
    )
  }
}

proof fn closing_begins_choice(
  rules: Rules,
  chars: [Char],
  notation: Notation,
  choice: Choice,
  start: Int,
  end: Int,
  size: Int,
) {
  require is_unbroken(chars), rules.grammar.opens(chars, notation, choice.frame, start)
  require rules.is_in_closing(chars, notation, choice, start, end, size)
  claim choice.begins(rules.grammar, chars[..size])

  head = chars[..start]
  number = chars[start..end]
  typed = chars[end..size]
  rule = rules.grammar.dash_rule_for(head, notation, number)
  dash = rules.grammar.dash_begun(typed, rule, choice.frame.after)
  exact = rules.grammar.as_typed(dash)
  tail = typed + rest_of_closing(typed, exact, choice.frame.after)
  number_ends_with_digit(notation, number)
  closing_is_finished(notation, typed, exact, choice.frame)
  parts_begin_choice(rules.grammar, choice, notation, chars[..size], head, number, dash, tail)
}

proof fn going_on_begins(rules: Rules, chars: [Char], notation: Notation, start: Int, size: Int) {
  require is_unbroken(chars),
    rules.grammar.begins_amount(chars),
    rules.grammar.notations.has(notation)
  require rules.grammar.opening_ends_at(chars, start), start <= size <= chars.size
  require size == start
    or any choice in rules.choices { rules.goes_on(chars, notation, choice, start, size) }
  claim size == start or rules.begins(chars[..size])

  prove every choice in rules.choices {
    if rules.goes_on(chars, notation, choice, start, size) { rules.begins(chars[..size]) }
  } by {
    beginning_opens(rules.grammar, chars, start, notation, choice.frame)
    if rules.is_in_number(chars, notation, choice, start, size) {
      number_begins_choice(rules, chars, notation, choice, start, size)
    }

    prove every end in start + 1..=size {
      if rules.is_in_closing(chars, notation, choice, start, end, size) {
        choice.begins(rules.grammar, chars[..size])
      }
    } by {
      closing_begins_choice(rules, chars, notation, choice, start, end, size)
    }

    choice_begins_field(rules, choice, chars[..size])
  }
}

// If the text agrees with an amount of this choice for `size` characters, a reading gets that far.
proof fn choice_is_followed(
  rules: Rules,
  choice: Choice,
  chars: [Char],
  start: Int,
  amount: [Char],
  layout: Layout,
  size: Int,
) {
  require rules.grammar.opening_ends_at(chars, start), choice.fits(rules.grammar, amount, layout)
  require 0 <= size <= chars.size, size <= amount.size, chars[..size] == amount[..size]
  claim without_blanks(chars[..min(size, start)]).is_prefix_of(choice.frame.before)
  claim size <= start or rules.goes_on(chars, layout.notation, choice, start, size)

  notation = layout.notation
  number = amount[layout.start..layout.end]
  if size <= layout.start {
    visible_prefix(amount, size, layout.start)
  } else {
    number_ends_with_digit(notation, number)
    number_begins_visibly(notation, number)
    start_is_forced(rules.grammar, chars, notation, layout.frame, layout.start, start)
    goal = rules.goal_after(chars[..start], choice)
    if size <= layout.end {
      prefix_of_taken(goal, notation, chars[start..size], number)
    } else {
      tail = amount[layout.end..]
      closing_prefix_begins(
        tail,
        rules.grammar.as_typed(layout.dash),
        layout.frame.after,
        size - layout.end,
      )
      prove chars[start..layout.end] == number
        and chars[layout.end..size] == tail[..size - layout.end]
    }
  }
}

proof fn beginning_is_followed(rules: Rules, chars: [Char], start: Int, size: Int) {
  require rules.grammar.opening_ends_at(chars, start),
    0 <= size <= chars.size,
    rules.begins(chars[..size])

  spec is_followed = any choice in rules.choices {
    without_blanks(chars[..min(size, start)]).is_prefix_of(choice.frame.before)
      and (size <= start or any notation in rules.grammar.notations {
        rules.goes_on(chars, notation, choice, start, size)
      })
  }

  claim is_followed

  prove every ending: Ending {
    every layout: Layout {
      if rules.fits(chars[..size] + ending.chars, layout) { is_followed }
    }
  } by {
    amount = chars[..size] + ending.chars
    some_choice_fits(rules, amount, layout)
    if rules.choices.first_where(choice => choice.fits(rules.grammar, amount, layout))
        is some(choice) {
      choice_is_followed(rules, choice, chars, start, amount, layout, size)
    }
  }
}

// `opening` is as far as the text matches the beginning of a frame that the field takes.
proof fn opening_decides(rules: Rules, chars: [Char], opening: Int, start: Int) {
  require is_unbroken(chars),
    rules.grammar.opening_ends_at(chars, start),
    0 <= opening <= chars.size
  require any choice in rules.choices {
    without_blanks(chars[..opening]).is_prefix_of(choice.frame.before)
  }

  require every choice in rules.choices {
    every k in opening + 1..=chars.size {
      not without_blanks(chars[..k]).is_prefix_of(choice.frame.before)
    }
  }

  claim opening <= start and rules.begins(chars[..opening])
  claim every k in opening + 1..=chars.size {
    if opening < start { not rules.begins(chars[..k]) }
  } by {
    if rules.begins(chars[..k]) { beginning_is_followed(rules, chars, start, k) }
  }

  if rules.choices.first_where(
    choice => without_blanks(chars[..opening]).is_prefix_of(choice.frame.before)
  ) is some(choice) {
    opening_begins_choice(rules.grammar, choice, chars[..opening])
  }
}

proof fn nothing_goes_further(rules: Rules, chars: [Char], start: Int, reach: Int) {
  require rules.grammar.opening_ends_at(chars, start), start <= reach <= chars.size
  require every notation in rules.grammar.notations {
    rules.is_stopped(chars, notation, start, reach)
  }

  claim every k in reach + 1..=chars.size { not rules.begins(chars[..k]) } by {
    if rules.begins(chars[..k]) { beginning_is_followed(rules, chars, start, k) }
  }
}

pub proof fn prefix_begins_field(rules: Rules, chars: [Char], amount: [Char]) {
  require chars.is_prefix_of(amount)
  claim if rules.takes(amount) { rules.begins(chars) }

  ending = Ending { chars: amount[chars.size..] }
  prove chars + ending.chars == amount
}

proof fn value_is_the_amounts(
  grammar: Grammar,
  chars: [Char],
  amount: Amount,
  given: Layout,
  layout: Layout,
) {
  require grammar.fits(chars, given), given.gives(chars, amount), grammar.fits(chars, layout)
  claim layout.frame.unit == amount.unit and value_in(chars, layout) == value_of(amount.number)

  layouts_match(grammar, chars, given, layout)
  value_is_typed(layout.notation, chars[layout.start..layout.end], amount.number)
}

// A text has one meaning, so the field takes it just if that's within the limits.
proof fn meaning_decides(rules: Rules, chars: [Char], amount: Amount) {
  require rules.grammar.can_mean(chars, amount)
  claim rules.takes(chars) == is_within(rules.unit_limits, amount.unit, value_of(amount.number))

  prove every given: Layout {
    every layout: Layout {
      if rules.grammar.fits(chars, given)
          and given.gives(chars, amount)
          and rules.grammar.fits(chars, layout) {
        rules.fits(chars, layout)
          == is_within(rules.unit_limits, amount.unit, value_of(amount.number))
      }
    }
  } by {
    value_is_the_amounts(rules.grammar, chars, amount, given, layout)
  }
}

proof fn reading_decides(rules: Rules, chars: [Char], reading: Reading) {
  require rules.grammar.reads_as(chars, reading)
  claim rules.takes(chars)
    == (reading is :complete(amount)
      and is_within(rules.unit_limits, amount.unit, value_of(amount.number)))

  if reading is :complete(amount) { meaning_decides(rules, chars, amount) }
}

proof fn field_ignores_end(rules: Rules, chars: [Char], end: Int) {
  require 0 <= end <= chars.size, is_all_blank(chars[end..])
  claim rules.takes(chars) == rules.takes(chars[..end])

  prove every layout: Layout {
    rules.fits(chars, layout) == rules.fits(chars[..end], layout)
  } by {
    layout_ignores_end(rules.grammar, chars, end, layout)
  }
}

// Once the field takes the first cell, it goes on just as the conventions do.
proof fn blanks_can_follow(rules: Rules, chars: [Char], end: Int, reading: Reading) {
  require end == chars.size or is_break_after_text(chars, end),
    rules.takes(chars[..end]),
    rules.grammar.reads_as(chars, reading)
  claim match reading {
    :complete(_) => rules.takes(chars)
    :stopped(reach) => not rules.takes(chars) and rules.stops_at(chars, reach)
  }

  amount_begins_itself(rules.grammar, chars[..end])
  size = if reading is :stopped(reach) { reach } else { chars.size }
  field_ignores_end(rules, chars[..size], end)
  prefix_begins_field(rules, chars[..size], chars[..size])
}

proof fn break_ends_field(rules: Rules, chars: [Char], end: Int, size: Int) {
  require is_break_after_text(chars, end), end < size <= chars.size, rules.begins(chars[..size])
  claim rules.takes(chars[..end])

  prove every ending: Ending {
    if rules.takes(chars[..size] + ending.chars) { rules.takes(chars[..end]) }
  } by {
    amount = chars[..size] + ending.chars
    field_ignores_end(rules, amount, end)
  }
}

// `stop` is as far as the conventions go in the first cell, and `reach` is as far as the field
// does.
proof fn cell_is_refused(rules: Rules, chars: [Char], end: Int, stop: Int, reach: Int) {
  require end == chars.size or is_break_after_text(chars, end), 0 <= stop <= end
  require not rules.takes(chars[..end]), rules.stops_at(chars[..stop], reach)
  require every k in stop + 1..=end { not rules.grammar.begins_amount(chars[..end][..k]) }
  claim not rules.takes(chars) and rules.stops_at(chars, reach)

  prove every k in reach + 1..=chars.size { not rules.begins(chars[..k]) } by {
    if k > end and rules.begins(chars[..k]) { break_ends_field(rules, chars, end, k) }
  }
}
