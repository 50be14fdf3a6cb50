// Shows that a field's choices have just the amounts that its limits allow, and that each has some.

part of field

spec fn are_choices_for(choices: [Choice], frames: [Frame], unit_limits: [Limits]) -> Bool {
  (every choice in choices {
    frames.has(choice.frame) and any limits in unit_limits { limits.unit == choice.frame.unit }
  })
    and every frame in frames {
      every value: Value {
        if value.is_negative == frame.is_negative {
          is_within(unit_limits, frame.unit, value)
            == any choice in choices { choice.frame == frame and choice.has(value) }
        }
      }
    }
}

spec fn Choice.has(self, value: Value) -> Bool { @range.contains(value.units, value.places) }

spec fn Choice.takes(self, before: [Char], value: Value) -> Bool {
  @frame.before == before and @has(value)
}

spec fn Choice.fits(self, grammar: Grammar, chars: [Char], layout: Layout) -> Bool {
  grammar.fits(chars, layout) and layout.frame == @frame and @has(value_in(chars, layout))
}

spec fn Choice.begins(self, grammar: Grammar, chars: [Char]) -> Bool {
  any ending: Ending {
    any layout: Layout { @fits(grammar, chars + ending.chars, layout) }
  }
}

proof fn prefix_begins_choice(
  grammar: Grammar,
  choice: Choice,
  chars: [Char],
  amount: [Char],
  layout: Layout,
) {
  require chars.is_prefix_of(amount), choice.fits(grammar, amount, layout)
  claim choice.begins(grammar, chars)

  ending = Ending { chars: amount[chars.size..] }
  prove chars + ending.chars == amount
  prove choice.fits(grammar, chars + ending.chars, layout)
}

proof fn parts_begin_choice(
  grammar: Grammar,
  choice: Choice,
  notation: Notation,
  chars: [Char],
  head: [Char],
  number: [Char],
  dash: List<Char>?,
  tail: [Char],
) {
  require grammar.opens(head + number, notation, choice.frame, head.size), is_unbroken(head)
  require notation.is_number(number),
    choice.range.contains(notation.units_in(number), notation.places_in(number))
  require grammar.allows_dash(
    grammar.dash_rule_for(head, notation, number),
    dash,
    choice.frame.after,
  )
  require is_closing(tail, grammar.as_typed(dash), choice.frame.after), has_no_breaks(tail)
  require chars.is_prefix_of(head + number + tail)
  claim choice.begins(grammar, chars)

  amount = head + number + tail
  layout = Layout {
    notation,
    frame: choice.frame,
    start: head.size,
    end: head.size + number.size,
    dash,
  }

  parts_make_amount(grammar, notation, choice.frame, head, number, dash, tail)
  prefix_begins_choice(grammar, choice, chars, amount, layout)
}

// After a space and a zero, no mark can be mistaken for the number's or the symbol's.
proof fn opening_begins_choice(grammar: Grammar, choice: Choice, chars: [Char]) {
  require grammar.frames.has(choice.frame),
    is_unbroken(chars),
    without_blanks(chars).is_prefix_of(choice.frame.before)
  claim choice.begins(grammar, chars)

  notation = grammar.notations[0]
  rest = rest_of(choice.frame.before, chars)
  head = chars + rest + [' ']
  cell_goes_on(chars, rest)
  cell_goes_on(chars + rest, [' '])
  goal = Goal { range: choice.range, needs_punctuation: false }
  zero_begins(goal, notation)
  prove without_blanks(head) == choice.frame.before
  prove not grammar.ends_with_spare_mark(head)
  prove every ending: Ending {
    if goal.takes(notation, [notation.digits[0]] + ending.chars) { choice.begins(grammar, chars) }
  } by {
    number = [notation.digits[0]] + ending.chars
    prove (head + number)[..head.size] == head
    parts_begin_choice(grammar, choice, notation, chars, head, number, none, choice.frame.after)
  }
}

proof fn choices_can_be_typed(grammar: Grammar, limits: Limits, choices: [Choice]) {
  require are_choices_for(choices, grammar.frames, [limits])
  claim (choices.size > 0) == can_be_typed(grammar, limits)

  if choices.first() is some(choice) {
    opening_begins_choice(grammar, choice, [])
  } else {
    prove every text: Ending {
      every layout: Layout {
        if grammar.fits(text.chars, layout) {
          not is_within([limits], layout.frame.unit, value_in(text.chars, layout))
        }
      }
    }
  }
}

proof fn some_choice_fits(rules: Rules, chars: [Char], layout: Layout) {
  claim rules.fits(chars, layout)
    == any choice in rules.choices { choice.fits(rules.grammar, chars, layout) }
}

proof fn choice_begins_field(rules: Rules, choice: Choice, chars: [Char]) {
  require rules.choices.has(choice), choice.begins(rules.grammar, chars)
  claim rules.begins(chars)
}
