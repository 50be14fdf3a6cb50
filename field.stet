// Reads an amount that has to be within a field's limits.

import ./blanks {
  first_cell_end, is_all_blank, is_break_after_text, is_unbroken, visible, without_blanks,
}
import ./grammar {
  Amount, Ending, Frame, Grammar, Layout, Reading, affix_reach, amount_begins_itself,
  beginning_opens, begins_closing, can_follow_dash, cell_goes_on, closing_has_no_digit,
  closing_is_finished, closing_prefix_begins, has_no_breaks, is_clear_of_dashes, is_closing,
  layout_ignores_end, layouts_match, parts_make_amount, rest_of, rest_of_closing, start_is_forced,
  visible_prefix,
}
import ./limits { Limits, LimitsError, breach, has_no_unit_twice, is_within }
import ./magnitude { Magnitude }
import ./notation { Notation, number_begins_visibly, number_ends_with_digit }
import ./number { Number, Value, value_of }
import ./range { Goal, Range, number_reach, prefix_of_taken, zero_begins }

part proofs/choices, proofs/field

// A frame that the field takes, and the numbers that it can have inside.
data Choice { frame: Frame, range: Range }

pub type Rules {
  pub readonly grammar: Grammar,
  pub readonly unit_limits: List<Limits>,  // one for each unit that it takes
  choices: List<Choice>,
}
  claim @choices.size > 0 and has_no_unit_twice(@unit_limits)
  claim are_choices_for(@choices, @grammar.frames, @unit_limits)

// This is the definition of what a field takes that the claims use: an amount under its
// conventions, that's within the limits of its unit.
pub spec fn Rules.takes(self, chars: [Char]) -> Bool {
  any layout: Layout { @fits(chars, layout) }
}

spec fn Rules.fits(self, chars: [Char], layout: Layout) -> Bool {
  @grammar.fits(chars, layout)
    and is_within(@unit_limits, layout.frame.unit, value_in(chars, layout))
}

spec fn value_in(chars: [Char], layout: Layout) -> Value {
  number = chars.slice(layout.start, layout.end) else []
  Value {
    is_negative: layout.frame.is_negative,
    units: layout.notation.units_in(number),
    places: layout.notation.places_in(number),
  }
}

// Whether the field takes the text, or would after more typing.
pub spec fn Rules.begins(self, chars: [Char]) -> Bool {
  any ending: Ending { @takes(chars + ending.chars) }
}

// Whether some text is an amount in this unit, and is within its limits.
pub spec fn can_be_typed(grammar: Grammar, limits: Limits) -> Bool {
  any text: Ending {
    any layout: Layout {
      grammar.fits(text.chars, layout)
        and layout.frame.unit == limits.unit
        and limits.allows(value_in(text.chars, layout))
    }
  }
}

pub fn Rules.new(grammar: Grammar, unit_limits: [Limits]) -> Rules {
  claim succeeds
    == (unit_limits.size > 0
      and has_no_unit_twice(unit_limits)
      and every limits in unit_limits { can_be_typed(grammar, limits) })
  claim if succeeds {
    result.grammar == grammar and result.unit_limits == unit_limits
  }

  if unit_limits.is_empty() { fail LimitsError.no_units }

  var choices = List<Choice>()
  for at, limits in unit_limits {
    invariant has_no_unit_twice(unit_limits[..at]) and (at == 0 or choices.size > 0)
    invariant are_choices_for(choices, grammar.frames, unit_limits[..at])

    unit = limits.unit
    if unit_limits[..at].any(other => other.unit == unit) { fail LimitsError.listed_twice(unit) }
    if not grammar.frames.any(frame => frame.unit == unit) { fail LimitsError.no_symbol(unit) }

    added = choices_for(grammar, limits)
    proof choices_can_be_typed(grammar, limits, added)
    if added.is_empty() { fail LimitsError.no_amount(unit) }
    choices.extend(added)
  }

  Rules { grammar, unit_limits, choices }
}

fn choices_for(grammar: Grammar, limits: Limits) -> List<Choice> {
  claim are_choices_for(result, grammar.frames, [limits])

  grammar.frames.filter_map(frame => {
    if frame.unit != limits.unit { return none }
    Choice { frame, range: try limits.range(frame.is_negative) }
  })
}

// Only the grammar says what a text means, so limits never choose between two readings. They can
// only refuse its amount, or stop it sooner.
pub fn Rules.read(self, chars: [Char]) -> Reading {
  claim match result {
    :complete(amount) => @takes(chars) and @grammar.can_mean(chars, amount)
    :stopped(reach) => not @takes(chars) and @stops_at(chars, reach)
  }

  // Limits can stop a text within its first cell, even if the grammar would stop it in a later one.
  end = first_cell_end(chars)
  reading = @grammar.read_cell(chars[..end])
  proof reading_decides(self, chars[..end], reading)
  if reading is :complete(amount) and breach(@unit_limits, amount) is none {
    whole = @grammar.read_past_cell(chars, end, reading)
    proof blanks_can_follow(self, chars, end, whole)
    return whole
  }

  stop = if reading is :stopped(at) { at } else { end }
  proof amount_begins_itself(@grammar, chars[..end])
  reach = @reach(chars[..stop])
  proof cell_is_refused(self, chars, end, stop, reach)
  :stopped(reach)
}

// Whether the text can be finished in the field after `reach` characters, and after no more.
pub spec fn Rules.stops_at(self, chars: [Char], reach: Int) -> Bool {
  0 <= reach <= chars.size
    and @begins(chars[..reach])
    and every k in reach + 1..=chars.size { not @begins(chars[..k]) }
}

// Given the beginning of an amount, returns how much of it begins one that's within the limits.
fn Rules.reach(self, chars: [Char]) -> Size {
  proved require is_unbroken(chars), @grammar.begins_amount(chars)
  claim @stops_at(chars, result)

  opening = affix_reach(@choices.map(choice => choice.frame.before[..]), chars)
  start = @grammar.opening_reach(chars)
  proof opening_decides(self, chars, opening, start)
  if opening < start or start == chars.size { return opening }

  var reach = start
  for done, notation in @grammar.notations {
    // The text can still be finished at `reach`, and no notation so far gets further.
    invariant start <= reach <= chars.size and @begins(chars[..reach])
    invariant every i in 0..done { @is_stopped(chars, @grammar.notations[i], start, reach) }

    stop = @reach_from(notation, chars, start)
    proof going_on_begins(self, chars, notation, start, stop)
    reach = max(reach, stop)
  }

  proof nothing_goes_further(self, chars, start, reach)
  reach
}

// Follows a number at `start` while more typing could bring it within the limits, and then any dash
// and a closing that takes it.
fn Rules.reach_from(self, notation: Notation, chars: [Char], start: Size) -> Size {
  proved require start <= chars.size, @grammar.notations.has(notation)
  claim start <= result <= chars.size and @is_stopped(chars, notation, start, result)
  claim result == start
    or any choice in @choices { @goes_on(chars, notation, choice, start, result) }

  before = visible(chars[..start])
  has_spare_mark = @grammar.can_spare_mark(chars[..start])
  stop = start + number_reach(@goals(before, has_spare_mark), notation, chars[start..])

  // This needn't be the text's longest number. If 1 000 is too large, "1 " is still an amount.
  size = notation.scan(chars[start..stop]).end
  proof only_longest_can_close(self, chars, notation, start, stop, size)
  end = start + (size else return stop)
  rule = @grammar.dash_rule(chars[..start], notation, chars[start..end])
  if rule is :required and @grammar.dashes.is_empty() { return stop }

  // The sign may be still to come. Each choice's range is for its own sign, so only the digits
  // count.
  number = notation.value(chars[start..end], is_negative: false)
  proof value_is_typed(notation, chars[start..end], number)
  closings = @closings(before, number)
  if closings.is_empty() { return stop }

  reach = end + @grammar.closing_reach(rule, closings, chars[end..])
  prove every choice in @choices {
    every k in end..=chars.size {
      if @is_in_closing(chars, notation, choice, start, end, k) { k <= reach }
    }
  } by {
    if @is_in_closing(chars, notation, choice, start, end, k) {
      prove choice.takes(before, value_of(number)) and chars[end..][..k - end] == chars[end..k]
    }
  }

  max(stop, reach)
}

// Returns what a number can become, if it has `before` in front.
fn Rules.goals(self, before: [Char], has_spare_mark: Bool) -> List<Goal> {
  claim every choice in @choices {
    if choice.frame.before == before { result.has(@goal_of(choice, has_spare_mark)) }
  }

  claim every goal in result {
    any choice in @choices {
      choice.frame.before == before and goal == @goal_of(choice, has_spare_mark)
    }
  }

  dashes = @grammar.dashes
  @choices.filter_map(choice => {
    if choice.frame.before != before { return none }

    // A dash settles a spare mark too, but only in a frame that can have one.
    needs_punctuation =
      has_spare_mark and (dashes.is_empty() or not can_follow_dash(dashes, choice.frame.after))
    Goal { range: choice.range, needs_punctuation }
  })
}

// Returns what can come after a number with these digits, if it has `before` in front.
fn Rules.closings(self, before: [Char], number: Number) -> List<[Char]> {
  claim every choice in @choices {
    if choice.takes(before, value_of(number)) { result.has(choice.frame.after) }
  }

  claim every after in result {
    any choice in @choices {
      choice.takes(before, value_of(number)) and choice.frame.after == after
    }
  }

  digits = Magnitude.of_digits(number.whole.bytes + number.fraction.bytes)
  @choices.filter_map(choice => {
    is_taken = choice.frame.before == before and choice.range.has(digits, number.fraction.size)
    if is_taken { choice.frame.after[..] } else { none }
  })
}
