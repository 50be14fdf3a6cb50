// Reads an amount that has to be within a field's limits.

import ./blanks { first_cell_end, visible }
import ./grammar { Frame, Grammar, Reading, affix_reach }
import ./limits { Limits, LimitsError, breach, has_no_unit_twice }
import ./magnitude { Magnitude }
import ./notation { Notation }
import ./range { Range, number_reach }

// A frame that the field takes, and the numbers that it can have inside.
data Choice { frame: Frame, range: Range }

pub type Rules {
  pub readonly grammar: Grammar,
  pub readonly units: List<Limits>,
  choices: List<Choice>,
}
  claim @choices.size > 0 and has_no_unit_twice(@units)

pub fn Rules.new(grammar: Grammar, units: [Limits]) -> Rules {
  if units.is_empty() { fail LimitsError.no_units }

  var choices = List<Choice>()
  for at, limits in units {
    unit = limits.unit
    if units[..at].any(other => other.unit == unit) { fail LimitsError.listed_twice(unit) }
    if not grammar.frames.any(frame => frame.unit == unit) { fail LimitsError.no_symbol(unit) }

    added = choices_for(grammar, limits)
    if added.is_empty() { fail LimitsError.no_amount(unit) }
    choices.extend(added)
  }

  Rules { grammar, units, choices }
}

fn choices_for(grammar: Grammar, limits: Limits) -> List<Choice> {
  grammar.frames.filter_map(frame => {
    if frame.unit != limits.unit { return none }
    Choice { frame, range: try limits.range(frame.is_negative) }
  })
}

// Only the grammar says what a text means, so limits never choose between two readings. They can
// only refuse its amount, or stop it sooner.
pub fn Rules.read(self, chars: [Char]) -> Reading {
  cell = chars[..first_cell_end(chars)]
  match @grammar.read(cell) {
    :complete(amount) if breach(@units, amount) is none => if cell.size == chars.size {
      :complete(amount)
    } else {
      @grammar.read(chars)
    }
    :complete(_) => :stopped(@reach(cell))
    :stopped(at) => :stopped(@reach(cell[..at]))
  }
}

// Given the beginning of an amount, returns how much of it begins one that's within the limits.
fn Rules.reach(self, chars: [Char]) -> Size {
  opening = affix_reach(@choices.map(choice => choice.frame.before[..]), chars)
  start = @grammar.opening_reach(chars)
  if opening < start or start == chars.size { return opening }

  var reach = start
  for notation in @grammar.notations {
    stop = @number_reach(notation, chars, start)
    reach = max(reach, max(stop, @closing_reach(notation, chars, start, stop)))
  }

  reach
}

// Returns how far a number at `start` goes, while more typing could bring it within the limits.
fn Rules.number_reach(self, notation: Notation, chars: [Char], start: Size) -> Size {
  before = visible(chars[..start])
  ranges: List<read Range> =
    @choices.filter_map(choice => if choice.frame.before == before { choice.range } else { none })
  needs_punctuation = @grammar.can_spare_mark(chars[..start], notation.mark)
  start + number_reach(ranges, notation, chars[start..], needs_punctuation)
}

// Returns how far the text goes with a number that's complete by `stop`, and then a closing that
// takes it. That needn't be the text's longest number: if 1 000 is too large, "1 " is still an
// amount.
fn Rules.closing_reach(self, notation: Notation, chars: [Char], start: Size, stop: Size) -> Size {
  end = start + (notation.scan(chars[start..stop]).end else return start)
  if @grammar.can_spare_mark(chars[..start], notation.mark)
      and chars[start..end].all(c => notation.digits.has(c)) {
    return start
  }

  before = visible(chars[..start])
  number = notation.value(chars[start..end], false)
  units = Magnitude.of_digits(number.whole.bytes + number.fraction.bytes)
  closings = @choices.filter_map(choice => {
    is_taken = choice.frame.before == before and choice.range.has(units, number.fraction.size)
    if is_taken { choice.frame.after[..] } else { none }
  })

  if closings.is_empty() { start } else { end + affix_reach(closings, chars[end..]) }
}
