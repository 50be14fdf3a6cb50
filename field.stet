// Reads an amount that has to be within a field's limits.

import ./grammar { Frame, Grammar }
import ./limits { Limits, LimitsError }
import ./range { Range }

// A frame that the field takes, and the numbers that it can have inside.
data Choice { frame: Frame, range: Range }

pub type Rules { grammar: Grammar, units: List<Limits>, choices: List<Choice> }

pub fn Rules.new(grammar: Grammar, units: [Limits]) -> Rules {
  if units.is_empty() { fail LimitsError.no_units }

  var choices = List<Choice>()
  for at, limits in units {
    unit = limits.unit
    if units[..at].any(other => other.unit == unit) { fail LimitsError.listed_twice(unit) }
    if not grammar.frames.any(frame => frame.unit == unit) { fail LimitsError.no_symbol(unit) }

    added = choices_for(grammar, limits)
    if added.is_empty() { fail LimitsError.no_amount(unit) }
    choices.extend(added)
  }

  Rules { grammar, units, choices }
}

fn choices_for(grammar: Grammar, limits: Limits) -> List<Choice> {
  grammar.frames.filter_map(frame => {
    if frame.unit != limits.unit { return none }
    Choice { frame, range: try limits.range(frame.is_negative) }
  })
}
