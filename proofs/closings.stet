// Shows how what follows a number, which is any dash and then a closing, can be typed bit by bit.

part of grammar

pub spec fn begins_closing(tail: [Char], exact: [Char], after: [Char]) -> Bool {
  tail.is_prefix_of(exact)
    or (exact.is_prefix_of(tail) and without_blanks(tail[exact.size..]).is_prefix_of(after))
}

pub spec fn Grammar.begins_closing_with(
  self,
  tail: [Char],
  rule: DashRule,
  dash: List<Char>?,
  after: [Char],
) -> Bool {
  @allows_dash(rule, dash, after) and begins_closing(tail, @as_typed(dash), after)
}

spec fn Grammar.is_closing_with(
  self,
  tail: [Char],
  rule: DashRule,
  dash: List<Char>?,
  after: [Char],
) -> Bool {
  @allows_dash(rule, dash, after) and is_closing(tail, @as_typed(dash), after)
}

pub spec fn Grammar.begins_any_closing(self, tail: [Char], rule: DashRule, after: [Char]) -> Bool {
  @begins_closing_with(tail, rule, none, after)
    or any dash in @dashes { @begins_closing_with(tail, rule, dash, after) }
}

spec fn Grammar.is_any_closing(self, tail: [Char], rule: DashRule, after: [Char]) -> Bool {
  @is_closing_with(tail, rule, none, after)
    or any dash in @dashes { @is_closing_with(tail, rule, dash, after) }
}

// Whether no more than `reach` characters are the beginning of this dash and one of the closings.
spec fn Grammar.goes_no_further(
  self,
  tail: [Char],
  rule: DashRule,
  dash: List<Char>?,
  closings: [[Char]],
  reach: Int,
) -> Bool {
  reach >= 0 and every after in closings {
    every k in reach + 1..=tail.size { not @begins_closing_with(tail[..k], rule, dash, after) }
  }
}

// Returns a dash that `tail` could be the beginning of, along with the closing.
pub spec fn Grammar.dash_begun(self, tail: [Char], rule: DashRule, after: [Char]) -> List<Char>? {
  @dashes.first_where(dash => @begins_closing_with(tail, rule, dash, after))
}

// Returns what has to be typed after `tail` to finish `exact` and the closing.
pub spec fn rest_of_closing(tail: [Char], exact: [Char], after: [Char]) -> [Char] {
  if tail.size < exact.size {
    exact[tail.size..] + after
  } else {
    rest_of(after, tail[exact.size..])
  }
}

pub proof fn closing_is_finished(notation: Notation, tail: [Char], exact: [Char], frame: Frame) {
  require begins_closing(tail, exact, frame.after),
    has_no_blank_or_digit(exact, notation),
    has_no_breaks(tail)

  spec finished = tail + rest_of_closing(tail, exact, frame.after)
  claim is_closing(finished, exact, frame.after) and has_no_breaks(finished)

  if tail.size >= exact.size {
    prove finished[exact.size..] == tail[exact.size..] + rest_of(frame.after, tail[exact.size..])
  }
}

pub proof fn closing_prefix_begins(tail: [Char], exact: [Char], after: [Char], size: Int) {
  require is_closing(tail, exact, after), 0 <= size <= tail.size
  claim begins_closing(tail[..size], exact, after)
}

pub proof fn closing_has_no_digit(
  grammar: Grammar,
  notation: Notation,
  frame: Frame,
  rule: DashRule,
  tail: [Char],
  at: Int,
) {
  require grammar.notations.has(notation), grammar.frames.has(frame)
  require 0 <= at < tail.size, notation.digits.has(tail[at])
  claim not grammar.begins_any_closing(tail, rule, frame.after)

  prove has_no_digits(frame, notation)
}

pub proof fn layout_takes_dash(
  grammar: Grammar,
  chars: [Char],
  layout: Layout,
  amount: Amount,
  dash: [Char],
) {
  require grammar.fits(chars, layout), layout.gives(chars, amount), layout.dash is none
  require not chars[layout.start..layout.end].has(layout.notation.mark), grammar.dashes.has(dash)
  require is_clear_of_dashes(grammar.dashes, layout.frame.after)

  spec typed = [grammar.mark] + dash
  spec dashed = chars[..layout.end] + typed + chars[layout.end..]
  claim grammar.can_mean(dashed, amount)

  prove has_no_blank_or_digit(typed, layout.notation)
  cell_takes_more(chars, layout.end, typed)
  moved = Layout { ..layout, dash }
  prove grammar.fits(dashed, moved) and moved.gives(dashed, amount)
}
