// Shows how what follows a number, which is any dash and then a closing, can be typed bit by bit.

part of grammar

pub spec fn begins_closing(tail: [Char], dash: [Char], after: [Char]) -> Bool {
  tail.is_prefix_of(dash)
    or (dash.is_prefix_of(tail) and without_blanks(tail[dash.size..]).is_prefix_of(after))
}

pub spec fn Grammar.begins_any_closing(
  self,
  tail: [Char],
  dashes: [List<Char>],
  after: [Char],
) -> Bool {
  any dash in dashes {
    @can_follow(dash, after) and begins_closing(tail, dash, after)
  }
}

spec fn Grammar.is_any_closing(self, tail: [Char], dashes: [List<Char>], after: [Char]) -> Bool {
  any dash in dashes { @can_follow(dash, after) and is_closing(tail, dash, after) }
}

// Returns what has to be typed after `tail` to finish the dash and the closing.
pub spec fn rest_of_closing(tail: [Char], dash: [Char], after: [Char]) -> [Char] {
  if tail.size < dash.size { dash[tail.size..] + after } else { rest_of(after, tail[dash.size..]) }
}

pub proof fn closing_is_finished(notation: Notation, tail: [Char], dash: [Char], frame: Frame) {
  require begins_closing(tail, dash, frame.after),
    has_no_blank_or_digit(dash, notation),
    has_no_breaks(tail)

  spec finished = tail + rest_of_closing(tail, dash, frame.after)
  claim is_closing(finished, dash, frame.after) and has_no_breaks(finished)

  if tail.size >= dash.size {
    prove finished[dash.size..] == tail[dash.size..] + rest_of(frame.after, tail[dash.size..])
  }
}

pub proof fn closing_prefix_begins(tail: [Char], dash: [Char], after: [Char], size: Int) {
  require is_closing(tail, dash, after), 0 <= size <= tail.size
  claim begins_closing(tail[..size], dash, after)
}

pub proof fn closing_has_no_digit(
  grammar: Grammar,
  notation: Notation,
  frame: Frame,
  dashes: [List<Char>],
  tail: [Char],
  at: Int,
) {
  require grammar.notations.has(notation), grammar.frames.has(frame)
  require every dash in dashes { dash.size == 0 or grammar.dashes.has(dash) }
  require 0 <= at < tail.size, notation.digits.has(tail[at])
  claim not grammar.begins_any_closing(tail, dashes, frame.after)

  prove has_no_digits(frame, notation)
  prove every dash in dashes { not begins_closing(tail, dash, frame.after) }
}

pub proof fn layout_takes_dash(
  grammar: Grammar,
  chars: [Char],
  layout: Layout,
  amount: Amount,
  dash: [Char],
) {
  require grammar.fits(chars, layout), layout.gives(chars, amount), layout.dash.size == 0
  require not chars[layout.start..layout.end].has(layout.notation.mark), grammar.dashes.has(dash)
  require is_clear_of_dashes(grammar.dashes, layout.frame.after)

  spec dashed = chars[..layout.end] + dash + chars[layout.end..]
  claim grammar.can_mean(dashed, amount)

  number = chars[layout.start..layout.end]
  number_ends_with_digit(layout.notation, number)
  prove has_no_blank_or_digit(dash, layout.notation)
  cell_takes_more(chars, layout.end, dash)
  prove dashed[..layout.start] == chars[..layout.start]
    and dashed[layout.start..layout.end] == number
  prove dashed[layout.end..] == dash + chars[layout.end..]
  prove is_closing(dashed[layout.end..], dash, layout.frame.after)
  moved = Layout { ..layout, dash }
  prove grammar.fits(dashed, moved) and moved.gives(dashed, amount)
}
