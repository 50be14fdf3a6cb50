// Reads a whole amount, by trying each way that the conventions have to write one.

import ./blanks { is_blank, visible }
import ./notation { Notation }
import ./number { Number }

pub type Unit =
  | plain
  | percent         // The number is as it was typed, so 12.5% is 12.5.
  | currency(Text)  // It holds the currency's code.

pub data Amount { number: Number, unit: Unit }

// What can surround a number, such as "($" and ")", and what that means. These two affixes have no
// blanks, and any blanks in the text around the number are skipped.
pub data Frame { before: List<Char>, after: List<Char>, is_negative: Bool, unit: Unit = :plain }

// An amount is a number in any of the notations, inside any of the frames.
pub data Grammar { notations: List<Notation>, frames: List<Frame> }

pub type Reading =
  | complete(Amount)
  | stopped(Size)  // after this many characters, which are the beginning of some amount

pub fn Grammar.read(self, chars: [Char]) -> Reading {
  // No affix has a digit, so a number can only start where the opening affixes stop matching.
  start = affix_reach(@frames.map(frame => frame.before[..]), chars)
  var reach = start
  for notation in @notations {
    match @read_from(notation, chars, start) {
      :complete(amount) => return :complete(amount)
      :stopped(at) => reach = max(reach, at)
    }
  }

  :stopped(reach)
}

// Reads a number at `start`, and then the rest of a frame that opens with what's before it.
fn Grammar.read_from(self, notation: Notation, chars: [Char], start: Size) -> Reading {
  before = visible(chars[..start])
  closings = @closings(before)
  if closings.is_empty() { return :stopped(start) }
  if chars.get(start) == notation.mark and not can_precede_mark(before) { return :stopped(start) }

  scan = notation.scan(chars[start..])
  end = start + (scan.end else return :stopped(start + scan.reach))
  reach = end + affix_reach(closings, chars[end..])
  if reach == chars.size and @frame(before, visible(chars[end..])) is some(frame) {
    number = notation.value(chars[start..end], frame.is_negative)
    return :complete(Amount { number, unit: frame.unit })
  }

  // Either may get further. After "1 ", the space could be a separator or come before a symbol.
  :stopped(max(start + scan.reach, reach))
}

// Whether a number that follows `before` can start with its decimal mark, as in $.50. After other
// symbols a point may end an abbreviation, and Rs.500 is five hundred rupees, not half of one.
fn can_precede_mark(before: [Char]) -> Bool {
  last = before.last() else return true
  last is '(' | '+' | '-' | '−' | '$' | '£' | '€'
}

// Returns what can come after a number that has `before` in front of it.
fn Grammar.closings(self, before: [Char]) -> List<[Char]> {
  @frames.filter_map(frame => if frame.before == before { frame.after[..] } else { none })
}

fn Grammar.frame(self, before: [Char], after: [Char]) -> read Frame? {
  @frames.first_where(frame => frame.before == before and frame.after == after)
}

// Returns how many characters are the beginning of some affix, once their blanks are left out.
fn affix_reach(affixes: [[Char]], chars: [Char]) -> Size {
  var seen = List<Char>()
  for at, c in chars {
    if is_blank(c) { continue }
    seen.push(c)
    if not affixes.any(affix => affix.starts_with(seen)) { return at }
  }

  chars.size
}
