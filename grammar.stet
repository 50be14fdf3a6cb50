// Reads a whole amount, by trying each way that the conventions have to write one.

import ./blanks {
  first_cell_end, is_all_blank, is_blank, is_break_after_text, is_direction_mark, is_one_cell,
  is_tab_or_break, is_unbroken, trim_direction_marks, up_to_last_shown, visible, without_blanks,
  without_direction_marks,
}
import ./notation {
  Notation, beginning_can_finish, number_begins_visibly, number_ends_with_digit,
  number_has_nothing_else, number_has_one_mark, number_prefix_begins,
}
import ./number { Number }

part proofs/cells, proofs/closings, proofs/direction_marks, proofs/grammar

pub type Unit =
  | plain
  | percent         // The number is as it was typed, so 12.5% is 12.5.
  | currency(Text)  // It holds the currency's code.

pub data Amount { number: Number, unit: Unit }

// What can surround a number, such as "($" and ")", and what that means. These two affixes have no
// blanks, and any blanks in the cell around the number are skipped.
pub data Frame { before: List<Char>, after: List<Char>, is_negative: Bool, unit: Unit = :plain }
  where before.all(c => not is_blank(c)) and after.all(c => not is_blank(c))

// An amount is a number in any of the notations, inside any of the frames. If the number is just a
// whole part, any of the dashes can come right after it, unless the frame goes on with a stroke.
pub type Grammar {
  pub readonly notations: List<Notation>,
  pub readonly frames: List<Frame>,
  pub readonly dashes: List<List<Char>>,  // Each has the decimal mark in front, as in ",-".
}
  where notations.size > 0 and frames.size > 0,
    every a in notations {
      every b in notations { are_compatible(a, b) }
    },
    every notation in notations {
      every frame in frames { has_no_digits(frame, notation) }
    }
  claim has_no_lookalikes(@frames)
  claim are_marked_dashes(@dashes, @notations)
  claim leave_meaning_clear(@dashes, @frames) and leave_mark_clear(@dashes, @frames)

// Whether a character has the same meaning in both, if it's a digit or the decimal mark of either.
pub fn are_compatible(a: Notation, b: Notation) -> Bool {
  a.mark == b.mark and (a.digits == b.digits or a.digits.all(digit => not b.digits.has(digit)))
}

pub fn has_no_digits(frame: Frame, notation: Notation) -> Bool {
  notation.digits.all(digit => not frame.before.has(digit) and not frame.after.has(digit))
}

pub spec fn has_no_lookalikes(frames: [Frame]) -> Bool {
  every a in frames {
    every b in frames {
      if a.before == b.before and a.after == b.after { a == b }
    }
  }
}

pub spec fn are_marked_dashes(dashes: [List<Char>], notations: [Notation]) -> Bool {
  every notation in notations {
    every dash in dashes {
      dash.first() == notation.mark and is_dash_like(dash, notation)
    }
  }
}

pub spec fn is_dash_like(dash: [Char], notation: Notation) -> Bool {
  every c in dash { not is_blank(c) and not notation.digits.has(c) }
}

pub spec fn leave_meaning_clear(dashes: [List<Char>], frames: [Frame]) -> Bool {
  every a in frames {
    every b in frames { not confuse_meaning(dashes, a, b) }
  }
}

pub spec fn leave_mark_clear(dashes: [List<Char>], frames: [Frame]) -> Bool {
  every a in frames {
    every b in frames { not confuse_mark(dashes, a, b) }
  }
}

// Whether a closing can come after a dash. It can't if it starts like more of one, as in 5,--.
pub spec fn is_clear_of_dashes(dashes: [List<Char>], after: [Char]) -> Bool {
  not (after.first() is some(first) and is_hyphen_or_minus(first))
    and every dash in dashes { not starts_like_dash(after, dash) }
}

pub spec fn starts_like_dash(chars: [Char], dash: [Char]) -> Bool {
  dash.size > 0 and dash[1..].is_prefix_of(chars)
}

// Whether `a` with a dash looks like `b`, with or without one, and they differ in sign or unit.
pub spec fn confuse_meaning(dashes: [List<Char>], a: Frame, b: Frame) -> Bool {
  a.before == b.before
    and (a.is_negative != b.is_negative or a.unit != b.unit)
    and is_clear_of_dashes(dashes, a.after)
    and any dash in dashes {
      dash + a.after == b.after
        or (is_clear_of_dashes(dashes, b.after)
          and any other in dashes { dash + a.after == other + b.after })
    }
}

// Whether `a`, around digits and a dash, looks like `b` around the mark and those digits.
pub spec fn confuse_mark(dashes: [List<Char>], a: Frame, b: Frame) -> Bool {
  (b.before.size == 0 or is_never_abbreviated(b.before[b.before.size - 1]))
    and is_clear_of_dashes(dashes, a.after)
    and any dash in dashes {
      a.before == b.before + dash.first_items(1) and dash + a.after == b.after
    }
}

pub inline fn Grammar.new(
  take notations: List<Notation>,
  take frames: List<Frame>,
  take dashes: List<List<Char>>,
) -> Grammar {
  proved require has_no_lookalikes(frames), are_marked_dashes(dashes, notations)
  proved require leave_meaning_clear(dashes, frames), leave_mark_clear(dashes, frames)

  Grammar { notations, frames, dashes }
}

// One way to take a text apart, in which its number is from `start` to `end`. Right after that
// is the mark and its dash, unless `dash` is empty.
pub spec data Layout { notation: Notation, frame: Frame, start: Int, end: Int, dash: List<Char> }

// This is the definition of an amount that the claims use.
pub spec fn Grammar.is_amount(self, chars: [Char]) -> Bool {
  any layout: Layout { @fits(chars, layout) }
}

pub spec fn Grammar.fits(self, chars: [Char], layout: Layout) -> Bool {
  is_one_cell(chars)
    and @opens(chars, layout.notation, layout.frame, layout.start)
    and has_number(chars, layout.notation, layout.start, layout.end)
    and @dashes_for(chars[..layout.start], layout.notation, chars[layout.start..layout.end])
      .has(layout.dash)
    and @can_follow(layout.dash, layout.frame.after)
    and is_closing(chars[layout.end..], layout.dash, layout.frame.after)
}

pub spec fn Grammar.can_follow(self, dash: [Char], after: [Char]) -> Bool {
  dash.size == 0 or is_clear_of_dashes(@dashes, after)
}

// Whether `tail` is the dash, with nothing before it or inside it, and then the closing.
pub spec fn is_closing(tail: [Char], dash: [Char], after: [Char]) -> Bool {
  dash.is_prefix_of(tail) and without_blanks(tail[dash.size..]) == after
}

// Whether the text opens with the frame, so that a number can be at `start`.
pub spec fn Grammar.opens(
  self,
  chars: [Char],
  notation: Notation,
  frame: Frame,
  start: Int,
) -> Bool {
  @notations.has(notation)
    and @frames.has(frame)
    and 0 <= start < chars.size
    and without_blanks(chars[..start]) == frame.before
    and (chars[start] != notation.mark or @is_clear_mark(frame.before, notation.mark))
    and not @ends_with_loose_point(chars[..start])
}

// A mark or a separator with a blank in front of it and a digit right after it looks like the start
// of a number.
spec fn Grammar.ends_with_loose_point(self, opening: [Char]) -> Bool {
  chars = up_to_last_shown(opening)
  chars.size >= 2 and is_blank(chars[chars.size - 2]) and any notation in @notations {
    last = chars[chars.size - 1]
    last == notation.mark or (notation.separators.has(last) and not is_blank(last))
  }
}

// A number can only start with its decimal mark if that couldn't be part of a symbol, and what's
// before it couldn't be a dash for no whole part.
spec fn Grammar.is_clear_mark(self, before: [Char], mark: Char) -> Bool {
  (before.size == 0 or is_never_abbreviated(before[before.size - 1]))
    and not (@dashes.size > 0 and before.last() is some(last) and is_hyphen_or_minus(last))
    and every frame in @frames { not (before + [mark]).is_prefix_of(frame.before) }
}

pub spec fn has_number(chars: [Char], notation: Notation, start: Int, end: Int) -> Bool {
  0 <= start < end <= chars.size and notation.is_number(chars[start..end])
}

// A number can have any of the dashes if it has no mark of its own. It can go without one unless it
// could then have started any earlier.
pub spec fn Grammar.dashes_for(
  self,
  opening: [Char],
  notation: Notation,
  number: [Char],
) -> [List<Char>] {
  is_in_doubt = @ends_with_spare_mark(opening, notation.mark) and notation.all_digits(number)
  (if number.has(notation.mark) { [] } else { @dashes }) + if is_in_doubt { [] } else { [[]] }
}

// Whether the opening ends with a mark that it's whole without, and that could start a number
// there.
pub spec fn Grammar.ends_with_spare_mark(self, opening: [Char], mark: Char) -> Bool {
  chars = up_to_last_shown(opening)
  if chars.last() != mark { return false }

  before = without_blanks(chars[..chars.size - 1])
  (before.size == 0 or is_never_abbreviated(before[before.size - 1]))
    and any frame in @frames { frame.before == before }
}

// These are ( + - − $ £ €. The claims have their own list, so that a slip in the code's can't
// change them too.
spec fn is_never_abbreviated(c: Char) -> Bool {
  Int(c) is 0x28 | 0x2b | 0x2d | 0x2212 | 0x24 | 0xa3 | 0x20ac
}

pub spec fn is_hyphen_or_minus(c: Char) -> Bool { Int(c) is 0x2d | 0x2212 }

// Whether the amount has the digits, the sign and the unit that this layout finds in the text.
pub spec fn Layout.gives(self, chars: [Char], amount: Amount) -> Bool {
  0 <= @start <= @end <= chars.size
    and @notation.has_digits_of(amount.number, chars[@start..@end])
    and amount.number.is_negative == @frame.is_negative
    and amount.unit == @frame.unit
}

pub spec fn Grammar.can_mean(self, chars: [Char], amount: Amount) -> Bool {
  any layout: Layout { @fits(chars, layout) and layout.gives(chars, amount) }
}

pub spec data Ending { chars: List<Char> }

// Whether the text is an amount, or more typing could make it one.
pub spec fn Grammar.begins_amount(self, chars: [Char]) -> Bool {
  any ending: Ending { @is_amount(chars + ending.chars) }
}

pub type Reading =
  | complete(Amount)
  | stopped(Size)  // after this many characters, which are the beginning of some amount

// Whether the reading is the text's meaning, or else stops just where the text goes wrong or ends.
pub spec fn Grammar.reads_as(self, chars: [Char], reading: Reading) -> Bool {
  match reading {
    :complete(amount) => @is_amount(chars) and @can_mean(chars, amount)
    :stopped(reach) => not @is_amount(chars)
      and reach <= chars.size
      and @begins_amount(chars[..reach])
      and every k in reach + 1..=chars.size { not @begins_amount(chars[..k]) }
  }
}

// An amount has to be finished within one cell, and only blanks can follow that. Otherwise the dash
// that a sheet shows for zero would become its neighbor's minus.
pub fn Grammar.read(self, chars: [Char]) -> Reading {
  claim @reads_as(chars, result)

  end = first_cell_end(chars)
  reading = @read_cell(chars[..end])
  if reading is :complete(_) and chars[end..].find_where(c => not is_blank(c)) is some(gap) {
    proof next_cell_is_wrong(self, chars, end, end + gap)
    return :stopped(end + gap)
  }

  proof cell_decides(self, chars, end, reading)
  reading
}

fn Grammar.read_cell(self, chars: [Char]) -> Reading {
  proved require is_unbroken(chars)
  claim @reads_as(chars, result)

  // No affix has a digit, so a number can only start where the opening affixes stop matching.
  start = @opening_reach(chars)
  var reach = start
  proof opening_can_finish(self, chars[..start])
  for done, notation in @notations {
    // The text can still be finished at `reach`, and no notation so far gets further.
    invariant start <= reach <= chars.size and @begins_amount(chars[..reach])
    invariant every i in 0..done { @is_stopped(chars, @notations[i], start, reach) }

    match @read_from(notation, chars, start) {
      :complete(amount) => return :complete(amount)
      :stopped(at) => reach = max(reach, at)
    }
  }

  proof nothing_goes_further(self, chars, start, reach)
  :stopped(reach)
}

pub fn Grammar.opening_reach(self, chars: [Char]) -> Size {
  claim @opening_ends_at(chars, result)

  affix_reach(@frames.map(frame => frame.before[..]), chars)
}

// Reads a number at `start`, and then the rest of a frame that opens with what's before it.
fn Grammar.read_from(self, notation: Notation, chars: [Char], start: Size) -> Reading {
  proved require is_unbroken(chars), @notations.has(notation), @opening_ends_at(chars, start)
  claim if result is :complete(amount) { @can_mean(chars, amount) }
  claim if result is :stopped(at) {
    start <= at <= chars.size
      and (at == start or @begins_amount(chars[..at]))
      and @is_stopped(chars, notation, start, at)
  }

  before = visible(chars[..start])
  closings = @closings(before)
  if closings.is_empty() { return :stopped(start) }
  if chars.get(start) == notation.mark and before.last() is some(last) {
    if not can_precede_mark(last) { return :stopped(start) }

    // The price tags that write 5,- for five euros write -,50 for fifty cents.
    if not @dashes.is_empty() and is_stroke(last) { return :stopped(start) }
  }

  // "Rs .500" could be half a rupee, or "Rs." with a stray space and then five hundred. Where
  // the point separates groups, it could be a misplaced separator.
  if trim_direction_marks(chars[..start]) is [.., gap, point]
      and is_blank(gap)
      and @is_punctuation(point) {
    return :stopped(start)
  }

  scan = notation.scan(chars[start..])
  prove if scan.end is none { @is_stopped(chars, notation, start, start + scan.reach) } by {
    no_number_is_stopped(self, chars, notation, start, start + scan.reach)
  }

  proof scan_can_finish(self, chars, notation, start, start + scan.reach)
  end = start + (scan.end else return :stopped(start + scan.reach))

  dashes = @dashes_after(chars[..start], notation, chars[start..end])
  reach = end + @closing_reach(dashes, closings, chars[end..])
  proof closing_can_finish(self, chars, notation, start, end, reach)
  if reach == chars.size and @frame(before, dashes, chars[end..]) is some(frame) {
    number = notation.value(chars[start..end], frame.is_negative)
    amount = Amount { number, unit: frame.unit }
    proof closed_number_is_meant(self, chars, notation, frame, start, end, amount)
    return :complete(amount)
  }

  proof closing_is_stopped(self, chars, notation, start, end, max(start + scan.reach, reach))

  // Either may get further. After "1 ", the space could be a separator or come before a symbol.
  :stopped(max(start + scan.reach, reach))
}

// Returns the dashes that can come right after the number. An empty one means that it needs none.
pub fn Grammar.dashes_after(
  self,
  opening: [Char],
  notation: Notation,
  number: [Char],
) -> List<List<Char>> {
  claim result == @dashes_for(opening, notation, number)

  var dashes = List<List<Char>>()
  if not @dashes.is_empty() and not number.has(notation.mark) { dashes.extend(@dashes) }

  // If "$" and "$." are both listed, "$.500" is both 0.500 and 500. A separator or a second mark
  // would settle it.
  is_in_doubt = @can_spare_mark(opening, notation.mark) and number.all(c => notation.digits.has(c))
  if not is_in_doubt { dashes.push([]) }
  dashes
}

// Whether `c` is the decimal mark, or a separator that can be seen.
fn Grammar.is_punctuation(self, c: Char) -> Bool {
  not is_blank(c) and @notations.any(notation => c == notation.mark or notation.separators.has(c))
}

// Whether a mark at the end of the opening could be the number's instead.
pub fn Grammar.can_spare_mark(self, opening: [Char], mark: Char) -> Bool {
  claim result == @ends_with_spare_mark(opening, mark)

  chars = trim_direction_marks(opening)
  if chars.last() != mark { return false }

  before = visible(chars[..chars.size - 1])
  if before.last() is some(last) and not can_precede_mark(last) { return false }
  not @closings(before).is_empty()
}

// Whether a number that follows `c` can start with its decimal mark, as in $.50. After other
// symbols a point may end an abbreviation, and Rs.500 is five hundred rupees, not half of one.
pub fn can_precede_mark(c: Char) -> Bool {
  claim result == is_never_abbreviated(c)

  c is '(' | '+' | '-' | '−' | '$' | '£' | '€'
}

// Whether `c` could be meant as either a minus or a dash, whichever of those are listed.
fn is_stroke(c: Char) -> Bool {
  claim result == is_hyphen_or_minus(c)

  c is '-' | '−'
}

// Whether a closing can come after a dash. If it starts with a stroke, that could be more of the
// dash, as in 5,-- for five euros.
pub fn can_follow_dash(dashes: [List<Char>], after: [Char]) -> Bool {
  claim result == is_clear_of_dashes(dashes, after)

  if after.first() is some(first) and is_stroke(first) { return false }
  not dashes.any(dash => not dash.is_empty() and after.starts_with(dash[1..]))
}

// Returns what can come after a number that has `before` in front of it.
fn Grammar.closings(self, before: [Char]) -> List<[Char]> {
  claim every frame in @frames {
    if frame.before == before { result.has(frame.after) }
  }

  claim every after in result {
    any frame in @frames { frame.before == before and frame.after == after }
  }

  @frames.filter_map(frame => if frame.before == before { frame.after[..] } else { none })
}

// Finds a frame that opens with `before`, if `tail` is one of the dashes and then its closing.
fn Grammar.frame(self, before: [Char], dashes: [List<Char>], tail: [Char]) -> read Frame? {
  claim if result is some(frame) {
    @frames.has(frame) and frame.before == before and @is_any_closing(tail, dashes, frame.after)
  } else {
    every frame in @frames {
      frame.before != before or not @is_any_closing(tail, dashes, frame.after)
    }
  }

  for dash in dashes {
    after = visible(tail.strip_prefix(dash) else continue)
    if not dash.is_empty() and not can_follow_dash(@dashes, after) { continue }
    if @frames.first_where(frame => frame.before == before and frame.after == after)
        is some(frame) {
      return frame
    }
  }

  none
}

// Returns how many characters are the beginning of some dash and then some closing. Each dash is
// tried, since the rest of a longer one could be the start of a closing instead.
pub fn Grammar.closing_reach(self, dashes: [List<Char>], closings: [[Char]], tail: [Char]) -> Size {
  proved require closings.size > 0
  claim result <= tail.size
  claim result == 0 or any after in closings { @begins_any_closing(tail[..result], dashes, after) }
  claim every after in closings {
    every k in result + 1..=tail.size { not @begins_any_closing(tail[..k], dashes, after) }
  }

  claim every after in closings {
    if @is_any_closing(tail, dashes, after) { result == tail.size }
  }

  var reach = 0
  for dash in dashes { reach = max(reach, @dash_reach(dash, closings, tail)) }

  reach
}

fn Grammar.dash_reach(self, dash: [Char], closings: [[Char]], tail: [Char]) -> Size {
  proved require closings.size > 0
  claim result <= tail.size
  claim result == 0 or any after in closings {
    @can_follow(dash, after) and begins_closing(tail[..result], dash, after)
  }

  claim every after in closings {
    every k in result + 1..=tail.size {
      not (@can_follow(dash, after) and begins_closing(tail[..k], dash, after))
    }
  }

  if dash.is_empty() { return affix_reach(closings, tail) }

  matched = tail.common_prefix(dash).size
  if matched == 0 { return 0 }

  // Even the dash's mark leads nowhere if no closing can follow the dash.
  followers = closings.filter(after => can_follow_dash(@dashes, after))
  if followers.is_empty() { return 0 }
  if matched < dash.size { matched } else { matched + affix_reach(followers, tail[matched..]) }
}

// Returns how many characters are the beginning of some affix, once their blanks are left out.
pub fn affix_reach(affixes: [[Char]], chars: [Char]) -> Size {
  proved require affixes.size > 0
  claim result <= chars.size
  claim any affix in affixes { without_blanks(chars[..result]).is_prefix_of(affix) }
  claim every affix in affixes {
    every k in result + 1..=chars.size { not without_blanks(chars[..k]).is_prefix_of(affix) }
  }

  var seen = List<Char>()
  for at, c in chars {
    invariant seen == without_blanks(chars[..at])

    if is_blank(c) { continue }
    seen.push(c)
    if not affixes.any(affix => affix.starts_with(seen)) { return at }
  }

  chars.size
}
