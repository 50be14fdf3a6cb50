// Reads a whole amount, by trying each way that the conventions have to write one. layout.stet
// has the definitions that the claims use.

import ./blanks {
  first_cell_end, is_all_blank, is_blank, is_break_after_text, is_direction_mark, is_one_cell,
  is_tab_or_break, is_unbroken, trim_direction_marks, up_to_last_shown, visible, without_blanks,
  without_direction_marks,
}
import ./notation {
  Notation, beginning_can_finish, number_begins_visibly, number_ends_with_digit,
  number_has_nothing_else, number_has_one_mark, number_prefix_begins,
}
import ./number { Number }

part layout, proofs/cells, proofs/closings, proofs/direction_marks, proofs/grammar

pub type Unit =
  | plain
  | percent         // The number is as it was typed, so 12.5% is 12.5.
  | currency(Text)  // It holds the currency's code.

pub data Amount { number: Number, unit: Unit }

// What can surround a number, such as "($" and ")", and what that means. These two affixes have no
// blanks, and any blanks in the cell around the number are skipped.
pub data Frame { before: List<Char>, after: List<Char>, is_negative: Bool, unit: Unit = :plain }
  where before.all(c => not is_blank(c)) and after.all(c => not is_blank(c))

// An amount is a number in any of the notations, inside any of the frames. If the number is just a
// whole part, the mark and any of the dashes can come right after it, unless the frame goes on with
// a stroke. A stroke is "-", "−" or one of the dashes.
pub type Grammar {
  pub readonly mark: Char,
  pub readonly notations: List<Notation>,
  pub readonly frames: List<Frame>,
  pub readonly dashes: List<List<Char>>,  // as they were listed, without the mark
}
  where notations.size > 0 and frames.size > 0,
    every notation in notations { notation.mark == mark },
    every a in notations {
      every b in notations { are_compatible(a, b) }
    },
    every notation in notations {
      every frame in frames { has_no_digits(frame, notation) }
    }
  claim has_no_lookalikes(@frames)
  claim are_plain_dashes(@dashes, @notations)
  claim leave_meaning_clear(@mark, @dashes, @frames) and leave_mark_clear(@mark, @dashes, @frames)

// Whether a character has the same meaning in both, if it's a digit or the decimal mark of either.
pub fn are_compatible(a: Notation, b: Notation) -> Bool {
  a.mark == b.mark and (a.digits == b.digits or a.digits.all(digit => not b.digits.has(digit)))
}

pub fn has_no_digits(frame: Frame, notation: Notation) -> Bool {
  notation.digits.all(digit => not frame.before.has(digit) and not frame.after.has(digit))
}

pub inline fn Grammar.new(
  mark: Char,
  take notations: List<Notation>,
  take frames: List<Frame>,
  take dashes: List<List<Char>>,
) -> Grammar {
  proved require has_no_lookalikes(frames), are_plain_dashes(dashes, notations)
  proved require leave_meaning_clear(mark, dashes, frames), leave_mark_clear(mark, dashes, frames)

  Grammar { mark, notations, frames, dashes }
}

pub type Reading =
  | complete(Amount)
  | stopped(Size)  // after this many characters, which are the beginning of some amount

// An amount has to be finished within one cell, and only blanks can follow that. Otherwise the dash
// that a sheet shows for zero would become its neighbor's minus.
pub fn Grammar.read(self, chars: [Char]) -> Reading {
  claim @reads_as(chars, result)

  end = first_cell_end(chars)
  @read_past_cell(chars, end, @read_cell(chars[..end]))
}

// Given the reading of the first cell, which stops at `end`, returns that of the whole text.
pub fn Grammar.read_past_cell(self, chars: [Char], end: Size, take reading: Reading) -> Reading {
  proved require end == chars.size or is_break_after_text(chars, end)
  proved require @reads_as(chars[..end], reading)
  claim @reads_as(chars, result)

  if reading is :complete(_) and chars[end..].find_where(c => not is_blank(c)) is some(gap) {
    proof next_cell_is_wrong(self, chars, end, end + gap)
    return :stopped(end + gap)
  }

  proof cell_decides(self, chars, end, reading)
  reading
}

pub fn Grammar.read_cell(self, chars: [Char]) -> Reading {
  proved require is_unbroken(chars)
  claim @reads_as(chars, result)

  // No affix has a digit, so a number can only start where the opening affixes stop matching.
  start = @opening_reach(chars)
  var reach = start
  proof opening_can_finish(self, chars[..start])
  for done, notation in @notations {
    // The text can still be finished at `reach`, and no notation so far gets further.
    invariant start <= reach <= chars.size and @begins_amount(chars[..reach])
    invariant every i in 0..done { @is_stopped(chars, @notations[i], start, reach) }

    match @read_from(notation, chars, start) {
      :complete(amount) => return :complete(amount)
      :stopped(at) => reach = max(reach, at)
    }
  }

  proof nothing_goes_further(self, chars, start, reach)
  :stopped(reach)
}

pub fn Grammar.opening_reach(self, chars: [Char]) -> Size {
  claim @opening_ends_at(chars, result)

  affix_reach(@frames.map(frame => frame.before[..]), chars)
}

// Reads a number at `start`, and then the rest of a frame that opens with what's before it.
fn Grammar.read_from(self, notation: Notation, chars: [Char], start: Size) -> Reading {
  proved require is_unbroken(chars), @notations.has(notation), @opening_ends_at(chars, start)
  claim if result is :complete(amount) { @can_mean(chars, amount) }
  claim if result is :stopped(at) {
    start <= at <= chars.size
      and (at == start or @begins_amount(chars[..at]))
      and @is_stopped(chars, notation, start, at)
  }

  before = visible(chars[..start])
  closings = @closings(before)
  if closings.is_empty() or not @can_start_number(chars, start, before) { return :stopped(start) }

  scan = notation.scan(chars[start..])
  prove if scan.end is none { @is_stopped(chars, notation, start, start + scan.reach) } by {
    no_number_is_stopped(self, chars, notation, start, start + scan.reach)
  }

  proof scan_can_finish(self, chars, notation, start, start + scan.reach)
  end = start + (scan.end else return :stopped(start + scan.reach))

  rule = @dash_rule(chars[..start], notation, chars[start..end])
  reach = end + @closing_reach(rule, closings, chars[end..])
  proof closing_can_finish(self, chars, notation, start, end, reach)
  if reach == chars.size and @closed_frame(before, rule, chars[end..]) is some(frame) {
    number = notation.value(chars[start..end], frame.is_negative)
    amount = Amount { number, unit: frame.unit }
    proof closed_number_is_meant(self, chars, notation, frame, start, end, amount)
    return :complete(amount)
  }

  proof closing_is_stopped(self, chars, notation, start, end, max(start + scan.reach, reach))

  // Either may get further. After "1 ", the space could be a separator or come before a symbol.
  :stopped(max(start + scan.reach, reach))
}

// Whether a number can start at `start`, given that `before` is what can be seen in front of it.
fn Grammar.can_start_number(self, chars: [Char], start: Size, before: [Char]) -> Bool {
  proved require start <= chars.size

  if chars.get(start) == @mark and (not can_precede_mark(before) or @could_end_with_dash(before)) {
    return false
  }

  not @has_loose_point(chars[..start])
}

// Whether a mark after `before` could be meant as the start of a number, as in $.50. After other
// symbols a point may end an abbreviation, and Rs.500 is five hundred rupees, not half of one.
pub fn can_precede_mark(before: [Char]) -> Bool {
  claim result == cannot_be_abbreviation(before)

  last = before.last() else return true
  last is '(' | '+' | '-' | '−' | '$' | '£' | '€'
}

// Whether `before` could end with a dash for no whole part, and not with a minus. The price tags
// that write 5,- for five euros write -,50 for fifty cents.
//
// This refuses a reading that the writer may well have meant, so it settles no doubt about a mark.
// That's why `can_spare_mark` and the check of conventions for shared marks don't ask it. If they
// did, then with the signs "-" and "-.", listing a dash would make -.500 five hundred.
fn Grammar.could_end_with_dash(self, before: [Char]) -> Bool {
  not @dashes.is_empty() and before.last() is some(last) and could_be_minus_or_dash(last)
}

// Whether `c` could be meant as either, whichever of them the conventions list.
fn could_be_minus_or_dash(c: Char) -> Bool {
  claim result == is_hyphen_or_minus(c)

  c is '-' | '−'
}

// Whether the opening ends with a blank and then a mark or a separator. "Rs .500" could be half a
// rupee, or "Rs." with a stray space and then five hundred. Where the point separates groups, it
// could be a misplaced separator.
fn Grammar.has_loose_point(self, opening: [Char]) -> Bool {
  claim result == @ends_with_loose_point(opening)

  trim_direction_marks(opening) is [.., gap, point]
    and is_blank(gap)
    and not is_blank(point)
    and (point == @mark or @notations.any(notation => notation.separators.has(point)))
}

// Whether a mark at the end of the opening could be meant as the number's instead. That's so even
// if such a number would be refused, for the reason that `could_end_with_dash` gives.
pub fn Grammar.can_spare_mark(self, opening: [Char]) -> Bool {
  claim result == @ends_with_spare_mark(opening)

  chars = trim_direction_marks(opening)
  if chars.last() != @mark { return false }

  before = visible(chars[..chars.size - 1])
  can_precede_mark(before) and not @closings(before).is_empty()
}

// Returns what can come after a number that has `before` in front of it.
fn Grammar.closings(self, before: [Char]) -> List<[Char]> {
  claim every frame in @frames {
    if frame.before == before { result.has(frame.after) }
  }

  claim every after in result {
    any frame in @frames { frame.before == before and frame.after == after }
  }

  @frames.filter_map(frame => if frame.before == before { frame.after[..] } else { none })
}

// Whether a number has a dash after it. If one is required and none is listed, it can't end there.
pub type DashRule = forbidden | optional | required

pub fn Grammar.dash_rule(self, opening: [Char], notation: Notation, number: [Char]) -> DashRule {
  claim result == @dash_rule_for(opening, notation, number)

  // If "$" and "$." are both listed, "$.500" is both 0.500 and 500. A separator or a second mark
  // would settle it, and a dash comes with a mark.
  if @can_spare_mark(opening) and number.all(c => notation.digits.has(c)) { return :required }
  if @dashes.is_empty() or number.has(@mark) { :forbidden } else { :optional }
}

// Whether a closing can come after a dash. If it starts with a stroke, that could be more of the
// dash, as in 5,-- for five euros.
pub fn can_follow_dash(dashes: [List<Char>], after: [Char]) -> Bool {
  claim result == is_clear_of_dashes(dashes, after)

  if after.first() is some(first) and could_be_minus_or_dash(first) { return false }
  not dashes.any(dash => after.starts_with(dash))
}

// Finds a frame that opens with `before`, if `tail` is its closing, with or without a dash.
fn Grammar.closed_frame(self, before: [Char], rule: DashRule, tail: [Char]) -> read Frame? {
  claim if result is some(frame) {
    @frames.has(frame) and frame.before == before and @is_any_closing(tail, rule, frame.after)
  } else {
    every frame in @frames {
      frame.before != before or not @is_any_closing(tail, rule, frame.after)
    }
  }

  if rule is not :forbidden and tail.strip_prefix([@mark]) is some(after_mark) {
    for dash in @dashes {
      after = visible(after_mark.strip_prefix(dash) else continue)
      if can_follow_dash(@dashes, after) and @frame(before, after) is some(frame) { return frame }
    }
  }

  if rule is :required { none } else { @frame(before, visible(tail)) }
}

fn Grammar.frame(self, before: [Char], after: [Char]) -> read Frame? {
  from self

  @frames.first_where(frame => frame.before == before and frame.after == after)
}

// Returns how many characters are the beginning of some closing, with or without a dash.
pub fn Grammar.closing_reach(self, rule: DashRule, closings: [[Char]], tail: [Char]) -> Size {
  proved require closings.size > 0
  claim result <= tail.size
  claim result == 0 or any after in closings { @begins_any_closing(tail[..result], rule, after) }
  claim every after in closings {
    every k in result + 1..=tail.size { not @begins_any_closing(tail[..k], rule, after) }
  }

  claim every after in closings {
    if @is_any_closing(tail, rule, after) { result == tail.size }
  }

  var reach = if rule is :required { 0 } else { affix_reach(closings, tail) }
  if rule is :forbidden or tail.first() != @mark { return reach }

  // Even the mark leads nowhere if no closing can follow a dash.
  followers = closings.filter(after => can_follow_dash(@dashes, after))
  if followers.is_empty() { return reach }

  // Each dash is tried, since the rest of a longer one could be the start of a closing instead.
  for done, dash in @dashes {
    // Some closing is begun at `reach`, and none goes further with no dash or an earlier one.
    invariant reach <= tail.size
    invariant reach == 0
      or any after in closings { @begins_any_closing(tail[..reach], rule, after) }
    invariant @goes_no_further(tail, rule, none, closings, reach)
    invariant every i in 0..done { @goes_no_further(tail, rule, @dashes[i], closings, reach) }

    reach = max(reach, @dash_reach(dash, followers, tail))
  }

  reach
}

// Given a text that starts with the mark, returns how many characters are that, and then the
// beginning of the dash and some closing.
fn Grammar.dash_reach(self, dash: [Char], closings: [[Char]], tail: [Char]) -> Size {
  proved require closings.size > 0, tail.first() == @mark
  claim result <= tail.size
  claim any after in closings { begins_closing(tail[..result], [@mark] + dash, after) }
  claim every after in closings {
    every k in result + 1..=tail.size { not begins_closing(tail[..k], [@mark] + dash, after) }
  }

  after_mark = tail[1..]
  matched = after_mark.common_prefix(dash).size
  if matched < dash.size { return 1 + matched }
  1 + matched + affix_reach(closings, after_mark[matched..])
}

// Returns how many characters are the beginning of some affix, once their blanks are left out.
pub fn affix_reach(affixes: [[Char]], chars: [Char]) -> Size {
  proved require affixes.size > 0
  claim result <= chars.size
  claim any affix in affixes { without_blanks(chars[..result]).is_prefix_of(affix) }
  claim every affix in affixes {
    every k in result + 1..=chars.size { not without_blanks(chars[..k]).is_prefix_of(affix) }
  }

  var seen = List<Char>()
  for at, c in chars {
    invariant seen == without_blanks(chars[..at])

    if is_blank(c) { continue }
    seen.push(c)
    if not affixes.any(affix => affix.starts_with(seen)) { return at }
  }

  chars.size
}
