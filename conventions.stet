// How a caller describes a region's amounts, and the checks that the description has one meaning.

import unicode
import ./blanks { is_blank, is_space, spaces, visible, without_blanks, without_direction_marks }
import ./grammar {
  Amount, Frame, Grammar, Layout, Unit, are_compatible, are_plain_dashes, can_follow_dash,
  can_precede_mark, cannot_be_abbreviation, confuse_mark, confuse_meaning, has_no_digits,
  has_no_lookalikes, is_clear_of_dashes, layout_is_shown, layout_is_spelled, layout_takes_dash,
  leave_mark_clear, leave_meaning_clear,
}
import ./notation {
  GroupSize, Notation, number_begins_visibly, number_ends_with_digit, number_has_nothing_else,
  number_has_one_mark, separator_is_placed,
}
import ./number { Number }

part meaning, proofs/conventions, proofs/dashes, proofs/readings

pub data Conventions {
  // There's no default, since a wrong one would be off by a thousand.
  decimal_mark: Char,
  grouping: Grouping? = none,
  // Each is ten digits, from zero to nine. A number can use any one of them.
  digits: List<Text> = ["0123456789"],
  negatives: List<Negative> = [:before("-"), :before("−")],
  plus_signs: List<Text> = ["+"],  // These go before the number.
  currencies: List<Currency> = [],
  percent_signs: List<PercentSign> = [],
  dashes: List<Text> = [],  // Each can stand in place of the fraction, as in 5,- for 5.
}

pub type Negative = before(Text) | after(Text) | parentheses

// A currency can be listed more than once, as for "$", "US$" and "USD".
pub data Currency { symbol: Text, code: Text, side: Side = :either }

pub data PercentSign { symbol: Text = "%", side: Side = :after }

// Where a symbol goes, compared with the number.
pub type Side = before | after | either

// Groups are optional in a number, but one that has any separators must have them all.
pub data Grouping {
  separators: List<Char>,  // A number can use any one of them.
  size: Int = 3,
  last_size: Int? = none,  // of the group just before the decimal mark, if it isn't `size`
}

pub type ConventionsError =
  | no_digits
  | not_zero_to_nine(Text)
  | no_separators
  | bad_group_size(Int)
  | blank(Char)
  | used_twice(Char)
  | bad_symbol(Text)
  | ambiguous(Text)  // It holds a text that would have two meanings.

pub ConventionsError is Shown {
  fn text(self) -> Text {
    match self {
      :no_digits => "the conventions have no digits"
      :not_zero_to_nine(digits) => "\"{digits}\" isn't the ten digits from zero to nine"
      :no_separators => "the grouping has no separators"
      :bad_group_size(size) => "a group can't have {size} digits"
      :blank(c) => "the blank character U+{Int(c).hex(4).upper_ascii()} can't be used in a number"
      :used_twice(c) => "\"{c}\" has two meanings in a number"
      :bad_symbol(symbol) => "\"{symbol}\" is blank, or could be taken for part of a number"
      :ambiguous(example) => "\"{example}\" would have two meanings"
    }
  }
}

internal fn Conventions.grammar(self) -> Grammar {
  claim succeeds == @is_clear()
  claim if succeeds { @is_followed_by(result) }

  notations = @notations()
  frames = without_repeats(@frames())
  if find_lookalike(frames) is some(frame) { fail @ambiguity(frame) }

  mark = @decimal_mark
  dashes = @checked_dashes()
  proof dashes_fit_notations(self, notations, dashes)
  if find_dashed_lookalike(frames, mark, dashes) is some(frame) { fail @ambiguity(frame) }
  if find_shared_mark(frames, mark, dashes) is some(frame) { fail @ambiguity(frame) }

  proof parts_fit_together(self, notations, frames)
  Grammar(mark, notations, frames, dashes)
}

// Returns the error for a frame that has two meanings. Its example is the frame around a 1.
fn Conventions.ambiguity(self, frame: Frame) -> ConventionsError {
  proved require @has_clear_numbers()

  one = @digits[0].char_list()[1]
  var example = ""
  for c in frame.before + [one] + frame.after { example.push_char(c) }
  :ambiguous(example)
}

// Returns each combination of a set of digits and a separator.
fn Conventions.notations(self) -> List<Notation> {
  claim succeeds == @has_clear_numbers()
  claim if succeeds { result.size > 0 and @has_just_notations(result) }

  if @digits.is_empty() { fail ConventionsError.no_digits }
  digit_sets = @digits.map(digits => digit_set(digits))
  separators = if @grouping is some(grouping) { grouping.distinct_separators() } else { [[]] }
  proof roles_are_the_callers(self, digit_sets, separators)
  check_roles(digit_sets, @decimal_mark, separators)
  proof each_set_has_no_repeats(digit_sets)

  // Without a separator, the sizes are never used.
  size = group_size(@grouping?.size else 1)
  last_size = group_size(@grouping?.last_size else size)
  notations = digit_sets.flat_map(digits => separators.map(spellings => Notation {
    digits,
    mark: @decimal_mark,
    separators: spellings,
    group_size: size,
    last_group_size: last_size,
  }))

  proof pairs_are_allowed(self, digit_sets, separators, size, last_size, notations)
  notations
}

fn digit_set(text: Str) -> [Char; 10] {
  claim succeeds == is_zero_to_nine(text.char_list())
  claim if succeeds { result[..] == text.char_list() }

  chars = text.char_list()
  if chars.size != 10 { fail ConventionsError.not_zero_to_nine(text) }

  var digits: [Char; 10] = ['0'; 10]
  for value, c in chars {
    // The keyboard's order, "1234567890", would silently change every amount.
    if known_value(c) is some(known) and known != value {
      fail ConventionsError.not_zero_to_nine(text)
    }

    digits[value] = c
  }

  digits
}

// Unicode doesn't count Chinese numerals as decimal digits, so it gives them no value here.
fn known_value(c: Char) -> Int? {
  claim result == own_value(c)

  if c == '零' { return 0 }
  ['〇', '一', '二', '三', '四', '五', '六', '七', '八', '九'].find(c) else unicode.digit_value(c)
}

fn group_size(size: Int) -> GroupSize {
  GroupSize.of(size) else fail ConventionsError.bad_group_size(size)
}

// Returns each separator once, as the list of characters that count as it.
fn Grouping.distinct_separators(self) -> List<List<Char>> {
  claim succeeds == @has_clear_separators()
  claim if succeeds { has_no_repeats(result.flat_map(spellings => spellings)) }
  claim if succeeds { @has_just_spellings(result) }

  if @separators.is_empty() { fail ConventionsError.no_separators }

  var distinct = List<List<Char>>()
  for c in @separators {
    if is_blank(c) and not spaces.has(c) { fail ConventionsError.blank(c) }
    distinct.push_unique(if spaces.has(c) { spaces } else { [c] })
  }

  distinct
}

// Fails unless each character of a number has just one role.
fn check_roles(digit_sets: [[Char; 10]], mark: Char, separators: [List<Char>]) {
  spec roles = digit_sets.flat_map(digits => digits[..]) + [mark]
  claim succeeds
    == ((every c in roles { not is_blank(c) })
      and has_no_repeats(roles + separators.flat_map(spellings => spellings)))

  var used = digit_sets.flat_map(digits => copy digits[..]) + [mark]
  if used.first_where(is_blank) is some(c) { fail ConventionsError.blank(c) }

  for done, spellings in separators {
    invariant used == roles + separators[..done].flat_map(each => each)

    used.extend(spellings)
  }

  for at, c in used {
    if used[..at].has(c) { fail ConventionsError.used_twice(c) }
  }
}

// Returns a frame for each sign, both alone and with each symbol.
fn Conventions.frames(self) -> List<Frame> {
  claim succeeds == (@has_clear_signs() and @has_clear_symbols())
  claim if succeeds { @has_just_frames(result) }

  signs = @sign_frames()
  symbols = @symbol_frames()
  signs + combinations(signs, symbols)
}

// Regions differ on whether it's -$5 or $-5, but both can only mean one thing.
fn combinations(signs: [Frame], symbols: [Frame]) -> List<Frame> {
  proved require every sign in signs { sign.unit is :plain }
  proved require every symbol in symbols { not symbol.is_negative }
  claim every frame in result { is_combination(frame, signs, symbols) }
  claim every frame: Frame {
    if is_combination(frame, signs, symbols) { result.has(frame) }
  }

  symbols.flat_map(symbol => signs.flat_map(sign => [nested(sign, symbol), nested(symbol, sign)]))
}

// Returns a frame for each way to write a sign, including not writing one.
fn Conventions.sign_frames(self) -> List<Frame> {
  claim succeeds == @has_clear_signs()
  claim if succeeds {
    every frame in result { @allows_sign(frame) }
  }

  claim if succeeds {
    every frame: Frame {
      if @allows_sign(frame) { result.has(frame) }
    }
  }

  var frames: List<Frame> = [Frame { before: [], after: [], is_negative: false }]
  for sign in @plus_signs {
    frames.push(Frame { before: @affix(sign), after: [], is_negative: false })
  }

  for negative in @negatives {
    (before, after) = match negative {
      :before(sign) => (@affix(sign), List<Char>())
      :after(sign) => (List<Char>(), @affix(sign))
      :parentheses => (@affix("("), @affix(")"))
    }

    frames.push(Frame { before, after, is_negative: true })
  }

  frames
}

// Returns a frame for each place that a currency symbol or a percent sign can go.
fn Conventions.symbol_frames(self) -> List<Frame> {
  claim succeeds == @has_clear_symbols()
  claim if succeeds {
    every frame in result { @allows_symbol(frame) }
  }

  claim if succeeds {
    every frame: Frame {
      if @allows_symbol(frame) { result.has(frame) }
    }
  }

  var frames = List<Frame>()
  for currency in @currencies {
    frames.extend(placed(@affix(currency.symbol), currency.side, :currency(currency.code)))
  }

  for sign in @percent_signs {
    frames.extend(placed(@affix(sign.symbol), sign.side, :percent))
  }

  frames
}

fn placed(symbol: [Char], side: Side, unit: Unit) -> List<Frame> {
  leading = Frame { before: symbol, after: [], is_negative: false, unit }
  trailing = Frame { before: [], after: symbol, is_negative: false, unit }
  match side {
    :before => [leading]
    :after => [trailing]
    :either => [leading, trailing]
  }
}

// Puts one frame inside another. One of them is a sign's, and the other is a symbol's.
fn nested(outer: Frame, inner: Frame) -> Frame {
  Frame {
    before: outer.before + inner.before,
    after: inner.after + outer.after,
    is_negative: outer.is_negative or inner.is_negative,
    unit: if outer.unit is :plain { inner.unit } else { outer.unit },
  }
}

// Returns the visible characters of a symbol. It fails if they could hide a digit, or pass off a
// misplaced mark or separator as something else.
fn Conventions.affix(self, symbol: Str) -> List<Char> {
  claim succeeds == @is_clear_symbol(symbol)
  claim if succeeds { result == without_blanks(symbol.char_list()) }

  chars = visible(symbol.char_list())
  if @digit_chars().any(digit => chars.has(digit)) or chars.all(c => @is_punctuation(c)) {
    fail ConventionsError.bad_symbol(symbol)
  }

  chars
}

fn Conventions.checked_dashes(self) -> List<List<Char>> {
  claim succeeds == @has_clear_dashes()
  claim if succeeds { result == @listed_dashes() }

  @dashes.map(dash => @checked_dash(dash))
}

fn Conventions.checked_dash(self, dash: Str) -> List<Char> {
  claim succeeds == @is_clear_dash(dash)
  claim if succeeds { result == dash.char_list() }

  chars = dash.char_list()
  if chars.is_empty() { fail ConventionsError.bad_symbol(dash) }
  if chars.first_where(is_blank) is some(c) { fail ConventionsError.blank(c) }

  digits = @digit_chars()
  if chars.first_where(c => digits.has(c) or @is_punctuation(c)) is some(c) {
    fail ConventionsError.used_twice(c)
  }

  chars
}

// Returns the digits of every set.
fn Conventions.digit_chars(self) -> List<Char> {
  claim result == @all_digits()

  @digits.flat_map(digits => digits.char_list())
}

// Whether `c` is the decimal mark or a separator.
fn Conventions.is_punctuation(self, c: Char) -> Bool {
  claim result == (c == @decimal_mark or @is_separator(c))

  c == @decimal_mark or (@grouping?.separators.has(c) else false)
}

fn without_repeats(take frames: List<Frame>) -> List<Frame> {
  claim every frame in result { (old frames).has(frame) }
  claim every frame in old frames { result.has(frame) }

  var distinct = Set<Frame>()
  for frame in take frames { distinct.put(frame) }

  distinct.into_list()
}

// Finds the first frame that looks like an earlier one, but differs in meaning.
fn find_lookalike(frames: [Frame]) -> Frame? {
  claim (result is none) == has_no_lookalikes(frames)

  var first_with_look = Map<([Char], [Char]), Size>()
  for at, frame in frames {
    // Each look so far leads to an earlier frame, and every frame with that look is the same.
    invariant every _, first in first_with_look { first < at }
    invariant every look, first in first_with_look {
      look == (frames[first].before[..], frames[first].after[..])
    }

    invariant every i in 0..at {
      first_with_look.get((frames[i].before[..], frames[i].after[..])) is some(first)
        and frames[first] == frames[i]
    }

    first = first_with_look.get_or_insert((frame.before[..], frame.after[..]), at)
    if frames[first] != frame { return frame }
  }

  none
}

// Finds a frame in which a dash leaves the sign or the unit in doubt, and returns it with that
// dash. If ",-" is a symbol for kroner, 5,- could have that or a dash.
fn find_dashed_lookalike(frames: [Frame], mark: Char, dashes: [List<Char>]) -> Frame? {
  proved require has_no_lookalikes(frames)
  proved require not is_blank(mark),
    every dash in dashes {
      every c in dash { not is_blank(c) }
    }

  claim (result is none) == leave_meaning_clear(mark, dashes, frames)

  if dashes.is_empty() { return none }

  followers = frames.filter(frame => can_follow_dash(dashes, frame.after))
  dashed = dashes.flat_map(dash => followers.map(frame => Frame {
    ..frame,
    after: [mark] + dash + frame.after,
  }))

  proof lookalikes_are_confused(frames, mark, dashes, dashed)
  find_lookalike(frames + dashed)
}

// Finds what surrounds the digits of a text that has two numbers. $.5.-x could be 5 with a dash,
// between "$." and "x", but could also be .5, between "$" and ".-x". The second reading counts even
// if it would be refused for a stroke before its mark, as `Grammar.could_end_with_dash` explains.
fn find_shared_mark(frames: [Frame], mark: Char, dashes: [List<Char>]) -> Frame? {
  proved require not is_blank(mark),
    every dash in dashes {
      every c in dash { not is_blank(c) }
    }

  claim (result is none) == leave_mark_clear(mark, dashes, frames)

  for done, dash in dashes {
    invariant every i in 0..done {
      every b in frames { not shares_mark(frames, mark, dashes, dashes[i], b) }
    }

    for at, frame in frames {
      invariant every i in 0..at { not shares_mark(frames, mark, dashes, dash, frames[i]) }

      after = frame.after.strip_prefix([mark])?.strip_prefix(dash) else continue
      if not can_precede_mark(frame.before) { continue }

      before = frame.before + [mark]
      if frames.any(other => other.before == before and other.after == after)
          and can_follow_dash(dashes, after) {
        return Frame { ..frame, before }
      }
    }
  }

  none
}
