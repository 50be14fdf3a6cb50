// Reads numbers, percentages and money under the caller's regional conventions, and says whether
// half-typed input is complete, still possible or already wrong.

pub module

import ./blanks { is_tab_or_break, without_blanks, without_direction_marks }
import ./conventions
import ./field { Rules }
import ./grammar { Grammar, Reading }
import ./limits
import ./number

pub type Digits = number.Digits

pub type Conventions = conventions.Conventions
pub type Grouping = conventions.Grouping
pub type Negative = conventions.Negative
pub type Currency = conventions.Currency
pub type PercentSign = conventions.PercentSign
pub type Side = conventions.Side
pub type ConventionsError = conventions.ConventionsError

pub type Limits = limits.Limits
pub type LimitsError = limits.LimitsError
pub type Breach = limits.Breach

pub type Amount = grammar.Amount
pub type Unit = grammar.Unit
pub type Number = number.Number
pub type NotADecimal = number.NotADecimal

pub type Verdict =
  | complete(Amount)
  | possible  // It isn't an amount yet, but more typing could make it one.
  | wrong(Mistake)

// The first character that no amount could have there.
pub data Mistake {
  character: Char,
  index: Size,   // how many characters (Unicode code points) come before it
  offset: Size,  // how many bytes come before it
}

pub type ParseError = incomplete | wrong(Mistake)

pub ParseError is Shown {
  fn text(self) -> Text {
    match self {
      :incomplete => "the amount is incomplete"
      :wrong(mistake) => "character {mistake.index + 1} can't be there in an amount"
    }
  }
}

pub type Parser { grammar: Grammar }

// Fails if the conventions are malformed, or would give some text two signs or two units.
pub fn Parser.new(conventions: Conventions) -> Parser fails ConventionsError {
  claim never panics
  claim succeeds == conventions.is_clear()
  claim if succeeds { conventions.is_followed_by(result.grammar) }

  Parser { grammar: conventions.grammar() }
}

// Judges the text so far, for a field that someone is typing in.
pub fn Parser.classify(self, text: Str) -> Verdict {
  spec typed = text.char_list()

  claim never panics
  claim terminates
  claim (result is :complete(_)) == @grammar.is_amount(typed)
  claim if result is :complete(amount) { @grammar.can_mean(typed, amount) }
  claim (result is :wrong(_)) == not @grammar.begins_amount(typed)
  claim if result is :wrong(mistake) {
    mistake.index < typed.size
      and mistake.character == typed[mistake.index]
      and @grammar.begins_amount(typed[..mistake.index])
      and not @grammar.begins_amount(typed[..mistake.index + 1])
  }

  claim if result is :wrong(mistake) {
    text.is_boundary(mistake.offset) and text[..mistake.offset].char_count() == mistake.index
  }

  chars = text.char_list()
  proof grammar.amount_begins_itself(@grammar, chars)
  verdict_of(text, chars, @grammar.read(chars))
}

fn verdict_of(text: Str, chars: [Char], take reading: Reading) -> Verdict {
  match take reading {
    :complete(amount) => :complete(amount)
    :stopped(reach) if reach == chars.size => :possible
    :stopped(index) =>
      :wrong(Mistake { character: chars[index], index, offset: text.first_chars(index).size })
  }
}

// Reads a text that's finished.
pub fn Parser.parse(self, text: Str) -> Amount fails ParseError {
  claim never panics
  claim match @classify(text) {
    :complete(amount) => succeeds and result == amount
    :possible => fails :incomplete
    :wrong(mistake) => fails :wrong(reported) and reported == mistake
  }

  match @classify(text) {
    :complete(amount) => amount
    :possible => fail :incomplete
    :wrong(mistake) => fail :wrong(mistake)
  }
}

pub type FieldError =
  | incomplete
  | wrong(Mistake)
  | outside(Breach)  // The conventions read the text as an amount, but the limits don't allow it.

pub FieldError is Shown {
  fn text(self) -> Text {
    match self {
      :incomplete => "{ParseError.incomplete}"
      :wrong(mistake) => "{ParseError.wrong(mistake)}"
      :outside(breach) => "{breach}"
    }
  }
}

// A parser that only takes some units, each within its limits.
pub type Field { rules: Rules }

// Fails unless each unit is listed once, and has some amount that can be typed within its limits.
pub fn Field.new(parser: Parser, units: [Limits]) -> Field fails LimitsError {
  claim never panics
  claim succeeds
    == (units.size > 0
      and limits.has_no_unit_twice(units)
      and every each in units { field.can_be_typed(parser.grammar, each) })
  claim if succeeds {
    result.rules.grammar == parser.grammar and result.rules.units == units
  }

  Field { rules: Rules(parser.grammar, units) }
}

// Judges the text so far. It's only possible if more typing could bring it within the limits.
pub fn Field.classify(self, text: Str) -> Verdict {
  spec typed = text.char_list()

  claim never panics
  claim terminates
  claim (result is :complete(_)) == @rules.takes(typed)
  claim if result is :complete(amount) { @rules.grammar.can_mean(typed, amount) }
  claim (result is :wrong(_)) == not @rules.begins(typed)
  claim if result is :wrong(mistake) {
    mistake.index < typed.size
      and mistake.character == typed[mistake.index]
      and @rules.begins(typed[..mistake.index])
      and not @rules.begins(typed[..mistake.index + 1])
  }

  claim if result is :wrong(mistake) {
    text.is_boundary(mistake.offset) and text[..mistake.offset].char_count() == mistake.index
  }

  chars = text.char_list()
  proof field.prefix_begins_field(@rules, chars, chars)
  verdict_of(text, chars, @rules.read(chars))
}

// Reads a text that's finished. If it's an amount outside the limits, the failure says which one.
pub fn Field.parse(self, text: Str) -> Amount fails FieldError {
  claim never panics
  claim if @parser().classify(text) is :complete(amount) and not @allows(amount) {
    fails :outside(breach) and breach.is_first(@rules.units, amount)
  } else {
    match @classify(text) {
      :complete(amount) => succeeds and result == amount
      :possible => fails :incomplete
      :wrong(mistake) => fails :wrong(reported) and reported == mistake
    }
  }

  if @rules.grammar.read(text.char_list()) is :complete(amount)
      and limits.breach(@rules.units, amount) is some(breach) {
    fail :outside(breach)
  }

  match @classify(text) {
    :complete(amount) => amount
    :possible => fail :incomplete
    :wrong(mistake) => fail :wrong(mistake)
  }
}

spec fn Field.parser(self) -> Parser { Parser { grammar: @rules.grammar } }

spec fn Field.allows(self, amount: Amount) -> Bool {
  limits.is_within(@rules.units, amount.unit, number.value_of(amount.number))
}

// Nobody who is partway through a valid amount is told that it's wrong.
pub proof fn no_prefix_is_wrong(parser: Parser, typed: Str, finished: Str) {
  require finished.starts_with(typed), parser.classify(finished) is :complete(_)
  claim parser.classify(typed) is not :wrong(_)

  grammar.prefix_begins_amount(parser.grammar, typed.char_list(), finished.char_list())
}

// The digits of an amount are all the digits in the text, in order, wherever they were typed and
// whichever set they're from. There's always at least one.
pub proof fn no_digit_is_lost(region: Conventions, parser: Parser, text: Str, amount: Amount) {
  require Parser(region) == parser, parser.classify(text) == :complete(amount)

  spec digits = amount.number.whole.bytes + amount.number.fraction.bytes
  claim digits == region.digits_in(text.char_list()) and digits.size > 0

  conventions.meaning_has_all_digits(region, parser.grammar, text.char_list(), amount)
}

// A dash adds no digit and takes none away, and is never taken for a sign or a symbol. Any amount
// that has no fraction is the same amount with the mark and a listed dash after its last digit,
// unless what comes next would look like more of the dash.
pub proof fn dash_changes_no_amount(
  region: Conventions,
  parser: Parser,
  text: Str,
  dashed: Str,
  amount: Amount,
  at: Int,
  dash: Text,
) {
  require Parser(region) == parser, parser.classify(text) == :complete(amount)

  spec typed = text.char_list()

  require region.can_take_dash(typed, at, amount), region.dashes.has(dash)
  require dashed.char_list()
    == typed[..at] + ([region.decimal_mark] + dash.char_list()) + typed[at..]

  claim parser.classify(dashed) == :complete(amount)

  conventions.meaning_takes_dash(region, parser.grammar, typed, amount, at, dash)
  if parser.classify(dashed) is :complete(other) { no_other_meaning(parser, dashed, other, amount) }
}

// Whoever writes 5,- for five euros writes -,50 for fifty cents. So where dashes are listed, no
// amount has anything that looks like one in place of its whole part.
pub proof fn no_stroke_is_a_whole_part(
  region: Conventions,
  parser: Parser,
  text: Str,
  amount: Amount,
  at: Int,
) {
  require Parser(region) == parser, parser.classify(text) == :complete(amount)
  require region.dashes.size > 0, amount.number.whole.size == 0
  claim not region.has_stroke_before_fraction(text.char_list(), at)

  conventions.meaning_has_no_leading_stroke(region, parser.grammar, text.char_list(), amount, at)
}

// However many strokes stand in place of the fraction, as in 5,--, none of them is the amount's
// minus or its symbol. Those were typed somewhere else.
pub proof fn no_stroke_after_mark_is_a_minus(
  region: Conventions,
  parser: Parser,
  text: Str,
  amount: Amount,
  at: Int,
  end: Int,
) {
  require Parser(region) == parser, parser.classify(text) == :complete(amount)

  spec typed = text.char_list()

  require region.has_strokes_for_fraction(typed, at, end)

  claim region.shows_sign_and_unit(typed[..at] + typed[end..], amount)

  conventions.meaning_is_not_in_strokes(region, parser.grammar, typed, amount, at, end)
}

// A digit that has a value of its own is never read as another, however the caller listed it.
pub proof fn no_digit_is_misread(
  region: Conventions,
  parser: Parser,
  text: Str,
  amount: Amount,
  at: Int,
) {
  require Parser(region) == parser, parser.classify(text) == :complete(amount)

  spec typed = text.char_list()
  spec digits = amount.number.whole.bytes + amount.number.fraction.bytes

  require 0 <= at < typed.size, region.all_digits().has(typed[at])

  claim if conventions.own_value(typed[at]) is some(value) {
    digits.get(region.digits_in(typed[..at]).size) == "0123456789"[value]
  }

  no_digit_is_lost(region, parser, text, amount)
  conventions.digit_has_own_value(region, typed, at)
}

// An amount is never off by a thousand. It only has a fraction where the caller's own decimal mark
// was typed. That mark is never taken for anything else if it's between two digits, or if it's
// right before a digit with only a blank or nothing in front of it.
pub proof fn only_the_mark_divides(region: Conventions, parser: Parser, text: Str, amount: Amount) {
  require Parser(region) == parser, parser.classify(text) == :complete(amount)
  claim region.is_divided_by_mark(text.char_list(), amount.number)

  conventions.meaning_is_divided_by_mark(region, parser.grammar, text.char_list(), amount)
}

// Whatever else stands between two digits is one of the caller's separators, and has whole groups
// between it and the end of the whole part. So it's never in the fraction, and is never just
// dropped.
pub proof fn no_separator_is_misplaced(
  region: Conventions,
  parser: Parser,
  text: Str,
  amount: Amount,
  at: Int,
) {
  require Parser(region) == parser, parser.classify(text) == :complete(amount)

  spec typed = text.char_list()

  require region.is_between_digits(typed, at), typed[at] != region.decimal_mark

  claim region.can_separate(
    typed[at],
    amount.number.whole.size - region.digits_in(typed[..at]).size,
  )

  conventions.meaning_has_whole_groups(region, parser.grammar, typed, amount, at)
}

// Nor is a separator dropped from the front of a number. Unless it's a space, it's never right
// before a digit with only a blank or nothing in front of it.
pub proof fn no_separator_leads(
  region: Conventions,
  parser: Parser,
  text: Str,
  amount: Amount,
  at: Int,
) {
  require Parser(region) == parser, parser.classify(text) == :complete(amount)
  claim not region.has_leading_separator(text.char_list(), at)

  conventions.meaning_has_no_leading_separator(region, parser.grammar, text.char_list(), amount, at)
}

// A minus or a unit is never made up, and is never dropped. Each was typed in one of the caller's
// ways, and nothing else was typed but blanks, the characters of a number and any dash for no
// cents.
pub proof fn sign_and_unit_were_typed(
  region: Conventions,
  parser: Parser,
  text: Str,
  amount: Amount,
) {
  require Parser(region) == parser, parser.classify(text) == :complete(amount)
  claim region.shows_sign_and_unit(text.char_list(), amount)
  claim region.accounts_for_all(text.char_list(), amount)

  conventions.meaning_was_typed(region, parser.grammar, text.char_list(), amount)
}

// An amount is never put together from two cells or two lines. Wherever its text has a tab or a
// line break, there's nothing but blanks on one side of that.
pub proof fn no_cells_are_joined(parser: Parser, text: Str, at: Int) {
  require parser.classify(text) is :complete(_)

  spec typed = text.char_list()

  require 0 <= at < typed.size, is_tab_or_break(typed[at])

  claim without_blanks(typed[..at]).size == 0 or without_blanks(typed[at..]).size == 0
}

// Nothing is guessed: every way of taking the text apart gives the amount that was returned.
pub proof fn no_other_meaning(parser: Parser, text: Str, amount: Amount, other: Amount) {
  require parser.classify(text) == :complete(amount),
    parser.grammar.can_mean(text.char_list(), other)
  claim other == amount

  grammar.meanings_agree(parser.grammar, parser.grammar, text.char_list(), amount, other)
}

// Listing more signs, symbols or dashes never turns one amount into another. So where the longer
// list gives a text a second reading, the parser can't just prefer that one. The exception is a
// reading that the longer list refuses, since a dash in it is followed by one that's newly listed.
pub proof fn more_symbols_change_no_amount(
  region: Conventions,
  wider: Conventions,
  parser: Parser,
  wider_parser: Parser,
  text: Str,
  amount: Amount,
  other: Amount,
) {
  require wider.extends(region), Parser(region) == parser, Parser(wider) == wider_parser
  require parser.classify(text) == :complete(amount),
    wider_parser.classify(text) == :complete(other)
  require not wider_parser.grammar.has_new_dash_after_dash(parser.grammar, text.char_list())
  claim other == amount

  conventions.wider_includes(region, wider, parser.grammar, wider_parser.grammar)
  grammar.meanings_agree(parser.grammar, wider_parser.grammar, text.char_list(), amount, other)
}

// An amount is what it looks like. Direction marks can't be seen, so a text that has some is only
// an amount if it's the same amount without them.
pub proof fn nothing_unseen_decides(
  region: Conventions,
  parser: Parser,
  text: Str,
  shown: Str,
  amount: Amount,
) {
  require Parser(region) == parser, parser.classify(text) == :complete(amount)
  require shown.char_list() == without_direction_marks(text.char_list())
  claim parser.classify(shown) == :complete(amount)

  conventions.meaning_is_shown(region, parser.grammar, text.char_list(), amount)
  if parser.classify(shown) is :complete(other) { no_other_meaning(parser, shown, other, amount) }
}

// A field gives just the amounts that the conventions alone read, and that are within its limits.
pub proof fn limits_only_refuse(
  parser: Parser,
  units: [Limits],
  limited: Field,
  text: Str,
  amount: Amount,
) {
  require Field(parser, units) == limited

  claim (limited.classify(text) == :complete(amount))
    == (parser.classify(text) == :complete(amount)
      and limits.is_within(units, amount.unit, number.value_of(amount.number)))
}

// Nobody who is partway through an amount that a field takes is told that it's wrong.
pub proof fn no_prefix_is_wrong_in_field(limited: Field, typed: Str, finished: Str) {
  require finished.starts_with(typed), limited.classify(finished) is :complete(_)
  claim limited.classify(typed) is not :wrong(_)

  field.prefix_begins_field(limited.rules, typed.char_list(), finished.char_list())
}

// What a form stores is within its limits too. Counted in cents or any other units, an amount that
// a field gives is never less than the least, or more than the greatest.
pub proof fn counted_amount_is_within(
  parser: Parser,
  units: [Limits],
  limited: Field,
  text: Str,
  amount: Amount,
  listed: Limits,
  places: Size,
) {
  require Field(parser, units) == limited, limited.classify(text) == :complete(amount)
  require units.has(listed), listed.unit == amount.unit

  claim if amount.number.to_units(places) is some(count)
      and listed.least is some(least)
      and least.to_units(places) is some(fewest) {
    count >= fewest
  }

  claim if amount.number.to_units(places) is some(count)
      and listed.greatest is some(greatest)
      and greatest.to_units(places) is some(most) {
    count <= most
  }

  limits_only_refuse(parser, units, limited, text, amount)
  if amount.number.to_units(places) is some(count) {
    if listed.least is some(least) and least.to_units(places) is some(fewest) {
      number.counts_keep_order(amount.number, count, least, fewest, places)
    }
  }
}
