// Reads numbers, percentages and money under the caller's regional conventions, and says whether
// half-typed input is complete, still possible or already wrong. This is the whole interface, and
// theorems.stet has what else is proved of it.

pub module

import ./blanks { is_tab_or_break, without_blanks, without_direction_marks }
import ./conventions
import ./field { Rules }
import ./grammar { Grammar, Reading }
import ./limits
import ./number

part theorems

pub type Digits = number.Digits

pub type Conventions = conventions.Conventions
pub type Grouping = conventions.Grouping
pub type Negative = conventions.Negative
pub type Currency = conventions.Currency
pub type PercentSign = conventions.PercentSign
pub type Side = conventions.Side
pub type ConventionsError = conventions.ConventionsError

pub type Limits = limits.Limits
pub type LimitsError = limits.LimitsError
pub type Breach = limits.Breach

pub type Amount = grammar.Amount
pub type Unit = grammar.Unit
pub type Number = number.Number
pub type NotADecimal = number.NotADecimal

pub type Verdict =
  | complete(Amount)
  | possible  // It isn't complete yet, but more typing could make it so.
  | wrong(Mistake)

// The first character that no complete text could have there.
pub data Mistake {
  character: Char,
  index: Size,   // how many characters (Unicode code points) come before it
  offset: Size,  // how many bytes come before it
}

pub type ParseError = incomplete | wrong(Mistake)

pub ParseError is Shown {
  fn text(self) -> Text {
    match self {
      :incomplete => "the amount is incomplete"
      :wrong(mistake) => "character {mistake.index + 1} can't be there in an amount"
    }
  }
}

// Reads amounts under one set of conventions.
pub type Parser { grammar: Grammar }

// Fails if the conventions are malformed or ambiguous. They're ambiguous if they would give some
// text two signs or two units, or would give a text with a dash two numbers.
pub fn Parser.new(conventions: Conventions) -> Parser fails ConventionsError {
  claim never panics
  claim succeeds == conventions.is_clear()
  claim if succeeds { conventions.is_followed_by(result.grammar) }

  Parser { grammar: conventions.grammar() }
}

// Judges the text so far, while someone is still typing.
pub fn Parser.classify(self, text: Str) -> Verdict {
  spec typed = text.char_list()

  claim never panics
  claim terminates
  claim (result is :complete(_)) == @grammar.is_amount(typed)
  claim if result is :complete(amount) { @grammar.can_mean(typed, amount) }
  claim (result is :wrong(_)) == not @grammar.begins_amount(typed)
  claim if result is :wrong(mistake) {
    mistake.index < typed.size
      and mistake.character == typed[mistake.index]
      and @grammar.begins_amount(typed[..mistake.index])
      and not @grammar.begins_amount(typed[..mistake.index + 1])
  }

  claim if result is :wrong(mistake) {
    text.is_boundary(mistake.offset) and text[..mistake.offset].char_count() == mistake.index
  }

  chars = text.char_list()
  proof grammar.amount_begins_itself(@grammar, chars)
  verdict_of(text, chars, @grammar.read(chars))
}

// Reads a text that's finished.
pub fn Parser.parse(self, text: Str) -> Amount fails ParseError {
  claim never panics
  claim match @classify(text) {
    :complete(amount) => succeeds and result == amount
    :possible => fails :incomplete
    :wrong(mistake) => fails :wrong(reported) and reported == mistake
  }

  match @classify(text) {
    :complete(amount) => amount
    :possible => fail :incomplete
    :wrong(mistake) => fail :wrong(mistake)
  }
}

pub type FieldError =
  | incomplete
  | wrong(Mistake)
  | outside(Breach)  // The conventions read the text as an amount, but the limits don't allow it.

pub FieldError is Shown {
  fn text(self) -> Text {
    match self {
      :incomplete => "{ParseError.incomplete}"
      :wrong(mistake) => "{ParseError.wrong(mistake)}"
      :outside(breach) => "{breach}"
    }
  }
}

// A parser that only takes some units, each within its limits.
pub type Field { rules: Rules }

// Fails unless each unit is listed once, and has some amount that can be typed within its limits.
pub fn Field.new(parser: Parser, units: [Limits]) -> Field fails LimitsError {
  claim never panics
  claim succeeds
    == (units.size > 0
      and limits.has_no_unit_twice(units)
      and every each in units { field.can_be_typed(parser.grammar, each) })
  claim if succeeds {
    result.rules.grammar == parser.grammar and result.rules.unit_limits == units
  }

  Field { rules: Rules(parser.grammar, units) }
}

// Judges the text so far. It's only possible if more typing could bring it within the limits.
pub fn Field.classify(self, text: Str) -> Verdict {
  spec typed = text.char_list()

  claim never panics
  claim terminates
  claim (result is :complete(_)) == @rules.takes(typed)
  claim if result is :complete(amount) { @rules.grammar.can_mean(typed, amount) }
  claim (result is :wrong(_)) == not @rules.begins(typed)
  claim if result is :wrong(mistake) {
    mistake.index < typed.size
      and mistake.character == typed[mistake.index]
      and @rules.begins(typed[..mistake.index])
      and not @rules.begins(typed[..mistake.index + 1])
  }

  claim if result is :wrong(mistake) {
    text.is_boundary(mistake.offset) and text[..mistake.offset].char_count() == mistake.index
  }

  chars = text.char_list()
  proof field.prefix_begins_field(@rules, chars, chars)
  verdict_of(text, chars, @rules.read(chars))
}

// Reads a text that's finished. If it's an amount outside the limits, the failure says which one.
pub fn Field.parse(self, text: Str) -> Amount fails FieldError {
  claim never panics
  claim if @parser().classify(text) is :complete(amount) and not @allows(amount) {
    fails :outside(breach) and breach.is_first(@rules.unit_limits, amount)
  } else {
    match @classify(text) {
      :complete(amount) => succeeds and result == amount
      :possible => fails :incomplete
      :wrong(mistake) => fails :wrong(reported) and reported == mistake
    }
  }

  if @rules.grammar.read(text.char_list()) is :complete(amount)
      and limits.breach(@rules.unit_limits, amount) is some(breach) {
    fail :outside(breach)
  }

  match @classify(text) {
    :complete(amount) => amount
    :possible => fail :incomplete
    :wrong(mistake) => fail :wrong(mistake)
  }
}

fn verdict_of(text: Str, chars: [Char], take reading: Reading) -> Verdict {
  match take reading {
    :complete(amount) => :complete(amount)
    :stopped(reach) if reach == chars.size => :possible
    :stopped(index) =>
      :wrong(Mistake { character: chars[index], index, offset: text.first_chars(index).size })
  }
}

spec fn Field.parser(self) -> Parser { Parser { grammar: @rules.grammar } }

spec fn Field.allows(self, amount: Amount) -> Bool {
  limits.is_within(@rules.unit_limits, amount.unit, number.value_of(amount.number))
}
