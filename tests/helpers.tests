// Short ways for the tests to write what they pass in, and what they expect.

import amounts { Conventions, Currency, Field, Grouping, Limits, Number, Parser, Unit, Verdict }

pub fn verdict(parser: Parser, text: Str) -> Text { described(parser.classify(text), text) }

pub fn field_verdict(field: Field, text: Str) -> Text { described(field.classify(text), text) }

// Returns the amount, or "possible", or the text up to its mistake with that in brackets.
fn described(judged: Verdict, text: Str) -> Text {
  match judged {
    :complete(amount) => match amount.unit {
      :plain => "{amount.number}"
      :percent => "{amount.number}%"
      :currency(code) => "{amount.number} {code}"
    }
    :possible => "possible"
    :wrong(mistake) => "{text[..mistake.offset]}[{mistake.character}]"
  }
}

pub fn with_grouping(take grouping: Grouping) -> Conventions {
  Conventions { decimal_mark: '.', grouping }
}

pub fn with_digits(take digits: List<Text>) -> Conventions {
  Conventions { decimal_mark: '.', digits }
}

pub fn with_symbol(symbol: Str) -> Parser {
  currencies = [Currency { symbol, code: "XXX", side: :before }]
  Parser(Conventions { decimal_mark: '.', negatives: [:parentheses], plus_signs: [], currencies })
}

pub fn between(unit: Unit, most_places: Int?, least: Str, greatest: Str) -> Limits {
  Limits { unit, most_places, least: Number(least), greatest: Number(greatest) }
}

pub type Digit = Int where 0 <= it <= 9

// Makes a number from generated digits.
pub fn number_of(is_negative: Bool, whole: [Digit], fraction: [Digit]) -> Number {
  Number {
    is_negative,
    whole: whole.map(digit => "{digit}").join(""),
    fraction: fraction.map(digit => "{digit}").join(""),
  }
}
