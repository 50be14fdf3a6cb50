// The conventions and the field that the tests of limits share.

import amounts { Conventions, Currency, Field, Grouping, Limits, Number, Parser, PercentSign, Unit }
import ./regions { described }

pub fn american_conventions() -> Conventions {
  Conventions {
    decimal_mark: '.',
    grouping: Grouping { separators: [','] },
    negatives: [:before("-"), :parentheses],
    currencies: [
      Currency { symbol: "$", code: "USD", side: :before },
      Currency { symbol: "¥", code: "JPY", side: :before },
    ],
    percent_signs: [PercentSign {}],
  }
}

pub fn american() -> Parser { Parser(american_conventions()) }

pub fn german() -> Parser {
  Parser(Conventions {
    decimal_mark: ',',
    grouping: Grouping { separators: ['.'] },
    negatives: [:before("-"), :after("-")],
    currencies: [Currency { symbol: "€", code: "EUR" }],
    percent_signs: [PercentSign {}],
  })
}

pub fn between(unit: Unit, most_places: Int?, least: Str, greatest: Str) -> Limits {
  Limits { unit, most_places, least: Number(least), greatest: Number(greatest) }
}

pub fn payment() -> Field {
  Field(american(), [between(:plain, 2, "10", "5000"), between(:currency("USD"), 2, "10", "5000")])
}

pub fn verdict(field: Field, text: Str) -> Text { described(field.classify(text), text) }
