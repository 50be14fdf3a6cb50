// The conventions that the tests of limits share.

import amounts { Conventions, Currency, Grouping, Limits, Number, Parser, PercentSign, Unit }

pub fn american_conventions() -> Conventions {
  Conventions {
    decimal_mark: '.',
    grouping: Grouping { separators: [','] },
    negatives: [:before("-"), :parentheses],
    currencies: [
      Currency { symbol: "$", code: "USD", side: :before },
      Currency { symbol: "¥", code: "JPY", side: :before },
    ],
    percent_signs: [PercentSign {}],
  }
}

pub fn american() -> Parser { Parser(american_conventions()) }

pub fn between(unit: Unit, most_places: Int?, least: Str, greatest: Str) -> Limits {
  Limits { unit, most_places, least: Number(least), greatest: Number(greatest) }
}
