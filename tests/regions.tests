// Some real conventions, for the other tests to share.

import amounts { Conventions, Currency, Grouping, Parser, PercentSign, Verdict }

pub fn american() -> Parser {
  Parser(Conventions {
    decimal_mark: '.',
    grouping: Grouping { separators: [','] },
    negatives: [:before("-"), :parentheses],
    currencies: [
      Currency { symbol: "$", code: "USD", side: :before },
      Currency { symbol: "US$", code: "USD", side: :before },
      Currency { symbol: "USD", code: "USD" },
      Currency { symbol: "CA$", code: "CAD", side: :before },
    ],
    percent_signs: [PercentSign {}],
  })
}

pub fn german() -> Parser {
  Parser(Conventions {
    decimal_mark: ',',
    grouping: Grouping { separators: ['.', ' '] },
    negatives: [:before("-"), :after("-")],
    currencies: [Currency { symbol: "€", code: "EUR" }, Currency { symbol: "Fr.", code: "CHF" }],
    percent_signs: [PercentSign {}],
  })
}

pub fn indian() -> Parser {
  Parser(Conventions {
    decimal_mark: '.',
    grouping: Grouping { separators: [','], size: 2, last_size: 3 },
    currencies: ["₹", "Rs", "Rs."].map(symbol => Currency { symbol, code: "INR", side: :before }),
  })
}

pub fn egyptian() -> Parser {
  Parser(Conventions {
    decimal_mark: '٫',
    grouping: Grouping { separators: ['٬'] },
    digits: ["٠١٢٣٤٥٦٧٨٩", "0123456789"],
    currencies: [Currency { symbol: "ج.م.\u{200f}", code: "EGP", side: :after }],
    percent_signs: [PercentSign { symbol: "٪" }],
  })
}

// Returns the amount, or "possible", or the text up to its mistake with that in brackets.
pub fn verdict(parser: Parser, text: Str) -> Text { described(parser.classify(text), text) }

pub fn described(judged: Verdict, text: Str) -> Text {
  match judged {
    :complete(amount) => match amount.unit {
      :plain => "{amount.number}"
      :percent => "{amount.number}%"
      :currency(code) => "{amount.number} {code}"
    }
    :possible => "possible"
    :wrong(mistake) => "{text[..mistake.offset]}[{mistake.character}]"
  }
}
