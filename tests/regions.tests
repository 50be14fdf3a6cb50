// Some real conventions, and a field, for the other tests to share.

import amounts { Conventions, Currency, Field, Grouping, Parser, PercentSign }
import ./helpers { between }

pub fn american_conventions() -> Conventions {
  Conventions {
    decimal_mark: '.',
    grouping: Grouping { separators: [','] },
    negatives: [:before("-"), :parentheses],
    currencies: [
      Currency { symbol: "$", code: "USD", side: :before },
      Currency { symbol: "US$", code: "USD", side: :before },
      Currency { symbol: "USD", code: "USD" },
      Currency { symbol: "CA$", code: "CAD", side: :before },
      Currency { symbol: "¥", code: "JPY", side: :before },
    ],
    percent_signs: [PercentSign {}],
  }
}

pub fn american() -> Parser { Parser(american_conventions()) }

pub fn german() -> Parser {
  Parser(Conventions {
    decimal_mark: ',',
    grouping: Grouping { separators: ['.', ' '] },
    negatives: [:before("-"), :after("-")],
    currencies: [Currency { symbol: "€", code: "EUR" }, Currency { symbol: "Fr.", code: "CHF" }],
    percent_signs: [PercentSign {}],
  })
}

pub fn indian() -> Parser {
  Parser(Conventions {
    decimal_mark: '.',
    grouping: Grouping { separators: [','], size: 2, last_size: 3 },
    currencies: ["₹", "Rs", "Rs."].map(symbol => Currency { symbol, code: "INR", side: :before }),
  })
}

pub fn egyptian() -> Parser {
  Parser(Conventions {
    decimal_mark: '٫',
    grouping: Grouping { separators: ['٬'] },
    digits: ["٠١٢٣٤٥٦٧٨٩", "0123456789"],
    currencies: [Currency { symbol: "ج.م.\u{200f}", code: "EGP", side: :after }],
    percent_signs: [PercentSign { symbol: "٪" }],
  })
}

pub fn payment() -> Field {
  Field(american(), [between(:plain, 2, "10", "5000"), between(:currency("USD"), 2, "10", "5000")])
}
