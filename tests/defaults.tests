// The claims start from the conventions that a caller passes, so they can't see a changed default.

import amounts { Conventions, Currency, Grouping, PercentSign }

test "the defaults are the ones in the README" {
  expect Conventions { decimal_mark: '.' } == Conventions {
    decimal_mark: '.',
    grouping: none,
    digits: ["0123456789"],
    negatives: [:before("-"), :before("\u{2212}")],
    plus_signs: ["+"],
    currencies: [],
    percent_signs: [],
    dashes: [],
  }

  expect Grouping { separators: [','] } == Grouping { separators: [','], size: 3, last_size: none }
  expect Currency { symbol: "$", code: "USD" }.side == :either
  expect PercentSign {} == PercentSign { symbol: "%", side: :after }
}
