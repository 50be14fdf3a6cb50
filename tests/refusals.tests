// A claim says when conventions are refused. These check that the reason given is the right one.

import amounts { Conventions, Currency, Grouping, Parser }
import ./helpers { with_grouping }

fn refusal(conventions: Conventions) -> Text {
  _ = Parser(conventions) catch e { return "{e}" }
  "accepted"
}

test "a refusal names the part of a number that's at fault" {
  expect refusal(Conventions { decimal_mark: '.', digits: [] }) == "the conventions have no digits"
  expect refusal(Conventions { decimal_mark: '.', digits: ["1234567890"] })
    == `"1234567890" isn't the ten digits from zero to nine`
  expect refusal(Conventions { decimal_mark: '\u{a0}' })
    == "the blank character U+00A0 can't be used in a number"
  expect refusal(with_grouping(Grouping { separators: [] })) == "the grouping has no separators"
  expect refusal(with_grouping(Grouping { separators: [','], size: 0 }))
    == "a group can't have 0 digits"
  expect refusal(with_grouping(Grouping { separators: ['.'] }))
    == `"." has two meanings in a number`
}

test "a refusal names the symbol that's at fault, or shows a text with two meanings" {
  expect refusal(Conventions { decimal_mark: '.', plus_signs: ["+1"] })
    == `"+1" is blank, or could be taken for part of a number`

  currencies = ["USD", "CAD"].map(code => Currency { symbol: "$", code, side: :after })
  expect refusal(Conventions { decimal_mark: '.', digits: ["٠١٢٣٤٥٦٧٨٩"], currencies })
    == `"١$" would have two meanings`
}

fn with_dash(dash: Str) -> Conventions {
  Conventions {
    decimal_mark: ',',
    grouping: Grouping { separators: ['.', '’'] },
    digits: ["0123456789", "٠١٢٣٤٥٦٧٨٩"],
    dashes: ["–", dash],
  }
}

test "a dash can't be empty, or hold a blank, a digit, the mark or a separator" {
  expect refusal(with_dash("")) == `"" is blank, or could be taken for part of a number`
  expect refusal(with_dash("- -")) == "the blank character U+0020 can't be used in a number"
  expect refusal(with_dash("-\u{200e}")) == "the blank character U+200E can't be used in a number"
  expect refusal(with_dash("00")) == `"0" has two meanings in a number`
  expect refusal(with_dash("-٠")) == `"٠" has two meanings in a number`
  expect refusal(with_dash(",-")) == `"," has two meanings in a number`
  expect refusal(with_dash("-’")) == `"’" has two meanings in a number`
  expect refusal(with_dash(each("-", "--", "–", "="))) == "accepted"
}

test "a dash can't leave the sign or the unit in doubt" {
  credit = Conventions { decimal_mark: ',', negatives: [:after("CR")] }
  expect refusal(Conventions { ..credit, dashes: ["-", "-CR"] })
    == `"1,-CR" would have two meanings`

  trailing = Conventions { decimal_mark: ',', negatives: [:after("-")] }
  expect refusal(Conventions { ..trailing, dashes: ["-", "--"] }) == "accepted"
  expect refusal(Conventions { ..trailing, dashes: [each("-", "--"), "–"] }) == "accepted"

  kroner = Conventions { decimal_mark: ',', currencies: [Currency { symbol: ",-", code: "NOK" }] }
  expect refusal(kroner) == "accepted"
  expect refusal(Conventions { ..kroner, dashes: ["-"] }) == `"1,-" would have two meanings`
}

test "a dash can look like part of a symbol, if the amount is the same either way" {
  currencies = ["kr", ",-kr"].map(symbol => Currency { symbol, code: "NOK", side: :after })
  expect refusal(Conventions { decimal_mark: ',', currencies, dashes: ["-"] }) == "accepted"
}

test "a dash can't leave it in doubt which mark is the number's" {
  dollars = Conventions {
    decimal_mark: '.',
    negatives: [:after("x"), :after(".-x")],
    currencies: ["$", "$."].map(symbol => Currency { symbol, code: "USD", side: :before }),
  }

  expect refusal(dollars) == "accepted"
  expect refusal(Conventions { ..dollars, dashes: ["-"] }) == `"$.1.-x" would have two meanings`

  // A dash can't have "-" next, so $.1.-- has no reading with one.
  expect refusal(Conventions { ..dollars, negatives: [:after("-"), :after(".--")], dashes: ["-"] })
    == "accepted"

  // "-.1" is refused where dashes are listed, but only because its meaning is in doubt.
  signs = Conventions { decimal_mark: '.', negatives: [:before("-"), :before("-.")], dashes: ["-"] }
  suffixes = ["x", ".-x"].map(symbol => Currency { symbol, code: "XXX", side: :after })
  expect refusal(Conventions { ..signs, currencies: suffixes })
    == `"-.1.-x" would have two meanings`

  // A number never starts with its mark after "Rs", so there's no doubt.
  currencies = ["Rs", "Rs."].map(symbol => Currency { symbol, code: "INR", side: :before })
  expect refusal(Conventions { ..dollars, currencies, dashes: ["-"] }) == "accepted"
}
