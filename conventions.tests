import ./tests/helpers { with_digits, with_grouping }

test "each set of digits is paired with each separator" {
  conventions = Conventions {
    decimal_mark: '٫',
    grouping: Grouping { separators: ['٬', ','], size: 2, last_size: 3 },
    digits: ["٠١٢٣٤٥٦٧٨٩", "0123456789"],
  }

  notations = conventions.notations()
  expect notations.map(n => "{n.digits[7]}{n.separators[0]}") == ["٧٬", "٧,", "7٬", "7,"]
  expect notations.all(n => n.mark == '٫' and n.group_size == 2 and n.last_group_size == 3)
}

test "all kinds of space are one separator" {
  notations = with_grouping(Grouping { separators: ['\u{202f}', ' '] }).notations()
  expect notations.map(notation => notation.separators) == [spaces]
}

test "digits must run from zero to nine" {
  expect with_digits([]).notations() fails :no_digits
  digits = each("", "012345678", "0123456789a", "1234567890", "٩٨٧٦٥٤٣٢١٠")
  expect with_digits([digits]).notations() fails :not_zero_to_nine(_)
  expect with_digits(["〇一二三四五六七八九"]).notations().size == 1
}

test "a grouping needs a separator, and digits in each group" {
  expect with_grouping(Grouping { separators: [] }).notations() fails :no_separators
  expect with_grouping(Grouping { separators: [','], size: 0 }).notations() fails :bad_group_size(0)
  expect with_grouping(Grouping { separators: [','], last_size: -1 })
    .notations() fails :bad_group_size(-1)
}

test "a character can't have two roles" {
  expect with_grouping(Grouping { separators: [',', '.'] }).notations() fails :used_twice('.')
  expect with_grouping(Grouping { separators: ['0'] }).notations() fails :used_twice('0')
  expect with_digits(["0123456789", "O123456789"]).notations() fails :used_twice('1')
  expect with_digits(["abcdefghia"]).notations() fails :used_twice('a')
  expect Conventions { decimal_mark: '5' }.notations() fails :used_twice('5')
}

test "the only blank in a number is a space between groups" {
  expect Conventions { decimal_mark: ' ' }.notations() fails :blank(' ')
  expect with_digits([" 123456789"]).notations() fails :blank(' ')
  expect with_grouping(Grouping { separators: ['\t'] }).notations() fails :blank('\t')
}

fn with_minus(sign: Str) -> Conventions {
  Conventions { ..with_grouping(Grouping { separators: [','] }), negatives: [:before(sign)] }
}

test "a sign can't be blank, or look like part of a number" {
  expect with_minus(each("", " ", "\u{200e}", ",", ".", ". ,", "0", "-1"))
    .grammar() fails :bad_symbol(_)
}

test "a sign can be repeated, but can't have two meanings" {
  repeated = Conventions { decimal_mark: '.', negatives: [:before("-"), :before("\u{200e}-")] }
  expect repeated.grammar().frames.count(frame => frame.is_negative) == 1
  expect with_minus("+").grammar() fails :ambiguous("+1")
}

fn with_currencies(take currencies: List<Currency>) -> Conventions {
  Conventions { decimal_mark: '.', currencies, percent_signs: [PercentSign {}] }
}

test "a symbol can't be blank, or look like part of a number" {
  expect with_currencies([Currency { symbol: each("", ".", "K1"), code: "XXX" }])
    .grammar() fails :bad_symbol(_)
}

test "a symbol can't have two meanings" {
  dollar = Currency { symbol: "$", code: "USD" }
  expect with_currencies([dollar, Currency { symbol: "$", code: "CAD" }])
    .grammar() fails :ambiguous("$1")
  expect with_currencies([Currency { symbol: "%", code: "XXX" }]).grammar() fails :ambiguous("1%")
}

test "a symbol can't look like a sign and another symbol" {
  currencies = ["R", "CR"].map(symbol => Currency { symbol, code: symbol })
  expect Conventions {
    ..with_currencies(currencies),
    negatives: [:after("C")],
  }.grammar() fails :ambiguous("1CR")
}
