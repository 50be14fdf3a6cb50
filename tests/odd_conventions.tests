// Conventions are drawn from a few characters, so that their parts often clash.

import amounts { Conventions, Currency, Grouping, Parser, Side }

table Key | character: Char {
  zero    | '0'
  one     | '1'
  point   | '.'
  comma   | ','
  space   | ' '
  dash    | '-'
  letter  | 'r'
  bracket | '('
}

table Script | digits: Str {
  latin      | "0123456789"
  arabic     | "٠١٢٣٤٥٦٧٨٩"
  letters    | "rbcdefghij"
}

type Symbol { first: Key, second: Key? }

fn Symbol.written(self) -> Text {
  "{@first.character}{@second.map(key => "{key.character}") else ""}"
}

type Draft {
  scripts: (Script, Script?),
  mark: Key,
  separator: Key?,
  size: Int,
  minus: Symbol,
  currency: Symbol,
  side: Side,
}

fn Draft.conventions(self) -> Conventions {
  var digits: List<Text> = [@scripts.0.digits]
  if @scripts.1 is some(script) { digits.push(script.digits) }
  Conventions {
    decimal_mark: @mark.character,
    grouping: @separator.map(key => Grouping { separators: [key.character], size: @size }),
    digits,
    negatives: [:before(@minus.written()), :after(@minus.written()), :parentheses],
    currencies: [Currency { symbol: @currency.written(), code: "XXX", side: @side }],
  }
}

test "odd conventions are refused, or else their own signs and symbols can be read" (draft: Draft) {
  conventions = draft.conventions()
  parser = Parser(conventions) catch _ { return }
  digits = conventions.digits[0].char_list()
  number = "{digits[1]}{digits[2]}{draft.mark.character}{digits[0]}"
  symbol = draft.currency.written()
  money = if draft.side is :after { "{number}{symbol}" } else { "{symbol}{number}" }

  amount = parser.parse("{draft.minus.written()}{money}")
  expect (amount.number.text(), amount.unit) == ("-12.0", :currency("XXX"))
}

test "an odd dash is refused, or else it changes no amount" (draft: Draft, dash: Symbol) {
  conventions = Conventions { ..draft.conventions(), dashes: [dash.written()] }
  parser = Parser(conventions) catch _ { return }
  digits = conventions.digits[0].char_list()
  number = "{digits[1]}{digits[2]}{draft.mark.character}{dash.written()}"
  expect parser.parse(number).number.text() == "12"

  minus = draft.minus.written()
  expect parser.parse("{minus}{number}").number.text() == "-12"
  if minus.trim().starts_with("-") or minus.trim().starts_with(dash.written()) {
    expect parser.classify("{number}{minus}") is not :complete(_)
  } else {
    expect parser.parse("{number}{minus}").number.text() == "-12"
  }
}

test "generated conventions are accepted or refused, and never panic" (conventions: Conventions) {
  // Generated conventions are hardly ever valid, so their parts are tried among ordinary ones too.
  plain = Conventions { decimal_mark: conventions.decimal_mark }
  tried = each(
    conventions,
    Conventions { ..conventions, digits: plain.digits },
    Conventions { ..plain, grouping: conventions.grouping },
    Conventions { ..plain, dashes: conventions.dashes },
    Conventions { ..plain, negatives: conventions.negatives, plus_signs: conventions.plus_signs },
    Conventions {
      ..plain,
      currencies: conventions.currencies,
      percent_signs: conventions.percent_signs,
    },
  )

  parser = Parser(tried) catch _ { return }
  expect parser.classify("") == :possible
}
