// Reads texts of several megabytes, under conventions with hundreds of currencies, and in fields
// that take them all.

import amounts { Conventions, Currency, Field, Grouping, Limits, Number, Parser }

const groups = 1_000_000

fn many_currencies() -> List<Currency> {
  var currencies = List<Currency>()
  for first in "ABCDEFGHIJKL".chars {
    for second in "ABCDEFGHIJKLMNOPQRSTUVWXYZ".chars {
      code = "X{first}{second}"
      currencies.push(Currency { symbol: code, code })
    }
  }

  currencies
}

// Panics unless the text's first mistake is at `index`.
fn check_mistake(field: Field, text: Str, index: Int) {
  if field.classify(text) is not :wrong(mistake) or mistake.index != index {
    panic("a field didn't find the mistake at {index}")
  }
}

fn check_fields(parser: Parser) {
  zeros = "0".repeat(groups)
  payments = Field(parser, many_currencies().map(currency => Limits {
    unit: :currency(currency.code),
    least: Number("10"),
    greatest: Number("5000"),
  }))

  if payments.parse("{zeros}5000,{zeros} XLZ").number.text() != "{zeros}5000.{zeros}" {
    panic("a field lost some zeros")
  }

  check_mistake(payments, "{zeros}5001{zeros}", groups + 3)
  check_mistake(payments, "5000,{zeros}1{zeros}", groups + 5)
  check_mistake(payments, "50{" ".repeat(groups)}-", groups + 2)

  // Bounds can be as long as the text.
  digits = "234".repeat(groups)
  narrow = Field(parser, [
    Limits {
      unit: :plain,
      most_places: 1,
      least: Number("1{digits}.05"),
      greatest: Number("1{digits}.25"),
    },
  ])
  whole = "1{" 234".repeat(groups)}"
  if narrow.classify(whole) != :possible or narrow.classify("{whole},2") is not :complete(_) {
    panic("a field misjudged a number between long bounds")
  }

  check_mistake(narrow, "{whole},0", whole.size + 1)
}

fn check_dashes() {
  long_dash = "–".repeat(groups)
  parser = Parser(Conventions {
    decimal_mark: ',',
    grouping: Grouping { separators: ['.', ' '] },
    currencies: many_currencies(),
    dashes: ["-", "--", "–"],
  })

  text = "1{" 234".repeat(groups)},--{" ".repeat(groups)}XLZ"
  whole_units = Field(parser, [Limits { unit: :currency("XLZ"), most_places: 0 }])
  if parser.parse(text).number.text() != "1{"234".repeat(groups)}"
      or whole_units.parse(text) != parser.parse(text) {
    panic("a dash changed a long number")
  }

  check_mistake(whole_units, "{text}-", text.size)
  check_mistake(whole_units, "5,{long_dash}", 3)

  // A dash can be as long as the text.
  if Parser(Conventions { decimal_mark: ',', dashes: [long_dash] }).parse("5,{long_dash}").number
      != Number("5") {
    panic("a long dash changed a number")
  }
}

fn check_strokes() {
  parser = Parser(Conventions {
    decimal_mark: ',',
    negatives: [:before("-"), :after("-")],
    currencies: many_currencies(),
    dashes: ["-", "--"],
  })

  field = Field(parser, [Limits { unit: :currency("XLZ") }])
  gap = " ".repeat(3 * groups)
  check_mistake(field, "-{gap},50", gap.size + 1)
  check_mistake(field, "5,-{gap}-", gap.size + 3)
  if field.parse("5,--{gap}XLZ{gap}-").number != Number("-5") {
    panic("a minus after a dash and a symbol was lost")
  }
}

fn main() {
  parser = Parser(Conventions {
    decimal_mark: ',',
    grouping: Grouping { separators: ['.', ' '] },
    negatives: [:before("-"), :after("-"), :parentheses],
    currencies: many_currencies(),
  })

  number = "1{" 234".repeat(groups)},{"500".repeat(groups)}"
  amount = parser.parse("({number} XLZ)")
  if amount.number.text() != "-1{"234".repeat(groups)}.{"500".repeat(groups)}" {
    panic("a long number lost a digit")
  }

  if parser.classify("{number}.") is not :wrong(amounts.Mistake { character: '.', .. }) {
    panic("a separator at the end of a long number wasn't the mistake")
  }

  padding = " ".repeat(3 * groups)
  if parser.parse("{padding}5{padding}XLZ{padding}").unit != :currency("XLZ") {
    panic("long runs of blanks hid the currency")
  }

  breaks = "\t\r\n".repeat(groups)
  if parser.classify("{breaks}5{breaks}-") is not :wrong(amounts.Mistake { character: '-', .. }) {
    panic("a dash after many empty cells wasn't the mistake")
  }

  check_fields(parser)
  check_dashes()
  check_strokes()
}
