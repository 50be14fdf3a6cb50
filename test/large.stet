// Reads texts of several megabytes, under conventions with hundreds of currencies, and in fields
// that take them all. Each check is for one part of the input that can be long.

import amounts { Conventions, Currency, Field, Grouping, Limits, Number, Parser, Verdict }

const groups = 1_000_000

fn many_currencies() -> Conventions {
  var currencies = List<Currency>()
  for first in "ABCDEFGHIJKL".chars {
    for second in "ABCDEFGHIJKLMNOPQRSTUVWXYZ".chars {
      code = "X{first}{second}"
      currencies.push(Currency { symbol: code, code })
    }
  }

  Conventions {
    decimal_mark: ',',
    grouping: Grouping { separators: ['.', ' '] },
    negatives: [:before("-"), :after("-"), :parentheses],
    currencies,
  }
}

// Takes every currency, from 10 to 5,000.
fn payments(parser: Parser) -> Field {
  Field(parser, many_currencies().currencies.map(currency => Limits {
    unit: :currency(currency.code),
    least: Number("10"),
    greatest: Number("5000"),
  }))
}

// Panics unless the verdict is a mistake at `index`.
fn check_mistake(verdict: Verdict, index: Int) {
  if verdict is not :wrong(mistake) or mistake.index != index {
    panic("the mistake at {index} wasn't found")
  }
}

fn check_long_numbers(parser: Parser) {
  number = "1{" 234".repeat(groups)},{"500".repeat(groups)}"
  amount = parser.parse("({number} XLZ)")
  if amount.number.text() != "-1{"234".repeat(groups)}.{"500".repeat(groups)}" {
    panic("a long number lost a digit")
  }

  check_mistake(parser.classify("{number}."), number.size)

  field = payments(parser)
  zeros = "0".repeat(groups)
  if field.parse("{zeros}5000,{zeros} XLZ").number.text() != "{zeros}5000.{zeros}" {
    panic("a field lost some zeros")
  }

  check_mistake(field.classify("{zeros}5001{zeros}"), groups + 3)
  check_mistake(field.classify("5000,{zeros}1{zeros}"), groups + 5)
}

fn check_long_blanks(parser: Parser) {
  gap = " ".repeat(3 * groups)
  if parser.parse("{gap}5{gap}XLZ{gap}").unit != :currency("XLZ") {
    panic("long runs of blanks hid the currency")
  }

  breaks = "\t\r\n".repeat(groups)
  check_mistake(parser.classify("{breaks}5{breaks}-"), 2 * breaks.size + 1)
  check_mistake(payments(parser).classify("50{gap}-"), gap.size + 2)

  with_dashes = Parser(Conventions { ..many_currencies(), dashes: ["-", "--"] })
  dashed = Field(with_dashes, [Limits { unit: :currency("XLZ") }])
  check_mistake(dashed.classify("-{gap},50"), gap.size + 1)
  check_mistake(dashed.classify("5,-{gap}-"), gap.size + 3)
  if dashed.parse("5,--{gap}XLZ{gap}-").number != Number("-5") {
    panic("a minus after a dash and a symbol was lost")
  }
}

fn check_long_bounds(parser: Parser) {
  digits = "234".repeat(groups)
  narrow = Field(parser, [
    Limits {
      unit: :plain,
      most_places: 1,
      least: Number("1{digits}.05"),
      greatest: Number("1{digits}.25"),
    },
  ])
  whole = "1{" 234".repeat(groups)}"
  if narrow.classify(whole) != :possible or narrow.classify("{whole},2") is not :complete(_) {
    panic("a field misjudged a number between long bounds")
  }

  check_mistake(narrow.classify("{whole},0"), whole.size + 1)
}

fn check_long_texts_with_dashes() {
  parser = Parser(Conventions {
    ..many_currencies(),
    negatives: [:before("-"), :before("−")],
    dashes: ["-", "--", "–"],
  })

  text = "1{" 234".repeat(groups)},--{" ".repeat(groups)}XLZ"
  whole_units = Field(parser, [Limits { unit: :currency("XLZ"), most_places: 0 }])
  if parser.parse(text).number.text() != "1{"234".repeat(groups)}"
      or whole_units.parse(text) != parser.parse(text) {
    panic("a dash changed a long number")
  }

  check_mistake(whole_units.classify("{text}-"), text.size)

  long_dash = "–".repeat(groups)
  check_mistake(whole_units.classify("5,{long_dash}"), 3)

  // A listed dash can be as long as the text.
  if Parser(Conventions { decimal_mark: ',', dashes: [long_dash] }).parse("5,{long_dash}").number
      != Number("5") {
    panic("a long dash changed a number")
  }
}

fn main() {
  parser = Parser(many_currencies())
  check_long_numbers(parser)
  check_long_blanks(parser)
  check_long_bounds(parser)
  check_long_texts_with_dashes()
}
