// Reads texts of several megabytes, under conventions with hundreds of currencies.

import amounts { Conventions, Currency, Grouping, Parser }

const groups = 1_000_000

fn many_currencies() -> List<Currency> {
  var currencies = List<Currency>()
  for first in "ABCDEFGHIJKL".chars {
    for second in "ABCDEFGHIJKLMNOPQRSTUVWXYZ".chars {
      code = "X{first}{second}"
      currencies.push(Currency { symbol: code, code })
    }
  }

  currencies
}

fn main() {
  parser = Parser(Conventions {
    decimal_mark: ',',
    grouping: Grouping { separators: ['.', ' '] },
    negatives: [:before("-"), :after("-"), :parentheses],
    currencies: many_currencies(),
  })

  number = "1{" 234".repeat(groups)},{"500".repeat(groups)}"
  amount = parser.parse("({number} XLZ)")
  if amount.number.text() != "-1{"234".repeat(groups)}.{"500".repeat(groups)}" {
    panic("a long number lost a digit")
  }

  if parser.classify("{number}.") is not :wrong(amounts.Mistake { character: '.', .. }) {
    panic("a separator at the end of a long number wasn't the mistake")
  }

  padding = " ".repeat(3 * groups)
  if parser.parse("{padding}5{padding}XLZ{padding}").unit != :currency("XLZ") {
    panic("long runs of blanks hid the currency")
  }

  breaks = "\t\r\n".repeat(groups)
  if parser.classify("{breaks}5{breaks}-") is not :wrong(amounts.Mistake { character: '-', .. }) {
    panic("a dash after many empty cells wasn't the mistake")
  }
}
