// A tab or a line break ends a pasted cell, and an amount is never put together from two of those.

import amounts { Conventions, Currency, Grouping, Mistake, Parser, PercentSign }
import ./helpers { verdict }
import ./regions { german }

fn ledger() -> Parser {
  Parser(Conventions {
    decimal_mark: '.',
    grouping: Grouping { separators: [','] },
    negatives: [:before("-"), :after("-"), :parentheses],
    currencies: [
      Currency { symbol: "$", code: "USD", side: :before },
      Currency { symbol: "USD", code: "USD" },
    ],
    percent_signs: [PercentSign {}],
  })
}

test "a dash in the cell before isn't a minus" {
  expect ledger().classify(each("-\t5", "-\t"))
    == :wrong(Mistake { character: '\t', index: 1, offset: 1 })
  expect verdict(ledger(), "- \t5") == "- [\t]"
  expect verdict(ledger(), "-\r\n1,250.00") == "-[\r]"
}

test "nor is a dash in the cell after" {
  expect verdict(ledger(), "1,250.00\t") == "1250.00"
  expect verdict(ledger(), "1,250.00\t-") == "1,250.00\t[-]"
  expect verdict(ledger(), "1,250.00\n-") == "1,250.00\n[-]"
}

test "a symbol in the next cell isn't the unit" {
  expect verdict(ledger(), "5\t%") == "5\t[%]"
  expect verdict(ledger(), "5\n USD") == "5\n [U]"
}

test "a break after an unfinished amount is the mistake, even within a symbol" {
  expect verdict(ledger(), "$\t5") == "$[\t]"
  expect verdict(ledger(), "U\tSD 5") == "U[\t]"
  expect verdict(ledger(), "5 U\tSD") == "5 U[\t]"
  expect verdict(ledger(), "(5\n)") == "(5[\n]"
  expect verdict(ledger(), "\n\u{200e}\t-\t5") == "\n\u{200e}\t-[\t]"
}

test "a mistake before the break comes first" { expect verdict(ledger(), "5x\t-") == "5[x]" }

test "breaks are skipped around an amount, and spaces within it too" {
  expect verdict(ledger(), "\t-$5.00\r\n") == "-5.00 USD"
  expect verdict(ledger(), "\u{200f} \t5\t \u{200f}\n") == "5"
  expect verdict(ledger(), "- 5") == "-5"
  expect verdict(ledger(), "5 %") == "5%"
  expect verdict(ledger(), " \t\r\n") == "possible"
}

test "a break ends a number whose groups are separated by spaces" {
  expect verdict(german(), "1 \t") == "1"
  expect verdict(german(), "1 234\n") == "1234"
  expect verdict(german(), "1 \t234") == "1 \t[2]"
}

test "a break in a listed symbol is left out of it, like any other blank" {
  currencies = [Currency { symbol: "F\tCFA\n", code: "XOF" }]
  parser = Parser(Conventions { decimal_mark: ',', currencies })
  expect verdict(parser, each("5 FCFA", "5 F CFA\n")) == "5 XOF"
  expect verdict(parser, "5 F\tCFA") == "5 F[\t]"
}
