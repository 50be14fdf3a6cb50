// Where dashes are listed, a stroke that could be one is never taken for a minus.

import amounts { Conventions, Currency, Grouping, Parser }
import ./regions { verdict }

fn price_tags() -> Conventions {
  Conventions {
    decimal_mark: ',',
    grouping: Grouping { separators: ['.'] },
    negatives: [:before("-"), :after("-"), :parentheses],
    currencies: [Currency { symbol: "€", code: "EUR" }],
    dashes: ["-"],
  }
}

fn german() -> Parser { Parser(price_tags()) }

test "a stroke in place of the whole part is refused at the mark" {
  expect verdict(german(), "-,50 €") == "-[,]"
  expect verdict(german(), "- ,50 €") == "- [,]"
  expect verdict(german(), "-\u{200e},50") == "-\u{200e}[,]"
  expect verdict(german(), "€ -,50") == "€ -[,]"
}

test "that's so for either minus, whichever dash is listed" {
  swiss = Parser(Conventions {
    decimal_mark: '.',
    currencies: [Currency { symbol: "Fr.", code: "CHF", side: :before }],
    dashes: ["–"],
  })

  expect verdict(swiss, "Fr. -.50") == "Fr. -[.]"
  expect verdict(swiss, "−.50") == "−[.]"
  expect verdict(swiss, "Fr. -0.50") == "-0.50 CHF"
}

test "there are other ways to write less than one" {
  expect verdict(german(), each("-0,50 €", "-€,50")) == "-0.50 EUR"
  expect verdict(german(), ",50 €") == "0.50 EUR"
  expect verdict(german(), each("(,50)", ",50-")) == "-0.50"
}

test "with no dashes listed, a stroke before the mark is a minus" {
  expect verdict(Parser(Conventions { ..price_tags(), dashes: [] }), "-,50 €") == "-0.50 EUR"
}

test "refusing half of one doesn't make the same text five hundred" {
  parser = Parser(Conventions { decimal_mark: '.', plus_signs: ["-."], dashes: ["–"] })
  expect verdict(parser, "-.500") == "possible"
}
