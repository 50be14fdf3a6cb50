// Where dashes are listed, a stroke that could be one is never taken for a minus.

import amounts { Conventions, Currency, Field, Grouping, Parser }
import ./helpers { between, field_verdict, verdict }

fn price_tags() -> Conventions {
  Conventions {
    decimal_mark: ',',
    grouping: Grouping { separators: ['.'] },
    negatives: [:before("-"), :after("-"), :parentheses],
    currencies: [Currency { symbol: "€", code: "EUR" }],
    dashes: ["-"],
  }
}

fn german() -> Parser { Parser(price_tags()) }

test "a stroke in place of the whole part is refused at the mark" {
  expect verdict(german(), "-,50 €") == "-[,]"
  expect verdict(german(), "- ,50 €") == "- [,]"
  expect verdict(german(), "-\u{200e},50") == "-\u{200e}[,]"
  expect verdict(german(), "€ -,50") == "€ -[,]"
}

test "that's so for either minus, whichever dash is listed" {
  swiss = Parser(Conventions {
    decimal_mark: '.',
    currencies: [Currency { symbol: "Fr.", code: "CHF", side: :before }],
    dashes: ["–"],
  })

  expect verdict(swiss, "Fr. -.50") == "Fr. -[.]"
  expect verdict(swiss, "−.50") == "−[.]"
  expect verdict(swiss, "Fr. -0.50") == "-0.50 CHF"
}

test "there are other ways to write less than one" {
  expect verdict(german(), each("-0,50 €", "-€,50")) == "-0.50 EUR"
  expect verdict(german(), ",50 €") == "0.50 EUR"
  expect verdict(german(), each("(,50)", ",50-")) == "-0.50"
}

test "with no dashes listed, a stroke before the mark is a minus" {
  expect verdict(Parser(Conventions { ..price_tags(), dashes: [] }), "-,50 €") == "-0.50 EUR"
}

test "refusing half of one doesn't make the same text five hundred" {
  parser = Parser(Conventions { decimal_mark: '.', plus_signs: ["-."], dashes: ["–"] })
  expect verdict(parser, "-.500") == "possible"
}

test "a stroke can't come next after a dash" {
  expect verdict(german(), "5,-- €") == "5,-[-]"
  expect verdict(german(), "5,- -") == "5,- [-]"
  expect verdict(german(), "5,-\u{200e}-") == "5,-\u{200e}[-]"
}

test "that's so for either minus and for a listed dash, in a sign or in a symbol" {
  stroke = each("-", "−", "–")
  dashes: List<Text> = ["=", "–"]
  signed = Parser(Conventions { decimal_mark: ',', negatives: [:after(stroke)], dashes })
  expect verdict(signed, "5,={stroke}") == "5,=[{stroke}]"
  expect verdict(signed, "5{stroke}") == "-5"

  currencies = [Currency { symbol: "{stroke}x", code: "XXX", side: :after }]
  priced = Parser(Conventions { decimal_mark: ',', currencies, dashes })
  expect verdict(priced, "5,={stroke}x") == "5,=[{stroke}]"
}

test "any other way to write a negative goes with a dash" {
  expect verdict(german(), "5,- €") == "5 EUR"
  expect verdict(german(), each("-5,- €", "5,- €-")) == "-5 EUR"
  expect verdict(german(), each("5-", "(5,-)")) == "-5"
  expect verdict(german(), "5,00-") == "-5.00"
}

test "a doubled dash can be listed beside a minus after the number" {
  parser = Parser(Conventions { ..price_tags(), dashes: ["-", "--"] })
  expect verdict(parser, each("5,- €", "5,-- €")) == "5 EUR"
  expect verdict(parser, "5,-- €-") == "-5 EUR"
  expect verdict(parser, "5,---") == "5,--[-]"
}

test "listing a dash can take away one reading of a text, and a longer one can give it another" {
  short = Conventions { decimal_mark: ',', negatives: [:after("–")], dashes: ["-"] }
  expect verdict(Parser(short), "5,-–") == "-5"
  expect verdict(Parser(Conventions { ..short, dashes: ["-", "–"] }), "5,-–") == "5,-[–]"
  expect verdict(Parser(Conventions { ..short, dashes: ["-", "–", "-–"] }), "5,-–") == "5"
}

test "a dash is only begun if what has to close the amount can follow it" {
  bracket = Conventions { ..price_tags(), dashes: [")"] }
  expect verdict(Parser(bracket), "(5,)") == "possible"
  expect verdict(Parser(bracket), "(5,) €)") == "-5 EUR"
  expect verdict(Parser(Conventions { ..bracket, currencies: [] }), "(5,)") == "(5,[)]"
}

fn ledger() -> Conventions { Conventions { ..price_tags(), negatives: [:after("-")] } }

test "a field that needs the minus right after the number has no use for a dash" {
  field = Field(Parser(ledger()), [between(:plain, 0, "-100", "-1")])
  expect field_verdict(field, "5-") == "-5"
  expect field_verdict(field, "5") == "possible"
  expect field_verdict(field, "5,") == "5[,]"
}

test "a field takes a dash if a symbol can come between it and the minus" {
  field = Field(Parser(ledger()), [between(:currency("EUR"), 0, "-100", "-1")])
  expect field_verdict(field, "5,-") == "possible"
  expect field_verdict(field, "5,- €-") == "-5 EUR"
  expect field_verdict(field, "€ 5,") == "€ 5[,]"
}

test "a dash only settles a mark that could be the symbol's if the closing can follow it" {
  currencies = ["€", "€,"].map(symbol => Currency { symbol, code: "EUR", side: :before })
  parser = Parser(Conventions { ..ledger(), currencies })
  field = Field(parser, [between(:currency("EUR"), 0, "-500", "99")])
  expect field_verdict(field, "€,50,-") == "50 EUR"
  expect field_verdict(field, "€,500-") == "€,50[0]"
  expect field_verdict(field, "€, 500-") == "-500 EUR"
}
