// A dash can stand in place of the fraction, as in 5,- €.

import amounts {
  Amount, Conventions, Currency, Field, Grouping, Limits, Number, Parser, PercentSign,
}
import ./helpers { between, field_verdict, verdict }

fn german_conventions() -> Conventions {
  Conventions {
    decimal_mark: ',',
    grouping: Grouping { separators: ['.'] },
    negatives: [:before("-"), :parentheses],
    currencies: [Currency { symbol: "€", code: "EUR" }],
    dashes: ["-", "–", "--"],
  }
}

fn german() -> Parser { Parser(german_conventions()) }

test "a whole part, the mark and a dash are that whole number" {
  expect verdict(german(), "5,- €") == "5 EUR"
  expect verdict(german(), "€ 1.234,–") == "1234 EUR"
  expect verdict(german(), "12,--") == "12"
  expect german().parse("007,-")
    == Amount { number: Number { is_negative: false, whole: "007", fraction: "" }, unit: :plain }
}

test "signs, symbols and blanks go around it" {
  expect verdict(german(), "-5,- €") == "-5 EUR"
  expect verdict(german(), "(5,-)") == "-5"
  expect verdict(german(), "\t( 5,--€ )\r\n") == "-5 EUR"
  expect verdict(german(), each("5,", "(5,-")) == "possible"

  percent = Parser(Conventions { ..german_conventions(), percent_signs: [PercentSign {}] })
  expect verdict(percent, "5,– %") == "5%"
}

test "a dash only stands for all of the fraction" {
  expect verdict(german(), "5-") == "5[-]"
  expect verdict(german(), ",-") == ",[-]"
  expect verdict(german(), "5,-0") == "5,-[0]"
  expect verdict(german(), "5,0-") == "5,0[-]"
  expect verdict(german(), "5,---") == "5,--[-]"
  expect verdict(german(), "1.23,-") == "1.23[,]"
  expect verdict(german(), each("5,0,-", "5,0,")) == "5,0[,]"
  expect verdict(german(), ",5,-") == ",5[,]"
  expect verdict(german(), "5,-,-") == "5,-[,]"
}

test "nothing comes between the whole part, the mark and the dash" {
  expect verdict(german(), "5, -") == "5,[ ]"
  expect verdict(german(), "5 ,-") == "5 [,]"
  expect verdict(german(), "5,- -") == "5,- [-]"
  expect verdict(german(), "5,\u{200e}-") == "5,[\u{200e}]"
  expect verdict(german(), "5,\t-") == "5,[\t]"
  expect verdict(german(), "5,-\t-") == "5,-\t[-]"
}

test "a dash is matched exactly, and can be half typed" {
  swiss = Parser(Conventions {
    decimal_mark: '.',
    grouping: Grouping { separators: ['’'] },
    negatives: [:before("-")],
    currencies: [Currency { symbol: "Fr.", code: "CHF", side: :before }],
    dashes: ["--"],
  })

  expect verdict(swiss, "Fr. 1’200.--") == "1200 CHF"
  expect verdict(swiss, "Fr. 12.-") == "possible"
  expect verdict(swiss, "Fr. 12.–") == "Fr. 12.[–]"
  expect verdict(swiss, "Fr. 12.- ") == "Fr. 12.-[ ]"
}

test "with no dashes listed, a dash is wrong" {
  expect verdict(Parser(Conventions { ..german_conventions(), dashes: [] }), "5,- €") == "5,[-]"
}

test "the dash right after the mark is never a minus" {
  ledger = Parser(Conventions { ..german_conventions(), negatives: [:after("-")], dashes: ["-"] })
  expect verdict(ledger, "5,-") == "5"
  expect verdict(ledger, "5-") == "-5"
  expect verdict(ledger, "5,--") == "5,-[-]"
  expect verdict(ledger, "5,- -") == "5,- [-]"
  expect verdict(ledger, "5,- €-") == "-5 EUR"
}

test "what looks like a dash can be the start of a symbol" {
  currencies = [
    Currency { symbol: "kr", code: "NOK" },
    Currency { symbol: ",-€", code: "EUR", side: :after },
  ]
  parser = Parser(Conventions { decimal_mark: ',', currencies, dashes: ["-", "-k"] })
  expect verdict(parser, "5,-k") == "5"
  expect verdict(parser, each("5,-kr", "5,-kkr")) == "5 NOK"
  expect verdict(parser, "5,-€") == "5 EUR"
}

fn dollars_with_a_point() -> Parser {
  Parser(Conventions {
    decimal_mark: '.',
    currencies: ["$", "$."].map(symbol => Currency { symbol, code: "USD", side: :before }),
    dashes: ["-"],
  })
}

test "a dash settles a mark that could be the symbol's" {
  expect verdict(dollars_with_a_point(), each("$.500", "$.500.")) == "possible"
  expect verdict(dollars_with_a_point(), "$.500.-") == "500 USD"
  expect verdict(dollars_with_a_point(), "$.500 ") == "$.500[ ]"
}

test "in a field, a number with a dash is compared by its value" {
  field = Field(german(), [between(:currency("EUR"), 2, "10", "5000")])
  expect field_verdict(field, "5.000,- €") == "5000 EUR"
  expect field_verdict(field, "10,--€") == "10 EUR"
  expect field_verdict(field, each("10,-", "10,-- ")) == "possible"
  expect field_verdict(field, "5,- €") == "5[,]"
  expect field.parse("5,- €") fails :outside(:below_least(least)) and least == Number("10")
  expect field.parse("5001,- €") fails :outside(:above_greatest(_))

  // Here the mark is fine, as 5,50 would be taken.
  expect field_verdict(Field(german(), [between(:plain, 2, "5.5", "6")]), "5,-") == "5,[-]"
}

test "a field for whole euros takes a dash" {
  field = Field(german(), [Limits { unit: :currency("EUR"), most_places: 0 }])
  expect field_verdict(field, "25,- €") == "25 EUR"
  expect field_verdict(field, each("25,", "25,-", "€ 25,")) == "possible"
  expect field_verdict(field, "25,0") == "25,[0]"
  expect field_verdict(field, "25, €") == "25,[ ]"
  expect field_verdict(field, ",-") == "[,]"
}

test "a dash lets a field take a whole number after a mark that could be the symbol's" {
  field = Field(dollars_with_a_point(), [between(:currency("USD"), 0, "1", "999")])
  expect field_verdict(field, each("$.5", "$.500", "$.500.")) == "possible"
  expect field_verdict(field, "$.500.-") == "500 USD"
  expect field_verdict(field, "$.500 ") == "$.500[ ]"
}
