// A dash can stand in place of the fraction, as in 5,- €. Where dashes are listed, a stroke that
// could be one is never taken for a minus.

import amounts {
  Amount, Conventions, Currency, Field, Grouping, Limits, Number, Parser, PercentSign,
}
import ./helpers { between, field_verdict, verdict }

// These have three dashes, and no minus after the number.
fn price_tag_conventions() -> Conventions {
  Conventions {
    decimal_mark: ',',
    grouping: Grouping { separators: ['.'] },
    negatives: [:before("-"), :parentheses],
    currencies: [Currency { symbol: "€", code: "EUR" }],
    dashes: ["-", "–", "--"],
  }
}

fn price_tags() -> Parser { Parser(price_tag_conventions()) }

// Here "-" is the only dash, and is also a minus on either side of the number.
fn invoice_conventions() -> Conventions {
  Conventions {
    ..price_tag_conventions(),
    negatives: [:before("-"), :after("-"), :parentheses],
    dashes: ["-"],
  }
}

fn invoices() -> Parser { Parser(invoice_conventions()) }

fn minus_only_after() -> Conventions {
  Conventions { ..invoice_conventions(), negatives: [:after("-")] }
}

fn dollars_with_a_point() -> Parser {
  Parser(Conventions {
    decimal_mark: '.',
    currencies: ["$", "$."].map(symbol => Currency { symbol, code: "USD", side: :before }),
    dashes: ["-"],
  })
}

test "a whole part, the mark and a dash are that whole number" {
  expect verdict(price_tags(), "5,- €") == "5 EUR"
  expect verdict(price_tags(), "€ 1.234,–") == "1234 EUR"
  expect verdict(price_tags(), "12,--") == "12"
  expect price_tags().parse("007,-")
    == Amount { number: Number { is_negative: false, whole: "007", fraction: "" }, unit: :plain }
}

test "signs, symbols and blanks go around it" {
  expect verdict(price_tags(), "-5,- €") == "-5 EUR"
  expect verdict(price_tags(), "(5,-)") == "-5"
  expect verdict(price_tags(), "\t( 5,--€ )\r\n") == "-5 EUR"
  expect verdict(price_tags(), each("5,", "(5,-")) == "possible"

  percent = Parser(Conventions { ..price_tag_conventions(), percent_signs: [PercentSign {}] })
  expect verdict(percent, "5,– %") == "5%"
}

test "a dash only stands for all of the fraction" {
  expect verdict(price_tags(), "5-") == "5[-]"
  expect verdict(price_tags(), ",-") == ",[-]"
  expect verdict(price_tags(), "5,-0") == "5,-[0]"
  expect verdict(price_tags(), "5,0-") == "5,0[-]"
  expect verdict(price_tags(), "5,---") == "5,--[-]"
  expect verdict(price_tags(), "1.23,-") == "1.23[,]"
  expect verdict(price_tags(), each("5,0,-", "5,0,")) == "5,0[,]"
  expect verdict(price_tags(), ",5,-") == ",5[,]"
  expect verdict(price_tags(), "5,-,-") == "5,-[,]"
}

test "nothing comes between the whole part, the mark and the dash" {
  expect verdict(price_tags(), "5, -") == "5,[ ]"
  expect verdict(price_tags(), "5 ,-") == "5 [,]"
  expect verdict(price_tags(), "5,\u{200e}-") == "5,[\u{200e}]"
  expect verdict(price_tags(), "5,\t-") == "5,[\t]"
}

test "nor does anything come inside a dash" {
  gap = each(" ", "\t")
  expect verdict(price_tags(), "5,-{gap}-") == "5,-{gap}[-]"
}

test "a dash is matched exactly, and can be half typed" {
  swiss = Parser(Conventions {
    decimal_mark: '.',
    grouping: Grouping { separators: ['’'] },
    negatives: [:before("-")],
    currencies: [Currency { symbol: "Fr.", code: "CHF", side: :before }],
    dashes: ["--"],
  })

  expect verdict(swiss, "Fr. 1’200.--") == "1200 CHF"
  expect verdict(swiss, "Fr. 12.-") == "possible"
  expect verdict(swiss, "Fr. 12.–") == "Fr. 12.[–]"
  expect verdict(swiss, "Fr. 12.- ") == "Fr. 12.-[ ]"
}

test "with no dashes listed, a dash is wrong" {
  expect verdict(Parser(Conventions { ..price_tag_conventions(), dashes: [] }), "5,- €") == "5,[-]"
}

test "what looks like a dash can be the start of a symbol" {
  currencies = [
    Currency { symbol: "kr", code: "NOK" },
    Currency { symbol: ",-€", code: "EUR", side: :after },
  ]
  parser = Parser(Conventions { decimal_mark: ',', currencies, dashes: ["-", "-k"] })
  expect verdict(parser, "5,-k") == "5"
  expect verdict(parser, each("5,-kr", "5,-kkr")) == "5 NOK"
  expect verdict(parser, "5,-€") == "5 EUR"
}

test "a symbol that starts with the mark can follow a dash" {
  currencies = [Currency { symbol: ".د.ب", code: "BHD", side: :after }]
  parser = Parser(Conventions { decimal_mark: '.', currencies, dashes: ["-"] })
  expect verdict(parser, "5{each("", ".-")}.د.ب") == "5 BHD"
  expect verdict(parser, "5.-.") == "possible"
  expect verdict(parser, "5..-") == "5.[.]"
}

test "a dash settles a mark that could be the symbol's" {
  expect verdict(dollars_with_a_point(), each("$.500", "$.500.")) == "possible"
  expect verdict(dollars_with_a_point(), "$.500.-") == "500 USD"
  expect verdict(dollars_with_a_point(), "$.500 ") == "$.500[ ]"
}

// A stroke after the mark

test "the dash right after the mark is never a minus" {
  parser = each(invoices(), Parser(minus_only_after()))
  expect verdict(parser, "5,-") == "5"
  expect verdict(parser, "5,- €") == "5 EUR"
  expect verdict(parser, "5-") == "-5"
  expect verdict(parser, "5,00-") == "-5.00"
}

test "a stroke can't come next after a dash" {
  parser = each(invoices(), Parser(minus_only_after()))
  expect verdict(parser, each("5,--", "5,-- €")) == "5,-[-]"
  expect verdict(parser, "5,- -") == "5,- [-]"
  expect verdict(parser, "5,-\u{200e}-") == "5,-\u{200e}[-]"
}

test "that's so for either minus and for a listed dash, in a sign or in a symbol" {
  stroke = each("-", "−", "–")
  dashes: List<Text> = ["=", "–"]
  signed = Parser(Conventions { decimal_mark: ',', negatives: [:after(stroke)], dashes })
  expect verdict(signed, "5,={stroke}") == "5,=[{stroke}]"
  expect verdict(signed, "5{stroke}") == "-5"

  currencies = [Currency { symbol: "{stroke}x", code: "XXX", side: :after }]
  priced = Parser(Conventions { decimal_mark: ',', currencies, dashes })
  expect verdict(priced, "5,={stroke}x") == "5,=[{stroke}]"
}

test "any other way to write a negative goes with a dash" {
  expect verdict(each(invoices(), Parser(minus_only_after())), "5,- €-") == "-5 EUR"
  expect verdict(invoices(), "-5,- €") == "-5 EUR"
  expect verdict(invoices(), "(5,-)") == "-5"
}

test "a doubled dash can be listed beside a minus after the number" {
  parser = Parser(Conventions { ..invoice_conventions(), dashes: ["-", "--"] })
  expect verdict(parser, each("5,- €", "5,-- €")) == "5 EUR"
  expect verdict(parser, "5,-- €-") == "-5 EUR"
  expect verdict(parser, "5,---") == "5,--[-]"
}

test "listing a dash can take away one reading of a text, and a longer one can give it another" {
  short = Conventions { decimal_mark: ',', negatives: [:after("–")], dashes: ["-"] }
  expect verdict(Parser(short), "5,-–") == "-5"
  expect verdict(Parser(Conventions { ..short, dashes: ["-", "–"] }), "5,-–") == "5,-[–]"
  expect verdict(Parser(Conventions { ..short, dashes: ["-", "–", "-–"] }), "5,-–") == "5"
}

test "a dash is only begun if what has to close the amount can follow it" {
  bracket = Conventions { ..invoice_conventions(), dashes: [")"] }
  expect verdict(Parser(bracket), "(5,)") == "possible"
  expect verdict(Parser(bracket), "(5,) €)") == "-5 EUR"
  expect verdict(Parser(Conventions { ..bracket, currencies: [] }), "(5,)") == "(5,[)]"
}

// A stroke before the mark

test "a stroke in place of the whole part is refused at the mark" {
  expect verdict(invoices(), "-,50 €") == "-[,]"
  expect verdict(invoices(), "- ,50 €") == "- [,]"
  expect verdict(invoices(), "-\u{200e},50") == "-\u{200e}[,]"
  expect verdict(invoices(), "€ -,50") == "€ -[,]"
}

test "that's so for either minus, whichever dash is listed" {
  swiss = Parser(Conventions {
    decimal_mark: '.',
    currencies: [Currency { symbol: "Fr.", code: "CHF", side: :before }],
    dashes: ["–"],
  })

  expect verdict(swiss, "Fr. -.50") == "Fr. -[.]"
  expect verdict(swiss, "−.50") == "−[.]"
  expect verdict(swiss, "Fr. -0.50") == "-0.50 CHF"
}

test "there are other ways to write less than one" {
  expect verdict(invoices(), each("-0,50 €", "-€,50")) == "-0.50 EUR"
  expect verdict(invoices(), ",50 €") == "0.50 EUR"
  expect verdict(invoices(), each("(,50)", ",50-")) == "-0.50"
}

test "with no dashes listed, a stroke before the mark is a minus" {
  expect verdict(Parser(Conventions { ..invoice_conventions(), dashes: [] }), "-,50 €")
    == "-0.50 EUR"
}

test "refusing half of one doesn't make the same text five hundred" {
  parser = Parser(Conventions { decimal_mark: '.', plus_signs: ["-."], dashes: ["–"] })
  expect verdict(parser, "-.500") == "possible"
}

test "a minus that's listed with the mark in it is read as listed" {
  parser = Parser(Conventions { decimal_mark: ',', negatives: [:before("-,")], dashes: ["-"] })
  expect verdict(parser, each("-,50", "-,50,-")) == "-50"
  expect verdict(parser, "-50") == "-[5]"
}

test "a number never starts with its mark after an en dash, whether or not dashes are listed" {
  dashes = each(List<Text>(), ["-"])
  parser = Parser(Conventions { decimal_mark: ',', negatives: [:before("–")], dashes })
  expect verdict(parser, "+,50") == "0.50"
  expect verdict(parser, "–0,50") == "-0.50"
  expect verdict(parser, "–,50") == "–[,]"
}

// In a field

test "in a field, a number with a dash is compared by its value" {
  field = Field(price_tags(), [between(:currency("EUR"), 2, "10", "5000")])
  expect field_verdict(field, "5.000,- €") == "5000 EUR"
  expect field_verdict(field, "10,--€") == "10 EUR"
  expect field_verdict(field, each("10,-", "10,-- ")) == "possible"
  expect field_verdict(field, "5,- €") == "5[,]"
  expect field.parse("5,- €") fails :outside(:below_least(least)) and least == Number("10")
  expect field.parse("5001,- €") fails :outside(:above_greatest(_))

  // Here the mark is fine, as 5,50 would be taken.
  expect field_verdict(Field(price_tags(), [between(:plain, 2, "5.5", "6")]), "5,-") == "5,[-]"
}

test "a field for whole euros takes a dash" {
  field = Field(price_tags(), [Limits { unit: :currency("EUR"), most_places: 0 }])
  expect field_verdict(field, "25,- €") == "25 EUR"
  expect field_verdict(field, each("25,", "25,-", "€ 25,")) == "possible"
  expect field_verdict(field, "25,0") == "25,[0]"
  expect field_verdict(field, "25, €") == "25,[ ]"
  expect field_verdict(field, ",-") == "[,]"
}

test "a dash lets a field take a whole number after a mark that could be the symbol's" {
  field = Field(dollars_with_a_point(), [between(:currency("USD"), 0, "1", "999")])
  expect field_verdict(field, each("$.5", "$.500", "$.500.")) == "possible"
  expect field_verdict(field, "$.500.-") == "500 USD"
  expect field_verdict(field, "$.500 ") == "$.500[ ]"
}

test "a field that needs the minus right after the number has no use for a dash" {
  field = Field(Parser(minus_only_after()), [between(:plain, 0, "-100", "-1")])
  expect field_verdict(field, "5-") == "-5"
  expect field_verdict(field, "5") == "possible"
  expect field_verdict(field, "5,") == "5[,]"
}

test "a field takes a dash if a symbol can come between it and the minus" {
  field = Field(Parser(minus_only_after()), [between(:currency("EUR"), 0, "-100", "-1")])
  expect field_verdict(field, "5,-") == "possible"
  expect field_verdict(field, "5,- €-") == "-5 EUR"
  expect field_verdict(field, "€ 5,") == "€ 5[,]"
}

test "a dash only settles a mark that could be the symbol's if the closing can follow it" {
  currencies = ["€", "€,"].map(symbol => Currency { symbol, code: "EUR", side: :before })
  parser = Parser(Conventions { ..minus_only_after(), currencies })
  field = Field(parser, [between(:currency("EUR"), 0, "-500", "99")])
  expect field_verdict(field, "€,50,-") == "50 EUR"
  expect field_verdict(field, "€,500-") == "€,50[0]"
  expect field_verdict(field, "€, 500-") == "-500 EUR"
}

test "a field for less than one takes neither a stroke for the whole part nor a dash" {
  parser = Parser(Conventions { ..price_tag_conventions(), grouping: none, dashes: ["-"] })
  field = Field(parser, [between(:currency("EUR"), 2, "-0.99", "-0.01")])
  expect field_verdict(field, each("-0,50 €", "(,50 €)")) == "-0.50 EUR"
  expect field_verdict(field, "-") == "possible"
  expect field_verdict(field, "-,50 €") == "-[,]"
  expect field_verdict(field, "-0,- €") == "-0,[-]"
}
