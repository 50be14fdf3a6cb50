import amounts { Conventions, Currency, Field, Limits, Mistake, Number, Parser }
import ./helpers { between, field_verdict }
import ./regions { american, american_conventions, egyptian, german, payment }

test "an amount within the limits is complete, with its digits as typed" {
  expect field_verdict(payment(), "$12.50") == "12.50 USD"
  expect field_verdict(payment(), "10") == "10"
  expect field_verdict(payment(), "0010") == "0010"
  expect field_verdict(payment(), "$5,000.00") == "5000.00 USD"
}

test "an amount that's too small is possible while it can grow" {
  expect field_verdict(payment(), each("", "$", "0", "5", "5,")) == "possible"
  expect field_verdict(payment(), "5.") == "5[.]"
  expect field_verdict(payment(), "5 ") == "5[ ]"
}

test "the mistake is the first character that rules out the limits" {
  expect field_verdict(payment(), "$12.500") == "$12.50[0]"
  expect field_verdict(payment(), "$5,000.01") == "$5,000.0[1]"
  expect field_verdict(payment(), "5001") == "500[1]"
  expect field_verdict(payment(), "5,1") == "5,[1]"
  expect field_verdict(payment(), "12%") == "12[%]"
  expect field_verdict(payment(), each("6,", "6,0x")) == "6[,]"
  expect field_verdict(payment(), "-") == "[-]"
  expect field_verdict(payment(), "(") == "[(]"
  expect field_verdict(payment(), "¥") == "[¥]"
}

test "each currency has its own limits, and a symbol is needed if plain isn't listed" {
  nines = "9".repeat(20)
  currencies = american_conventions().currencies.filter(currency => currency.side is :before)
  field = Field(Parser(Conventions { ..american_conventions(), currencies }), [
    Limits { unit: :currency("JPY"), most_places: 0 },
    between(:currency("USD"), none, "0", "{nines}.99"),
  ])
  expect field_verdict(field, "¥1,234") == "1234 JPY"
  expect field_verdict(field, "-¥5") == "-5 JPY"
  expect field_verdict(field, "$0") == "0 USD"
  expect field_verdict(field, "$1.234") == "1.234 USD"
  expect field_verdict(field, "${nines}.990") == "{nines}.990 USD"
  expect field_verdict(field, "${nines}.991") == "${nines}.99[1]"
  expect field.classify("¥1.234") == :wrong(Mistake { character: '.', index: 2, offset: 3 })
  expect field_verdict(field, "-$0") == "-[$]"
  expect field_verdict(field, "$-0") == "$[-]"
  expect field_verdict(field, "5") == "[5]"
}

test "a symbol that's still to come decides which limits apply" {
  field = Field(german(), [
    Limits { unit: :currency("EUR"), most_places: 2 },
    between(:percent, 1, "0", "100"),
  ])
  expect field_verdict(field, "12,50 €") == "12.50 EUR"
  expect field_verdict(field, "12,5 %") == "12.5%"
  expect field_verdict(field, each("12,50", "150")) == "possible"
  expect field_verdict(field, "12,500 €") == "12,50[0]"
  expect field_verdict(field, "150 %") == "150 [%]"
  expect field_verdict(field, "12,25 %") == "12,25 [%]"
  expect field_verdict(field, "150\t") == "150[\t]"
}

test "so does a sign that's still to come" {
  field = Field(german(), [between(:plain, 2, "-500", "100")])
  expect field_verdict(field, "250") == "possible"
  expect field_verdict(field, "250-") == "-250"
  expect field_verdict(field, "-0") == "-0"
  expect field_verdict(field, "+250") == "+25[0]"
  expect field_verdict(field, "501") == "50[1]"
}

test "limits never choose between two readings" {
  currencies = ["$", "$."].map(symbol => Currency { symbol, code: "USD", side: :before })
  parser = Parser(Conventions { ..american_conventions(), currencies })
  dollars = Limits { unit: :currency("USD"), most_places: 0 }
  expect field_verdict(Field(parser, [dollars]), "$.500") == "possible"
  expect field_verdict(Field(parser, [dollars]), "$. 500") == "500 USD"
  expect field_verdict(Field(parser, [Limits { ..dollars, greatest: Number("999") }]), "$.500")
    == "$.[5]"
}

test "a least can have more places than the field takes" {
  field = Field(american(), [between(:plain, 2, "0.001", "0.01")])
  expect field_verdict(field, ".01") == "0.01"
  expect field_verdict(field, "0.00") == "0.0[0]"
}

test "only an amount within the limits can end its cell" {
  expect field_verdict(payment(), "\t12\r\n") == "12"
  expect field_verdict(payment(), "12\t 5") == "12\t [5]"
  expect field_verdict(payment(), each("5\t", "5\t0")) == "5[\t]"
}

test "bounds are the same whichever digits are typed" {
  field = Field(egyptian(), [between(:plain, 2, "10", "5000")])
  expect field_verdict(field, "٥٬٠٠٠٫٠٠") == "5000.00"
  expect field_verdict(field, "٥٠٠١") == "٥٠٠[١]"
  expect field_verdict(field, "٥0") == "٥[0]"
}

test "a space that can't separate groups within the limits is still a blank" {
  field = Field(german(), [between(:plain, 2, "0", "100")])
  expect field_verdict(field, "1 ") == "1"
  expect field_verdict(field, each("1 0", "1 000")) == "1 [0]"
}

fn dollars_between(least: Str, greatest: Str) -> Field {
  parser = Parser(Conventions {
    decimal_mark: '.',
    negatives: [:before("-"), :parentheses],
    currencies: [Currency { symbol: "$", code: "USD", side: :before }],
  })

  Field(parser, [between(:currency("USD"), 2, least, greatest)])
}

test "a field for negative amounts takes parentheses, inside or outside the symbol" {
  field = dollars_between("-100", "-1")
  expect field_verdict(field, "($50.00)") == "-50.00 USD"
  expect field_verdict(field, "$(100)") == "-100 USD"
  expect field_verdict(field, each("$", "($50")) == "possible"
  expect field_verdict(field, "($101") == "($10[1]"
  expect field_verdict(field, "$5") == "$[5]"
  expect field_verdict(field, "($0.50)") == "($0[.]"
  expect field.parse(each("$5", "($0.50)")) fails :outside(:above_greatest(_))
}

test "a direction mark ends a number, so it can't follow one that's too small" {
  field = dollars_between("10", "5000")
  expect field_verdict(field, "\u{2068}$12.50\u{2069}") == "12.50 USD"
  expect field_verdict(field, "\u{2068}$5") == "possible"
  expect field.classify("\u{2068}$5\u{2069}")
    == :wrong(Mistake { character: '\u{2069}', index: 3, offset: 5 })
  expect field.parse("\u{2068}$5\u{2069}") fails :outside(:below_least(_))
}
