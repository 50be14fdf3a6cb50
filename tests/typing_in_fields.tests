import amounts { Conventions, Currency, Field, Limits, Mistake, Number, Parser }
import ./fields { american, american_conventions, between, german, payment, verdict }
import ./regions

test "an amount within the limits is complete, with its digits as typed" {
  expect verdict(payment(), "$12.50") == "12.50 USD"
  expect verdict(payment(), "10") == "10"
  expect verdict(payment(), "0010") == "0010"
  expect verdict(payment(), "$5,000.00") == "5000.00 USD"
}

test "an amount that's too small is possible while it can grow" {
  expect verdict(payment(), each("", "$", "0", "5", "5,")) == "possible"
  expect verdict(payment(), "5.") == "5[.]"
  expect verdict(payment(), "5 ") == "5[ ]"
}

test "the mistake is the first character that rules out the limits" {
  expect verdict(payment(), "$12.500") == "$12.50[0]"
  expect verdict(payment(), "$5,000.01") == "$5,000.0[1]"
  expect verdict(payment(), "5001") == "500[1]"
  expect verdict(payment(), "5,1") == "5,[1]"
  expect verdict(payment(), "12%") == "12[%]"
  expect verdict(payment(), each("6,", "6,0x")) == "6[,]"
  expect verdict(payment(), "-") == "[-]"
  expect verdict(payment(), "(") == "[(]"
  expect verdict(payment(), "¥") == "[¥]"
}

test "each currency has its own limits, and a symbol is needed if plain isn't listed" {
  nines = "9".repeat(20)
  field = Field(american(), [
    Limits { unit: :currency("JPY"), most_places: 0 },
    between(:currency("USD"), none, "0", "{nines}.99"),
  ])
  expect verdict(field, "¥1,234") == "1234 JPY"
  expect verdict(field, "-¥5") == "-5 JPY"
  expect verdict(field, "$0") == "0 USD"
  expect verdict(field, "$1.234") == "1.234 USD"
  expect verdict(field, "${nines}.990") == "{nines}.990 USD"
  expect verdict(field, "${nines}.991") == "${nines}.99[1]"
  expect field.classify("¥1.234") == :wrong(Mistake { character: '.', index: 2, offset: 3 })
  expect verdict(field, "-$0") == "-[$]"
  expect verdict(field, "$-0") == "$[-]"
  expect verdict(field, "5") == "[5]"
}

test "a symbol that's still to come decides which limits apply" {
  field = Field(german(), [
    Limits { unit: :currency("EUR"), most_places: 2 },
    between(:percent, 1, "0", "100"),
  ])
  expect verdict(field, "12,50 €") == "12.50 EUR"
  expect verdict(field, "12,5 %") == "12.5%"
  expect verdict(field, each("12,50", "150")) == "possible"
  expect verdict(field, "12,500 €") == "12,50[0]"
  expect verdict(field, "150 %") == "150 [%]"
  expect verdict(field, "12,25 %") == "12,25 [%]"
  expect verdict(field, "150\t") == "150[\t]"
}

test "so does a sign that's still to come" {
  field = Field(german(), [between(:plain, 2, "-500", "100")])
  expect verdict(field, "250") == "possible"
  expect verdict(field, "250-") == "-250"
  expect verdict(field, "-0") == "-0"
  expect verdict(field, "+250") == "+25[0]"
  expect verdict(field, "501") == "50[1]"
}

test "limits never choose between two readings" {
  currencies = ["$", "$."].map(symbol => Currency { symbol, code: "USD", side: :before })
  parser = Parser(Conventions { ..american_conventions(), currencies })
  dollars = Limits { unit: :currency("USD"), most_places: 0 }
  expect verdict(Field(parser, [dollars]), "$.500") == "possible"
  expect verdict(Field(parser, [dollars]), "$. 500") == "500 USD"
  expect verdict(Field(parser, [Limits { ..dollars, greatest: Number("999") }]), "$.500") == "$.[5]"
}

test "a least can have more places than the field takes" {
  field = Field(american(), [between(:plain, 2, "0.001", "0.01")])
  expect verdict(field, ".01") == "0.01"
  expect verdict(field, "0.00") == "0.0[0]"
}

test "only an amount within the limits can end its cell" {
  expect verdict(payment(), "\t12\r\n") == "12"
  expect verdict(payment(), "12\t 5") == "12\t [5]"
  expect verdict(payment(), each("5\t", "5\t0")) == "5[\t]"
}

test "bounds are the same whichever digits are typed" {
  field = Field(regions.egyptian(), [between(:plain, 2, "10", "5000")])
  expect verdict(field, "٥٬٠٠٠٫٠٠") == "5000.00"
  expect verdict(field, "٥٠٠١") == "٥٠٠[١]"
  expect verdict(field, "٥0") == "٥[0]"
}

test "a space that can't separate groups within the limits is still a blank" {
  field = Field(regions.german(), [between(:plain, 2, "0", "100")])
  expect verdict(field, "1 ") == "1"
  expect verdict(field, each("1 0", "1 000")) == "1 [0]"
}
