import amounts { Amount, Conventions, Currency, Number, Parser, PercentSign }
import ./helpers { verdict }
import ./regions { american, egyptian, german, indian }

test "money comes with its currency" {
  number = Number { is_negative: true, whole: "1234", fraction: "50" }
  expect american().parse("($1,234.50)") == Amount { number, unit: :currency("USD") }
  expect verdict(american(), each("$5", "US$5", "USD 5", "5 USD")) == "5 USD"
  expect verdict(american(), "CA$5") == "5 CAD"
  expect verdict(german(), "1 234,50\u{a0}€") == "1234.50 EUR"
  expect verdict(egyptian(), "\u{200f}١٬٢٣٤٫٥٠\u{a0}ج.م.\u{200f}") == "1234.50 EGP"
}

test "a currency doesn't limit the decimal places" {
  expect verdict(american(), "$1.234") == "1.234 USD"
}

test "a percentage isn't divided by a hundred" {
  expect verdict(american(), "12.50%") == "12.50%"
  expect verdict(german(), "-12,5 %") == "-12.5%"
  expect verdict(egyptian(), "١٢٪\u{61c}") == "12%"
  turkish = Conventions { decimal_mark: ',', percent_signs: [PercentSign { side: :before }] }
  expect verdict(Parser(turkish), "-%12,5") == "-12.5%"
}

test "a sign goes inside or outside the symbol" {
  expect verdict(american(), each("-$5", "$-5", "($5)", "$(5)", "(5 USD)", "(5) USD")) == "-5 USD"
  expect verdict(german(), each("-5 €", "€ -5", "€ 5-", "5- €", "5 €-")) == "-5 EUR"
  expect verdict(american(), "-$-5") == "-$[-]"
  expect verdict(american(), "$(5") == "possible"
}

test "an amount has one symbol at most, on a side where it belongs" {
  expect verdict(american(), "5$") == "5[$]"
  expect verdict(american(), "%5") == "[%]"
  expect verdict(american(), "$5%") == "$5[%]"
  expect verdict(american(), "$5 USD") == "$5 [U]"
  expect verdict(american(), "€5") == "[€]"
  expect verdict(indian(), "5%") == "5[%]"
}

test "a half-typed symbol is possible" {
  expect verdict(american(), each("U", "US", "USD", "-US$", "5 U", "(5 USD")) == "possible"
  expect verdict(american(), "US5") == "US[5]"
  expect verdict(american(), "5 US$") == "5 US[$]"
  expect verdict(american(), "usd 5") == "[u]"
}

test "a symbol doesn't excuse an unfinished group" {
  expect verdict(german(), "1.23€") == "1.23[€]"
  expect verdict(german(), "1 23 €") == "1 23[ ]"
  expect verdict(american(), "$,123") == "$[,]"
  expect verdict(american(), "1,%") == "1,[%]"
}

test "a symbol can contain the mark, a separator or a space" {
  expect verdict(indian(), each("Rs.500", "Rs. 500", "Rs 500")) == "500 INR"
  expect verdict(german(), "Fr.1.500") == "1500 CHF"
  parser = Parser(Conventions {
    decimal_mark: ',',
    currencies: [
      Currency { symbol: ",-", code: "NOK", side: :after },
      Currency { symbol: "F CFA", code: "XOF" },
    ],
  })

  expect verdict(parser, "100,-") == "100 NOK"
  expect verdict(parser, "100,5") == "100.5"
  expect verdict(parser, each("100 F CFA", "100FCFA")) == "100 XOF"
}

test "a point after a blank is never taken for the end of a symbol, if a digit follows it" {
  expect verdict(indian(), "Rs .500") == "Rs .[5]"
  expect verdict(indian(), "-Rs\u{a0}.500") == "-Rs\u{a0}.[5]"
  expect verdict(indian(), "Rs .") == "possible"
  expect verdict(indian(), "Rs . 500") == "500 INR"
}

test "a separator in front of a number isn't passed off as the end of a symbol" {
  expect verdict(german(), "€ .500") == "€ [.]"
  expect verdict(german(), "Fr .500") == "Fr .[5]"
  expect verdict(german(), "Fr .1.500") == "Fr .[1]"
  expect verdict(german(), "Fr .1 500") == "Fr .[1]"
  expect verdict(german(), "Fr .\u{200e}500") == "Fr .\u{200e}[5]"
  expect verdict(german(), each("Fr.500", "Fr. 500", "Fr . 500", "Fr.  500")) == "500 CHF"
}

test "the point of an abbreviation is never read as a decimal mark" {
  parser = Parser(Conventions {
    decimal_mark: '.',
    currencies: [Currency { symbol: "Rs", code: "INR" }, Currency { symbol: "S/", code: "PEN" }],
  })

  expect verdict(parser, "Rs.500") == "Rs[.]"
  expect verdict(parser, "S/ .500") == "S/ [.]"
  expect verdict(parser, "Rs0.500") == "0.500 INR"
  expect verdict(parser, ".500 Rs") == "0.500 INR"
  expect verdict(american(), each("-$.50", "$-.50", "$(.50)")) == "-0.50 USD"
}

test "a symbol never scales the number, even if it looks like a multiplier" {
  parser = Parser(Conventions {
    decimal_mark: '.',
    currencies: [
      Currency { symbol: "$", code: "USD" },
      Currency { symbol: "¢", code: "USD" },
      Currency { symbol: "M$", code: "MYR" },
    ],
    percent_signs: [PercentSign { symbol: "‰" }],
  })

  expect verdict(parser, "50¢") == "50 USD"
  expect verdict(parser, "5‰") == "5%"
  expect verdict(parser, "5 M $") == "5 MYR"
}
