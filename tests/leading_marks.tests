// A point in front of the digits could start the number, or could end a symbol.

import amounts { Conventions, Currency, Grouping, Parser }
import ./helpers { verdict, with_symbol }
import ./regions { american }

test "a number can start with its mark after a sign, a parenthesis, $, £ or €" {
  parser = Parser(Conventions { decimal_mark: '.' })
  expect verdict(parser, "+.50") == "0.50"
  expect verdict(parser, each("-.50", "−.50")) == "-0.50"
  expect verdict(american(), "(.50)") == "-0.50"

  symbol = each("$", "£", "€", "US$", "E£")
  expect verdict(with_symbol(symbol), "{symbol}{each("", " ")}.50") == "0.50 XXX"
}

test "a symbol that starts with the mark rules out .5, unless it only goes after the number" {
  expect verdict(with_symbol(".د.ب"), ".5") == ".[5]"

  currencies = [Currency { symbol: ".د.ب", code: "BHD", side: :after }]
  parser = Parser(Conventions { decimal_mark: '.', currencies })
  expect verdict(parser, ".5") == "0.5"
  expect verdict(parser, ".5 .د.ب") == "0.5 BHD"
}

test "after any other symbol, a point may be an abbreviation's" {
  symbol = each("R", "kr", "S/", "Bs", "zł", "руб", "₹", "₨", "¥", "$U")
  expect verdict(with_symbol(symbol), "{symbol}.500") == "{symbol}[.]"
}

test "a point that could either end a symbol or start the number isn't guessed at" {
  symbol = each("$", "US$", "£", "€")
  currencies = ["{symbol}", "{symbol}."].map(listed => Currency { symbol: listed, code: "XXX" })
  grouping = Grouping { separators: [','] }
  parser = Parser(Conventions { decimal_mark: '.', grouping, currencies })
  expect verdict(parser, "{symbol}.500") == "possible"
  expect verdict(parser, "-{symbol}.500") == "possible"
  expect verdict(parser, "{symbol}.") == "possible"
  expect verdict(parser, "{symbol}.500 ") == "{symbol}.500[ ]"
  expect verdict(parser, "{symbol}.500.00") == "500.00 XXX"
  expect verdict(parser, "{symbol}.1,500") == "1500 XXX"
  expect verdict(parser, "{symbol}. 500") == "500 XXX"
  expect verdict(parser, "{symbol}0.500") == "0.500 XXX"
  expect verdict(parser, "{symbol}-.500") == "-0.500 XXX"
}

test "nor is a point that could end a sign" {
  parser = Parser(Conventions { decimal_mark: '.', plus_signs: ["-."] })
  expect verdict(parser, "-.500") == "possible"

  bracketed = Parser(Conventions { decimal_mark: '.', negatives: [:before("(."), :parentheses] })
  expect verdict(bracketed, "(.12.0") == "-12.0"
}

test "a point ends the symbol if the symbol isn't listed without it" {
  expect verdict(with_symbol("$."), "$.500") == "500 XXX"
}

fn in_rupees(symbols: [Str]) -> List<Currency> {
  symbols.map(symbol => Currency { symbol, code: "INR", side: :before })
}

test "a point that's neither the mark nor a separator can only be the symbol's" {
  grouping = Grouping { separators: [' '] }
  parser = Parser(Conventions { decimal_mark: ',', grouping, currencies: in_rupees(["Rs."]) })
  expect verdict(parser, "Rs .500") == "500 INR"
  expect verdict(parser, "Rs. 0,5") == "0.5 INR"
  expect verdict(parser, "Rs.,5") == "Rs.[,]"
}

test "a point ends the symbol if no number could start with one there" {
  parser = Parser(Conventions { decimal_mark: '.', currencies: in_rupees(["₹", "₹."]) })
  expect verdict(parser, "₹.50") == "50 INR"
  expect verdict(parser, "₹0.50") == "0.50 INR"
  expect verdict(parser, "₹ .50") == "₹ .[5]"
}
