// Pins down which characters have a role that no conventions give them.

import amounts { Conventions, Currency, Grouping, Parser }
import ./helpers { verdict }
import ./regions { american, german }

const spaces = " \u{a0}\u{2007}\u{2009}\u{202f}\u{3000}"

const direction_marks =
  "\u{61c}\u{200e}\u{200f}\u{202a}\u{202b}\u{202c}\u{202d}\u{2066}\u{2067}\u{2068}\u{2069}"

const other_blanks = "\t\n\r{direction_marks}"

test "each blank is skipped around an amount" {
  c = each("{spaces}{other_blanks}".char_list())
  expect verdict(american(), "{c}($5){c}") == "-5 USD"
  expect verdict(american(), "1{c}234") == "1{c}[2]"
}

test "spaces and direction marks are skipped next to a sign or a symbol too" {
  c = each("{spaces}{direction_marks}".char_list())
  expect verdict(american(), "{c}({c}${c}5{c}){c}") == "-5 USD"
}

test "any kind of space separates groups, whichever kind was listed" {
  grouping = Grouping { separators: [each(spaces.char_list())] }
  parser = Parser(Conventions { decimal_mark: ',', grouping })
  expect verdict(parser, "1{each(spaces.char_list())}234") == "1234"
}

test "no other blank separates groups" {
  c = each(other_blanks.char_list())
  expect verdict(german(), "1{c}234") == "1{c}[2]"
  grouping = Grouping { separators: [c] }
  expect Parser(Conventions { decimal_mark: ',', grouping }) fails :blank(_)
}

test "a dash that isn't a listed sign is wrong, and is never skipped" {
  dash = each("\u{ad}\u{2010}\u{2011}\u{2012}\u{2013}\u{2014}\u{2212}\u{fe63}\u{ff0d}".char_list())
  expect verdict(american(), "{dash}5") == "[{dash}]"
  expect verdict(american(), "5{dash}") == "5[{dash}]"
}

test "of all the characters there are, only the blanks are skipped" {
  parser = Parser(Conventions { decimal_mark: '.', negatives: [], plus_signs: [] })
  var skipped = List<Char>()
  for code in 0..=0x10ffff {
    c = Char.of(u32(code)) else continue
    if parser.classify("{c}5") is :complete(amount) and amount.number.whole == "5" {
      skipped.push(c)
    }
  }

  expect skipped == "{spaces}{other_blanks}".char_list().sorted()
}

fn with_symbol(symbol: Str) -> Parser {
  currencies = [Currency { symbol, code: "XXX", side: :before }]
  Parser(Conventions { decimal_mark: '.', negatives: [:parentheses], plus_signs: [], currencies })
}

test "a number can start with its mark after a sign, a parenthesis, $, £ or €" {
  parser = Parser(Conventions { decimal_mark: '.' })
  expect verdict(parser, "+.50") == "0.50"
  expect verdict(parser, each("-.50", "−.50")) == "-0.50"
  expect verdict(american(), "(.50)") == "-0.50"

  symbol = each("$", "£", "€", "US$", "E£")
  expect verdict(with_symbol(symbol), "{symbol}{each("", " ")}.50") == "0.50 XXX"
}

test "a symbol that starts with the mark rules out .5, unless it only goes after the number" {
  expect verdict(with_symbol(".د.ب"), ".5") == ".[5]"

  currencies = [Currency { symbol: ".د.ب", code: "BHD", side: :after }]
  parser = Parser(Conventions { decimal_mark: '.', currencies })
  expect verdict(parser, ".5") == "0.5"
  expect verdict(parser, ".5 .د.ب") == "0.5 BHD"
}

test "after any other symbol, a point may be an abbreviation's" {
  symbol = each("R", "kr", "S/", "Bs", "zł", "руб", "₹", "₨", "¥", "$U")
  expect verdict(with_symbol(symbol), "{symbol}.500") == "{symbol}[.]"
}

test "a point that could either end a symbol or start the number isn't guessed at" {
  symbol = each("$", "US$", "£", "€")
  currencies = ["{symbol}", "{symbol}."].map(listed => Currency { symbol: listed, code: "XXX" })
  grouping = Grouping { separators: [','] }
  parser = Parser(Conventions { decimal_mark: '.', grouping, currencies })
  expect verdict(parser, "{symbol}.500") == "possible"
  expect verdict(parser, "-{symbol}.500") == "possible"
  expect verdict(parser, "{symbol}.") == "possible"
  expect verdict(parser, "{symbol}.500 ") == "{symbol}.500[ ]"
  expect verdict(parser, "{symbol}.500.00") == "500.00 XXX"
  expect verdict(parser, "{symbol}.1,500") == "1500 XXX"
  expect verdict(parser, "{symbol}. 500") == "500 XXX"
  expect verdict(parser, "{symbol}0.500") == "0.500 XXX"
  expect verdict(parser, "{symbol}-.500") == "-0.500 XXX"
}

test "nor is a point that could end a sign" {
  parser = Parser(Conventions { decimal_mark: '.', plus_signs: ["-."] })
  expect verdict(parser, "-.500") == "possible"

  bracketed = Parser(Conventions { decimal_mark: '.', negatives: [:before("(."), :parentheses] })
  expect verdict(bracketed, "(.12.0") == "-12.0"
}

test "a point ends the symbol if the symbol isn't listed without it" {
  expect verdict(with_symbol("$."), "$.500") == "500 XXX"
}

test "a direction mark after a point doesn't settle what the point means" {
  unseen = each("\u{61c}", "\u{200e}", "\u{200f}", "\u{200f}\u{200e}")
  expect verdict(with_symbol("Rs."), "Rs .{unseen}500") == "Rs .{unseen}[5]"
  expect verdict(with_symbol("Rs."), "Rs.{unseen}500") == "500 XXX"
  expect verdict(with_symbol("Rs."), "Rs . {unseen}500") == "500 XXX"

  currencies = ["$", "$."].map(symbol => Currency { symbol, code: "USD" })
  parser = Parser(Conventions { decimal_mark: '.', currencies })
  expect verdict(parser, "$.{unseen}500") == "possible"
}
