// Pins down which characters are skipped: spaces, tabs, line breaks and direction marks.

import amounts { Conventions, Currency, Grouping, Parser }
import unicode
import ./helpers { verdict, with_symbol }
import ./regions { american, german }

const spaces = " \u{a0}\u{2007}\u{2009}\u{202f}\u{3000}"

const direction_marks =
  "\u{61c}\u{200e}\u{200f}\u{202a}\u{202b}\u{202c}\u{202d}\u{2066}\u{2067}\u{2068}\u{2069}"

const other_blanks = "\t\n\r{direction_marks}"

test "each blank is skipped around an amount" {
  c = each("{spaces}{other_blanks}".char_list())
  expect verdict(american(), "{c}($5){c}") == "-5 USD"
  expect verdict(american(), "1{c}234") == "1{c}[2]"
}

test "spaces and direction marks are skipped next to a sign or a symbol too" {
  c = each("{spaces}{direction_marks}".char_list())
  expect verdict(american(), "{c}({c}${c}5{c}){c}") == "-5 USD"
}

test "any kind of space separates groups, whichever kind was listed" {
  grouping = Grouping { separators: [each(spaces.char_list())] }
  parser = Parser(Conventions { decimal_mark: ',', grouping })
  expect verdict(parser, "1{each(spaces.char_list())}234") == "1234"
}

test "no other blank separates groups" {
  c = each(other_blanks.char_list())
  expect verdict(german(), "1{c}234") == "1{c}[2]"
  grouping = Grouping { separators: [c] }
  expect Parser(Conventions { decimal_mark: ',', grouping }) fails :blank(_)
}

test "a dash that isn't a listed sign is wrong, and is never skipped" {
  dash = each("\u{ad}\u{2010}\u{2011}\u{2012}\u{2013}\u{2014}\u{2212}\u{fe63}\u{ff0d}".char_list())
  expect verdict(american(), "{dash}5") == "[{dash}]"
  expect verdict(american(), "5{dash}") == "5[{dash}]"
}

test "of all the characters there are, only the blanks are skipped" {
  parser = Parser(Conventions { decimal_mark: '.', negatives: [], plus_signs: [] })
  var skipped = List<Char>()
  for code in 0..=0x10ffff {
    c = Char.of(u32(code)) else continue
    if parser.classify("{c}5") is :complete(amount) and amount.number.whole == "5" {
      skipped.push(c)
    }
  }

  expect skipped == "{spaces}{other_blanks}".char_list().sorted()
}

// Programs wrap an amount in marks that set its direction, and those can't be seen.

test "a pasted amount is read through the marks around it" {
  expect verdict(american(), "\u{202d}$1,234.00\u{202c}") == "1234.00 USD"
  expect verdict(american(), "\u{2068}-$5\u{2069}") == "-5 USD"
}

test "the marks needn't come in pairs" {
  expect verdict(american(), "\u{202a}5") == "5"
  expect verdict(american(), "\u{2066}") == "possible"
}

test "a mark joins neither digits nor cells" {
  expect verdict(american(), "1\u{202c}234") == "1\u{202c}[2]"
  expect verdict(american(), "\u{2066}5\u{2069}\t6") == "\u{2066}5\u{2069}\t[6]"
}

test "the override that shows digits backwards is wrong, and so is a byte-order mark" {
  expect verdict(american(), "\u{202e}12\u{202c}") == "[\u{202e}]"
  expect verdict(american(), "\u{feff}5") == "[\u{feff}]"
}

test "a direction mark after a point doesn't settle what the point means" {
  unseen = each("\u{61c}", "\u{200e}", "\u{200f}", "\u{200f}\u{200e}")
  expect verdict(with_symbol("Rs."), "Rs .{unseen}500") == "Rs .{unseen}[5]"
  expect verdict(with_symbol("Rs."), "Rs.{unseen}500") == "500 XXX"
  expect verdict(with_symbol("Rs."), "Rs . {unseen}500") == "500 XXX"

  currencies = ["$", "$."].map(symbol => Currency { symbol, code: "USD" })
  parser = Parser(Conventions { decimal_mark: '.', currencies })
  expect verdict(parser, "$.{unseen}500") == "possible"
}

// Asks the standard library for the characters that set the direction of text, so that none is
// missed by copying the package's own list. They're the format characters that it won't print.
fn marks_known_to_std() -> List<Char> {
  var marks = List<Char>()
  for code in 0..=0x10ffff {
    c = Char.of(u32(code)) else continue
    if c.is_unsafe_to_print() and unicode.category(c) is :format { marks.push(c) }
  }

  marks.filter(c => c != '\u{202e}')
}

test "wherever it's typed, each mark does just what a left-to-right mark does" {
  parser = Parser(Conventions {
    decimal_mark: '.',
    grouping: Grouping { separators: [',', ' '] },
    currencies: ["$", "$.", "Rs."].map(symbol => Currency { symbol, code: "XXX" }),
    dashes: ["--"],
  })

  for mark in marks_known_to_std() {
    expect verdict(parser, "{mark}-{mark}${mark}5{mark}") == "-5 XXX"
    for text in ["\t-$1,234.50\n", "1 234.-- Rs.", "$.500", "Rs .500", "-.50", "5\t6"] {
      for at in 0..=text.size {
        usual = verdict(parser, "{text[..at]}\u{200e}{text[at..]}")
        expect verdict(parser, "{text[..at]}{mark}{text[at..]}")
          == usual.replace("\u{200e}", "{mark}")
      }
    }
  }
}

test "each mark is left out of a listed sign or symbol, and can't be listed as anything else" {
  plain = Conventions { decimal_mark: '.' }
  for mark in marks_known_to_std() {
    currencies = [Currency { symbol: "{mark}k{mark}r", code: "NOK" }]
    parser = Parser(Conventions { ..plain, negatives: [:before("{mark}-")], currencies })
    expect verdict(parser, "-5 kr") == "-5 NOK"
    expect Parser(Conventions { ..plain, plus_signs: ["{mark}"] }) fails :bad_symbol(_)
    for conventions in [
      Conventions { decimal_mark: mark },
      Conventions { ..plain, grouping: Grouping { separators: [mark] } },
      Conventions { ..plain, digits: ["{mark}123456789"] },
      Conventions { ..plain, dashes: ["-{mark}"] },
    ] {
      expect Parser(conventions) fails :blank(blank) and blank == mark
    }
  }
}
