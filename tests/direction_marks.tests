// Programs wrap an amount in characters that set its direction, and those can't be seen.

import amounts { Conventions, Currency, Grouping, Parser }
import unicode
import ./helpers { verdict }
import ./regions { american }

test "a pasted amount is read through the marks around it" {
  expect verdict(american(), "\u{202d}$1,234.00\u{202c}") == "1234.00 USD"
  expect verdict(american(), "\u{2068}-$5\u{2069}") == "-5 USD"
}

test "the marks needn't come in pairs" {
  expect verdict(american(), "\u{202a}5") == "5"
  expect verdict(american(), "\u{2066}") == "possible"
}

test "a mark joins neither digits nor cells" {
  expect verdict(american(), "1\u{202c}234") == "1\u{202c}[2]"
  expect verdict(american(), "\u{2066}5\u{2069}\t6") == "\u{2066}5\u{2069}\t[6]"
}

test "the override that shows digits backwards is wrong, and so is a byte-order mark" {
  expect verdict(american(), "\u{202e}12\u{202c}") == "[\u{202e}]"
  expect verdict(american(), "\u{feff}5") == "[\u{feff}]"
}

// Asks the standard library for the characters that set the direction of text, so that none is
// missed by copying the package's own list. They're the format characters that it won't print.
fn direction_marks() -> List<Char> {
  var marks = List<Char>()
  for code in 0..=0x10ffff {
    c = Char.of(u32(code)) else continue
    if c.is_unsafe_to_print() and unicode.category(c) is :format { marks.push(c) }
  }

  marks.filter(c => c != '\u{202e}')
}

test "wherever it's typed, each mark does just what a left-to-right mark does" {
  parser = Parser(Conventions {
    decimal_mark: '.',
    grouping: Grouping { separators: [',', ' '] },
    currencies: ["$", "$.", "Rs."].map(symbol => Currency { symbol, code: "XXX" }),
    dashes: ["--"],
  })

  for mark in direction_marks() {
    expect verdict(parser, "{mark}-{mark}${mark}5{mark}") == "-5 XXX"
    for text in ["\t-$1,234.50\n", "1 234.-- Rs.", "$.500", "Rs .500", "-.50", "5\t6"] {
      for at in 0..=text.size {
        usual = verdict(parser, "{text[..at]}\u{200e}{text[at..]}")
        expect verdict(parser, "{text[..at]}{mark}{text[at..]}")
          == usual.replace("\u{200e}", "{mark}")
      }
    }
  }
}

test "each mark is left out of a listed sign or symbol, and can't be listed as anything else" {
  plain = Conventions { decimal_mark: '.' }
  for mark in direction_marks() {
    currencies = [Currency { symbol: "{mark}k{mark}r", code: "NOK" }]
    parser = Parser(Conventions { ..plain, negatives: [:before("{mark}-")], currencies })
    expect verdict(parser, "-5 kr") == "-5 NOK"
    expect Parser(Conventions { ..plain, plus_signs: ["{mark}"] }) fails :bad_symbol(_)
    for conventions in [
      Conventions { decimal_mark: mark },
      Conventions { ..plain, grouping: Grouping { separators: [mark] } },
      Conventions { ..plain, digits: ["{mark}123456789"] },
      Conventions { ..plain, dashes: ["-{mark}"] },
    ] {
      expect Parser(conventions) fails :blank(blank) and blank == mark
    }
  }
}
