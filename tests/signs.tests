import amounts { Conventions, Parser }
import ./helpers { verdict }
import ./regions { american, egyptian, german, indian }

test "a negative is written in any of the region's ways" {
  expect verdict(american(), each("-1,234.50", "(1,234.50)")) == "-1234.50"
  expect verdict(german(), each("-1.234,50", "1.234,50-")) == "-1234.50"
  expect verdict(indian(), each("-1,234.50", "−1,234.50")) == "-1234.50"
  expect verdict(american(), "+1,234.50") == "1234.50"
  expect verdict(american(), "-0.0") == "-0.0"
}

test "a way that the region doesn't have is wrong" {
  expect verdict(american(), "5-") == "5[-]"
  expect verdict(german(), "(5)") == "[(]"
  unsigned = Parser(Conventions { decimal_mark: '.', negatives: [], plus_signs: [] })
  expect verdict(unsigned, "-5") == "[-]"
  expect verdict(unsigned, "+5") == "[+]"
}

test "an amount has one sign at most" {
  expect verdict(american(), "--5") == "-[-]"
  expect verdict(american(), "+-5") == "+[-]"
  expect verdict(american(), "(-5)") == "([-]"
  expect verdict(german(), "-5-") == "-5[-]"
}

test "parentheses come in a pair, around a complete number" {
  expect verdict(american(), each("(", "(5", "(5.", "(1,23")) == "possible"
  expect verdict(american(), "5)") == "5[)]"
  expect verdict(american(), "()") == "([)]"
  expect verdict(american(), "(1,23)") == "(1,23[)]"
  expect verdict(american(), "(5))") == "(5)[)]"
}

test "a sign can be a word" {
  ledger = Parser(Conventions { decimal_mark: '.', negatives: [:after("CR")] })
  expect verdict(ledger, "12.50 CR") == "-12.50"
  expect verdict(ledger, "12.50 C") == "possible"
  expect verdict(ledger, "12.50 CX") == "12.50 C[X]"
}

test "the dash in the German price 5,- isn't a minus" { expect verdict(german(), "5,-") == "5,[-]" }

test "blanks are skipped around a number, and never inside it" {
  expect verdict(american(), " ( 1,234 )\r\n") == "-1234"
  expect verdict(egyptian(), "\u{61c}-١٢\u{200f}") == "-12"
  expect verdict(american(), "  ") == "possible"
  expect verdict(american(), "1 234") == "1 [2]"
  expect verdict(american(), "1, 234") == "1,[ ]"
  expect verdict(german(), "1\t234") == "1\t[2]"
}

test "a space after a digit may start a group or end the number" {
  expect verdict(german(), "1 ") == "1"
  expect verdict(german(), "1 2") == "possible"
  expect verdict(german(), "1 234 -") == "-1234"
  expect verdict(german(), "1 23 -") == "1 23[ ]"
  expect verdict(german(), "1  234") == "1  [2]"
  expect verdict(german(), "1234 567") == "1234 [5]"
}
