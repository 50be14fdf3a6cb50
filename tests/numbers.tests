import amounts { Conventions, Grouping, Mistake, Parser }
import ./helpers { verdict }
import ./regions { american, egyptian, german, indian }

test "1.234 means what the region says" {
  expect verdict(american(), "1.234") == "1.234"
  expect verdict(german(), "1.234") == "1234"
  expect verdict(american(), "1,234") == "1234"
  expect verdict(german(), "1,234") == "1.234"
}

test "another region's number is refused" {
  expect verdict(american(), "1.234,56") == "1.234[,]"
  expect verdict(german(), "1,234.56") == "1,234[.]"
  expect verdict(american(), "12,34,567") == "12,34[,]"
  expect verdict(indian(), "1,234,567") == "1,234[,]"
  expect verdict(german(), "0.125") == "0[.]"
  expect german().parse("12.50") fails :incomplete
}

test "every digit is kept" {
  expect verdict(american(), "1,000.500") == "1000.500"
  expect verdict(american(), "007.0") == "007.0"
  long = "1234567890".repeat(50)
  expect verdict(american(), "{long}.{long}") == "{long}.{long}"
}

test "groups have the region's sizes" {
  expect verdict(indian(), "12,34,56,789.50") == "123456789.50"
  myriads = Conventions { decimal_mark: '.', grouping: Grouping { separators: [','], size: 4 } }
  expect verdict(Parser(myriads), "1,2345,6789") == "123456789"
  expect verdict(Parser(myriads), "1,234,567") == "1,234[,]"
  expect verdict(Parser(Conventions { decimal_mark: '.' }), "1,234") == "1[,]"
}

test "a number keeps to one separator, though all spaces are alike" {
  expect verdict(german(), "1 234\u{a0}567\u{202f}890") == "1234567890"
  expect verdict(german(), "1.234.567") == "1234567"
  expect verdict(german(), "1 234.567") == "1 234[.]"
}

test "a number keeps to one set of digits, since an Arabic zero looks like a point" {
  expect verdict(egyptian(), "١٬٢٣٤٫٥٠") == "1234.50"
  expect verdict(egyptian(), "1٬234٫50") == "1234.50"
  expect verdict(egyptian(), "1٠234") == "1[٠]"
  expect verdict(american(), "١") == "[١]"
}

test "a half-typed number is possible, but can't be parsed" {
  text = each("", ".", "1.", "1,", "1,2", "1,23", "1,234,")
  expect american().classify(text) == :possible
  expect american().parse(text) fails :incomplete
}

test "a mistake is placed in both characters and bytes" {
  mistake = Mistake { character: 'x', index: 2, offset: 4 }
  expect egyptian().classify("١٢x٣") == :wrong(mistake)
  expect egyptian().parse("١٢x٣") fails :wrong(Mistake { index: 2, .. })
  expect "{amounts.ParseError.wrong(mistake)}" == "character 3 can't be there in an amount"
}

test "an unfinished amount says so" {
  expect "{amounts.ParseError.incomplete}" == "the amount is incomplete"
}
