// Programs wrap an amount in characters that set its direction, and those can't be seen.

import ./regions { american, verdict }

test "a pasted amount is read through the marks around it" {
  expect verdict(american(), "\u{202d}$1,234.00\u{202c}") == "1234.00 USD"
  expect verdict(american(), "\u{2068}-$5\u{2069}") == "-5 USD"
}

test "the marks needn't come in pairs" {
  expect verdict(american(), "\u{202a}5") == "5"
  expect verdict(american(), "\u{2066}") == "possible"
}

test "a mark joins neither digits nor cells" {
  expect verdict(american(), "1\u{202c}234") == "1\u{202c}[2]"
  expect verdict(american(), "\u{2066}5\u{2069}\t6") == "\u{2066}5\u{2069}\t[6]"
}

test "the override that shows digits backwards is wrong, and so is a byte-order mark" {
  expect verdict(american(), "\u{202e}12\u{202c}") == "[\u{202e}]"
  expect verdict(american(), "\u{feff}5") == "[\u{feff}]"
}
