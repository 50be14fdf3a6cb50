fn with_groups(group_size: GroupSize, last_group_size: GroupSize) -> Notation {
  Notation {
    digits: ['0', '1', '2', '3', '4', '5', '6', '7', '8', '9'],
    mark: '.',
    separators: [','],
    group_size,
    last_group_size,
  }
}

// Returns the longest complete number that the text begins with, and how far it could be a number.
fn scanned(notation: Notation, text: Str) -> (Str, Str) {
  scan = notation.scan(text.char_list())
  (text.first_chars(scan.end else 0), text.first_chars(scan.reach))
}

test "a complete number is read to its end" {
  text = each("0", "007", "1234567", "1,234", "123,456,789.000", "0.5", ".5", "1.23456")
  expect scanned(with_groups(3, 3), text) == (text, text)
}

test "an unfinished number is reached, but ends where it was last complete" {
  thousands = with_groups(3, 3)
  expect scanned(thousands, "") == ("", "")
  expect scanned(thousands, ".") == ("", ".")
  expect scanned(thousands, "12.") == ("12", "12.")
  expect scanned(thousands, "1,234,56") == ("1,234", "1,234,56")
}

test "reading stops at the first character that no number could have" {
  thousands = with_groups(3, 3)
  expect scanned(thousands, ",123") == ("", "")
  expect scanned(thousands, "1,,234") == ("1", "1,")
  expect scanned(thousands, "1234,567") == ("1234", "1234")
  expect scanned(thousands, "1,23.4") == ("1", "1,23")
  expect scanned(thousands, "1,2345") == ("1,234", "1,234")
  expect scanned(thousands, "1.234,5") == ("1.234", "1.234")
  expect scanned(thousands, "1.2.3") == ("1.2", "1.2")
  expect scanned(thousands, "0,123") == ("0", "0")
}

test "the last group can be longer or shorter than the others" {
  lakhs = with_groups(2, 3)
  expect scanned(lakhs, "1,23,45,678.9") == ("1,23,45,678.9", "1,23,45,678.9")
  expect scanned(lakhs, "123,456") == ("123", "123")
  expect scanned(lakhs, "1,234,567") == ("1,234", "1,234")
  expect scanned(lakhs, "1,23.4") == ("1", "1,23")

  expect scanned(with_groups(3, 2), "1,234,56") == ("1,234,56", "1,234,56")
  expect scanned(with_groups(3, 2), "1,234.5") == ("1,23", "1,234")
}

test "a number's value has every digit, on its own side of the mark" {
  expect with_groups(3, 3).value("1,234.500".char_list(), true).text() == "-1234.500"
  expect with_groups(3, 3).value("1,234".char_list(), false).text() == "1234"
}
