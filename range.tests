import ./number { Number }

fn with_groups(group_size: notation.GroupSize, last_group_size: notation.GroupSize) -> Notation {
  Notation {
    digits: ['0', '1', '2', '3', '4', '5', '6', '7', '8', '9'],
    mark: '.',
    separators: [','],
    group_size,
    last_group_size,
  }
}

fn between(least: Str, greatest: Str, most_places: Int?) -> Range {
  Range.between(
    Magnitude.of_number(Number(least)),
    Magnitude.of_number(Number(greatest)),
    most_places,
  ) else panic("the range is empty")
}

// Returns as much of the text as can be finished within the range.
fn reached(
  range: Range,
  text: Str,
  notation: Notation = with_groups(3, 3),
  needs_punctuation: Bool = false,
) -> Str {
  text[..number_reach([Goal { range, needs_punctuation }], notation, text.char_list())]
}

test "a small number can still grow into the range" {
  text = each("0", "000", "5", "5,00", "49.9", "5000.00")
  expect reached(between("10", "5000", 2), text) == text
}

test "a number stops where it can only end up outside the range" {
  range = between("10", "5000", 2)
  expect reached(range, each("5.", "5x")) == "5"
  expect reached(range, "5,1") == "5,"
  expect reached(range, "5001") == "500"
  expect reached(range, "12.500") == "12.50"
  expect reached(between("200", "300", 0), "4") == ""
  expect reached(between("200", "300", 0), "30.") == "30"
}

test "only the places that can be typed count toward the least" {
  expect reached(between("9.995", "20", 3), "9.99") == "9.99"
  expect reached(between("9.995", "20", 2), "9.99") == ""
}

test "a separator commits the number to whole groups" {
  millions = between("1000000", "9999999", 0)
  expect reached(millions, "5,000,000") == "5,000,000"
  expect reached(millions, "50,") == "50"
  expect reached(millions, "50,00,000", with_groups(2, 3)) == "50,00,000"
  expect reached(millions, "5,", with_groups(2, 3)) == "5"
  expect reached(between("1000000", "999999999", 0), "5,000", with_groups(2, 3)) == "5,00"
}

test "a number that needs punctuation, and can't have a mark, has to have groups" {
  expect reached(between("0", "999", 0), "500", needs_punctuation: true) == ""
  expect reached(between("0", "999", 1), "500", needs_punctuation: true) == "500"
  expect reached(between("1000000", "9999999", 0), "50", needs_punctuation: true) == "5"
  expect reached(between("0", "9999999", 0), "05", needs_punctuation: true) == ""
}

test "groups can be as large as an Int" {
  huge = with_groups(Int.max_value(), each(1, Int.max_value()))
  expect reached(between("100", "5000", 0), "5,0", huge) == "5"
  expect reached(Range { ..between("100", "5000", 0), top: none }, "5,0", huge) == "5,0"
}
