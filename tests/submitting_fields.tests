import amounts { Mistake, Number }
import ./regions { american, payment }

fn complaint(text: Str) -> Text {
  _ = payment().parse(text) catch e { return "{e}" }
  "accepted"
}

test "a complete text gives the amount that the conventions read" {
  text = each("$12.50", "10", "0010", "$5,000.00\r\n")
  expect payment().parse(text) == american().parse(text)
}

test "an amount outside the limits fails with the first one that it breaks" {
  expect payment().parse(each("12%", "1.234%")) fails :outside(:unit_not_taken(:percent))
  expect payment().parse(each("$12.500", "$1.234")) fails :outside(:too_many_places(2))
  expect payment().parse(each("5", "-20", "5\t")) fails :outside(:below_least(least))
    and least == Number("10")
  expect payment().parse("5001") fails :outside(:above_greatest(greatest))
    and greatest == Number("5000")
}

test "any other text fails as its verdict in the field says" {
  expect payment().parse(each("", "1,2")) fails :incomplete
  expect payment().parse(each("6,0x", "6,0")) fails :wrong(Mistake {
    character: ',',
    index: 1,
    offset: 1,
  })
}

test "each failure has words to show" {
  expect complaint("5") == "the amount has to be at least 10"
  expect complaint("1,2") == "the amount is incomplete"
  expect complaint("6,0x") == "character 2 can't be there in an amount"
}
