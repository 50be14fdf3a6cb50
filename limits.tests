fn between(least: Str, greatest: Str) -> Limits {
  Limits { unit: :plain, least: Number(least), greatest: Number(greatest) }
}

fn complaint(limits: Limits, written: Str, unit: Unit = :plain) -> Text {
  breach([limits], Amount { number: Number(written), unit }).map(broken => "{broken}") else "within"
}

test "both bounds are included, and are compared by value" {
  limits = between("10", "5000.0")
  expect complaint(limits, each("10", "0010", "10.00", "5000", "05000.000")) == "within"
  expect complaint(limits, each("9.999", "0", "-20")) == "the amount has to be at least 10"
  expect complaint(limits, each("5000.001", "10000")) == "the amount can be at most 5000.0"
}

test "bounds can be negative" {
  limits = between("-500", "-0.5")
  expect complaint(limits, each("-500", "-.50", "-7")) == "within"
  expect complaint(limits, "-500.01") == "the amount has to be at least -500"
  expect complaint(limits, each("-0.49", "-0", "0", "7")) == "the amount can be at most -0.5"
}

test "negative zero is zero, unless the least is zero or more" {
  expect complaint(between("-1", each("0", "-0")), each("0", "-0.0")) == "within"
  expect complaint(between(each("0", "-0"), "1"), "0") == "within"
  expect complaint(between("0", "1"), "-0") == "the amount has to be at least 0"
  expect complaint(between("-0", "1"), "-0") == "the amount has to be at least -0"
}

test "places are counted as typed, and before the bounds are looked at" {
  limits = between("10", "20")
  expect complaint(Limits { ..limits, most_places: 2 }, each("12", "12.5", "12.50")) == "within"
  expect complaint(Limits { ..limits, most_places: 2 }, each("12.500", "1.234", "21.000"))
    == "the amount can have at most 2 decimal places"
  expect complaint(Limits { ..limits, most_places: 1 }, "12.50")
    == "the amount can have at most 1 decimal place"
  expect complaint(Limits { ..limits, most_places: 0 }, "12.0")
    == "the amount can't have decimal places"
}

test "a unit that isn't listed is the first thing wrong" {
  dollars = Limits { ..between("10", "20"), unit: :currency("USD"), most_places: 0 }
  expect complaint(dollars, "1.5") == "the amount needs a symbol"
  expect complaint(dollars, "1.5", :percent) == "the amount can't be a percentage"
  expect complaint(dollars, "1.5", :currency("CAD")) == "the amount can't be in CAD"
}
