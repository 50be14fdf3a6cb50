import amounts { Conventions, Field, Limits, Number, Parser }
import ./helpers { between }
import ./regions { american, american_conventions }

fn field_refusal(units: [Limits], parser: Parser) -> Text {
  _ = Field(parser, units) catch e { return "{e}" }
  "accepted"
}

test "each unit is listed once, and there has to be one" {
  expect field_refusal([], american()) == "the limits list no unit"
  expect field_refusal(
    [Limits { unit: :plain }, Limits { unit: :percent }, Limits { unit: :plain, most_places: 2 }],
    american(),
  ) == "the limits list plain numbers twice"
  expect field_refusal(
    [Limits { unit: :currency("USD") }, Limits { unit: :currency("JPY") }],
    american(),
  ) == "accepted"
}

test "a unit needs a symbol in the conventions" {
  expect field_refusal([Limits { unit: :plain }, Limits { unit: :currency("EUR") }], american())
    == "the conventions have no symbol for EUR"
  expect field_refusal([Limits { unit: :percent }], Parser(Conventions { decimal_mark: '.' }))
    == "the conventions have no symbol for percentages"
}

test "a unit needs an amount that can be typed" {
  limits = each(
    between(:plain, none, "10", "5"),
    between(:plain, none, "-5", "-10"),
    between(:plain, none, "0", "-0.1"),
    between(:plain, 2, "0.001", "0.009"),
    between(:plain, 0, "-9.9", "-9.1"),
    Limits { unit: :plain, most_places: -1 },
  )

  expect field_refusal([Limits { unit: :percent }, limits], american())
    == "no amount can be typed within the limits for plain numbers"
}

test "one amount is enough" {
  limits = each(
    between(:plain, 2, "0.001", "0.01"),
    between(:plain, 0, "9.1", "10"),
    between(:plain, 0, "-0.5", "0.5"),
    between(:plain, 0, "5.00", "5"),
    between(:plain, none, "0", "-0"),
  )

  expect field_refusal([limits], american()) == "accepted"
}

test "a greatest below zero needs a way to write a negative" {
  units = [Limits { unit: :plain, greatest: Number("-1") }]
  expect field_refusal(units, american()) == "accepted"
  expect Field(
    Parser(Conventions { ..american_conventions(), negatives: [] }),
    units,
  ) fails :no_amount(:plain)
}
