test "the forms disagree as 1.234,5 is typed" {
  expect keystroke_table("1.234,5", [american(), german()], payment()).lines() == [
    "Typed    American              German       $10 to $5,000",
    "1        1                     1            keep typing",
    "1.       keep typing           keep typing  wrong at character 2",
    "1.2      1.2                   keep typing  wrong at character 2",
    "1.23     1.23                  keep typing  wrong at character 2",
    "1.234    1.234                 1234         wrong at character 2",
    "1.234,   wrong at character 6  keep typing  wrong at character 2",
    "1.234,5  wrong at character 6  1234.5       wrong at character 2",
  ]
}

test "the German form takes a dash for no cents" {
  expect describe(german().classify(each("5,- €", "5,– €"))) == "5 EUR"
}

test "a payment is taken, or refused with a reason" {
  expect submit("$12.50", payment()) == "The payment is for 12.50 dollars."
  expect submit("5", payment()) == "The payment is refused: the amount has to be at least 10."
}
