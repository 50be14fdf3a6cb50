test "the two forms disagree as 1.234,5 is typed" {
  expect keystroke_table("1.234,5", [american(), german()]).lines() == [
    "Typed    American              German",
    "1        1                     1",
    "1.       keep typing           keep typing",
    "1.2      1.2                   keep typing",
    "1.23     1.23                  keep typing",
    "1.234    1.234                 1234",
    "1.234,   wrong at character 6  keep typing",
    "1.234,5  wrong at character 6  1234.5",
  ]
}
