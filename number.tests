import decimal
import ./tests/helpers { Digit, number_of }

type Cents = Decimal(2)

fn positive(whole: Digits, fraction: Digits) -> Number {
  Number { is_negative: false, whole, fraction }
}

fn negative(whole: Digits, fraction: Digits) -> Number {
  Number { is_negative: true, whole, fraction }
}

test "a number prints with all of its digits" {
  expect "{negative("1234", "50")}" == "-1234.50"
  expect "{positive("007", "")}" == "007"
  expect "{positive("", "500")}" == "0.500"
  expect "{negative("0", "00")}" == "-0.00"
}

test "a number is made from a decimal as programs write it" {
  expect Number("-1234.50") == negative("1234", "50")
  expect Number(each("007", "+007")) == positive("007", "")
  expect Number(".5") == positive("", "5")
}

test "nothing else makes a number" {
  written = each("", "-", ".", "5.", "1,000", "1.2.3", "-+5", "--5", " 5", "1e3", "٥")
  expect Number(written) fails NotADecimal { .. }
  expect "{NotADecimal { written: "1,5" }}" == `"1,5" isn't a decimal such as -1234.50`
}

test "a conversion is exact" {
  expect negative("1234", "5").to<Cents>() == Cents.units(-123_450)
  expect positive("007", "5000").to<Cents>() == Cents.units(750)
  expect positive("", "5").to_units(3) == 500
  expect negative("0", "00").to_units(0) == 0
  expect positive("0".repeat(100) + "1", "0".repeat(100)).to_units(2) == 100
}

test "a conversion never rounds" {
  expect positive("1", "234").to<Cents>() is none
  expect positive("1", "0".repeat(100) + "1").to_units(2) is none
}

test "a conversion never overflows" {
  expect positive("92233720368547758", "07").to_units(2) == Int.max_value()
  expect positive("92233720368547758", "08").to_units(2) is none
  expect negative("92233720368547758", "08").to_units(2) == Int.min_value()
  expect negative("92233720368547758", "09").to<Cents>() is none
  expect positive("1", "").to_units(1000) is none
}

type Sample { is_negative: Bool, whole: List<Digit>, fraction: List<Digit> }

fn Sample.number(self) -> Number { number_of(@is_negative, @whole, @fraction) }

test "another program reads the same sign and digits from the print" (sample: Sample) {
  number = sample.number()
  printed = "{number}"
  written = decimal.split(printed) else panic("{printed} isn't a decimal")
  expect written.is_negative == number.is_negative and written.exponent == 0
  expect written.whole == if number.whole == "" { "0" } else { number.whole[..] }
  expect written.fraction == number.fraction
}

test "a number is made again from its print" (sample: Sample) {
  number = sample.number()
  expect Number("{number}")
    == if number.whole == "" { Number { ..number, whole: "0" } } else { number }
}

type Places = Int where 0 <= it <= 25

test "a conversion agrees with the decimal library" (sample: Sample, places: Places) {
  number = sample.number()
  expect number.to_units(places) == decimal.read("{number}", places)
  expect number.to<Cents>() == Cents.read("{number}")
}

test "a conversion agrees with the decimal library at the ends of an Int" {
  digits = each("9223372036854775807", "9223372036854775808", "9223372036854775809", "1", "9", "10")
  for point in 0..=digits.size {
    for is_negative in [false, true] {
      number = Number { is_negative, whole: digits[..point], fraction: digits[point..] }
      for places in 0..=22 {
        expect number.to_units(places) == decimal.read("{number}", places)
      }
    }
  }
}

test "only zero can be counted in units that are too small for an Int" {
  expect negative("0", "0").to_units(Size.max_items()) == 0
  expect positive("", "1").to_units(Size.max_items()) is none
}
