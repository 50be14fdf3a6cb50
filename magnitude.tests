fn magnitude(written: Str) -> Magnitude { Magnitude.of_number(Number(written)) }

fn from_thousandths(count: Int) -> Magnitude {
  magnitude("{count / 1000}.{(count % 1000).zero_pad(3)}")
}

test "zeros at either end make no difference" {
  expect magnitude(each("0010", "10", "10.00")) == Magnitude { digits: "1".bytes, point: 2 }
  expect magnitude("-0.050") == Magnitude { digits: "5".bytes, point: -1 }
  expect magnitude(each("0", "-00.00")) == Magnitude.zero()
}

test "a comparison agrees with plain arithmetic" {
  for thousandths in [0, 1, 9, 10, 99, 100, 101, 990, 1000, 1001, 1010, 12_000, 12_005, 99_999] {
    bound = from_thousandths(thousandths)
    for places in -3..=4 {
      scale = Int(10).pow(4 - places)
      for count in 0..=1300 {
        units = Magnitude.of_digits(count.zero_pad(3))
        order = Int(bound.compare_at(places, units)) - 1
        expect order == (thousandths * 10 / scale - count).sign()
        expect bound.is_below(units, places) == (thousandths * 10 < count * scale)
        expect bound.is_above(units, places) == (thousandths * 10 > count * scale)
      }
    }
  }
}

test "rounding up agrees with plain arithmetic" {
  for thousandths in 0..=10_100 {
    for places in 0..=4 {
      step = Int(10).pow(max(0, 3 - places))
      expect from_thousandths(thousandths).rounded_up(places)
        == from_thousandths(thousandths.round_up(step))
    }
  }
}
