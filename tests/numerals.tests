// Unicode doesn't count Chinese numerals as decimal digits, but they have their values all the
// same.

import amounts { Parser }
import ./helpers { verdict, with_digits }

test "Chinese numerals out of order are refused, as Latin ones are" {
  digits =
    each("一二三四五六七八九〇", "〇二一三四五六七八九", "壹贰叁肆伍陆柒捌玖零", "1234567890")
  expect Parser(with_digits([digits])) fails :not_zero_to_nine(reported) and reported == digits
}

test "Chinese numerals in order are read, with either zero" {
  expect verdict(Parser(with_digits(["〇一二三四五六七八九"])), "一〇〇") == "100"
  expect verdict(Parser(with_digits(["零一二三四五六七八九"])), "一零零") == "100"
  expect verdict(Parser(with_digits(["零壹贰叁肆伍陆柒捌玖"])), "壹零零") == "100"
}

test "each Chinese numeral can be listed at its own value, and at no other" {
  numerals = each("〇一二三四五六七八九", "零一二三四五六七八九").char_list()
  value = each(0..10)
  place = each(0..10)
  digits = "{"abcdefghi"[..place]}{numerals[value]}{"abcdefghi"[place..]}"
  if place == value {
    expect verdict(Parser(with_digits([digits])), "{numerals[value]}") == "{value}"
  } else {
    expect Parser(with_digits([digits])) fails :not_zero_to_nine(_)
  }
}

test "other numerals are taken in the order that they're listed" {
  expect verdict(Parser(with_digits(["零贰壹叁肆伍陆柒捌玖"])), "壹贰") == "21"
}
