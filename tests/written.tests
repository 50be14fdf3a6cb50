// Writes amounts out under generated conventions, and checks how they're read back.

import amounts { Amount, Conventions, Currency, Grouping, Parser, PercentSign, Unit }
import ./helpers { Digit, number_of }

table Script | digits: Str {
  latin      | "0123456789"
  arabic     | "٠١٢٣٤٥٦٧٨٩"
  adlam      | "𞥐𞥑𞥒𞥓𞥔𞥕𞥖𞥗𞥘𞥙"
}

table Marks | mark: Char | separator: Char {
  english   | '.'        | ','
  german    | ','        | '.'
  french    | ','        | '\u{202f}'
  swiss     | '.'        | '’'
}

table Sign    | before: Str | after: Str | is_negative: Bool {
  unsigned    | ""          | ""         | false
  plus        | "+"         | ""         | false
  minus       | "-"         | ""         | true
  credit      | ""          | "CR"       | true
  parentheses | "("         | ")"        | true
}

table Dash    | written: Str {
  hyphen      | "-"
  en_dash     | "–"
  two_hyphens | "--"
}

type Symbol = absent | francs_before | francs_after | percent
type SmallSize = Int where 1 <= it <= 4

type Sample {
  script: Script,
  marks: Marks,
  size: SmallSize,
  last_size: SmallSize,
  sign: Sign,
  symbol: Symbol,
  is_sign_outside: Bool,
  is_spaced: Bool,
  is_grouped: Bool,
  first_digit: Digit,
  other_digits: List<Digit>,
  fraction: List<Digit>,
  dash: Dash?,  // It's only written if there's no fraction.
}

fn Sample.parser(self) -> Parser {
  Parser(Conventions {
    decimal_mark: @marks.mark,
    grouping: Grouping { separators: [@marks.separator], size: @size, last_size: @last_size },
    digits: Script.all.map(script => "{script.digits}"),
    negatives: [:before("-"), :after("CR"), :parentheses],
    currencies: [Currency { symbol: "Fr.", code: "CHF" }, Currency { symbol: "F", code: "XOF" }],
    percent_signs: [PercentSign {}],
    dashes: if @dash is none { [] } else { Dash.all.map(dash => "{dash.written}") },
  })
}

fn Sample.whole(self) -> List<Digit> { [@first_digit] + @other_digits }

// Returns the places where a separator belongs, each as the number of digits in front of it.
fn Sample.proper_cuts(self) -> List<Int> {
  var cuts = List<Int>(), at = @whole().size - @last_size
  while at > 0 and @first_digit != 0 {
    cuts.insert(0, at)
    at -= @size
  }

  cuts
}

// Writes the amount with a separator at each of the cuts.
fn Sample.written(self, cuts: [Int]) -> Text {
  digits = @script.digits.char_list()
  var number = ""
  for at, digit in @whole() + @fraction {
    if cuts.has(at) { number.push_char(@marks.separator) }
    if at == @whole().size { number.push_char(@marks.mark) }
    number.push_char(digits[digit])
  }

  if @fraction.is_empty() and @dash is some(dash) { number.add("{@marks.mark}{dash.written}") }

  (before, after) = match @symbol {
    :absent => ("", "")
    :francs_before => ("Fr.", "")
    :francs_after => ("", "Fr.")
    :percent => ("", "%")
  }

  parts: List<Str> = if @is_sign_outside {
    [@sign.before, before, number, after, @sign.after]
  } else {
    [before, @sign.before, number, @sign.after, after]
  }

  parts.join(if @is_spaced { " " } else { "" })
}

fn Sample.text(self) -> Text {
  @written(if @is_grouped { @proper_cuts() } else { [] })
}

fn Sample.amount(self) -> Amount {
  unit: Unit = match @symbol {
    :absent => :plain
    :francs_before | :francs_after => :currency("CHF")
    :percent => :percent
  }

  Amount { number: number_of(@sign.is_negative, @whole(), @fraction), unit }
}

test "an amount is read back with its digits, its sign and its unit" (sample: Sample) {
  expect sample.parser().parse(sample.text()) == sample.amount()
}

test "no prefix of an amount is wrong" (sample: Sample) {
  parser = sample.parser()
  text = sample.text()
  for count in 0..text.char_count() {
    expect parser.classify(text.first_chars(count)) is not :wrong(_)
  }
}

test "adding or removing one separator spoils an amount" (sample: Sample) {
  parser = sample.parser()
  proper = sample.proper_cuts()
  for at in 1..(sample.whole() + sample.fraction).size {
    cuts = if proper.has(at) { proper.filter(cut => cut != at) } else { proper + [at] }
    if not cuts.is_empty() {
      expect parser.classify(sample.written(cuts)) is not :complete(_)
    }
  }
}

test "a break ends the amount, wherever it's typed" (sample: Sample) {
  parser = sample.parser()
  text = sample.text()
  break_char = each('\t', '\r', '\n')
  for count in 0..=text.char_count() {
    first = text.first_chars(count)
    second = text[first.size..]
    verdict = parser.classify("{first}{break_char}{second}")
    if first.is_blank() or second.is_blank() {
      expect verdict == :complete(sample.amount())
      continue
    }

    gap = second.char_list().find_where(c => c is not ' ' | '\u{202f}') else panic("it's blank")
    index = if parser.classify(first) is :complete(_) { count + 1 + gap } else { count }
    expect verdict is :wrong(mistake) and mistake.index == index
  }
}

test "a stray character is the mistake, wherever it's typed" (sample: Sample) {
  parser = sample.parser()
  text = sample.text()
  for index in 0..=text.char_count() {
    offset = text.first_chars(index).size
    expect parser.classify("{text[..offset]}é{text[offset..]}")
      == :wrong(amounts.Mistake { character: 'é', index, offset })
  }
}
