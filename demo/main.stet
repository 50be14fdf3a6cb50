// Types each argument into an American form and a German one, and shows what each says at every
// keystroke. With no arguments, it types a few samples.

import amounts { Conventions, Currency, Grouping, Parser, PercentSign, Verdict }
import unicode

fn american() -> Parser {
  Parser(Conventions {
    decimal_mark: '.',
    grouping: Grouping { separators: [','] },
    negatives: [:before("-"), :parentheses],
    currencies: [Currency { symbol: "$", code: "USD", side: :before }],
    percent_signs: [PercentSign {}],
  })
}

fn german() -> Parser {
  Parser(Conventions {
    decimal_mark: ',',
    grouping: Grouping { separators: ['.', ' '] },
    currencies: [Currency { symbol: "€", code: "EUR" }],
    percent_signs: [PercentSign {}],
  })
}

fn describe(verdict: Verdict) -> Text {
  match verdict {
    :complete(amount) => match amount.unit {
      :plain => "{amount.number}"
      :percent => "{amount.number} percent"
      :currency(code) => "{amount.number} {code}"
    }
    :possible => "keep typing"
    :wrong(mistake) => "wrong at character {mistake.index + 1}"
  }
}

fn keystroke_table(text: Str, parsers: [Parser]) -> Text {
  var rows: List<List<Text>> = [["Typed", "American", "German"]]
  for count in 1..=text.char_count() {
    typed = text.first_chars(count)
    rows.push(["{typed}"] + parsers.map(parser => describe(parser.classify(typed))))
  }

  unicode.format_table(rows, [:left, :left, :left])
}

fn main() {
  parsers = [american(), german()]
  var texts = Env.args().map(arg => "{arg}")
  if texts.is_empty() { texts = ["1.234,50 €", "($1,234.50)"] }
  for text in texts { Console.print(keystroke_table(text, parsers)) }
}
