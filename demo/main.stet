// Types each argument into an American form, a German one and a payment field, and shows what each
// says at every keystroke. With no arguments, it types a few samples.

import amounts {
  Conventions, Currency, Field, Grouping, Limits, Number, Parser, PercentSign, Verdict,
}
import unicode

fn american() -> Parser {
  Parser(Conventions {
    decimal_mark: '.',
    grouping: Grouping { separators: [','] },
    negatives: [:before("-"), :parentheses],
    currencies: [Currency { symbol: "$", code: "USD", side: :before }],
    percent_signs: [PercentSign {}],
  })
}

fn german() -> Parser {
  Parser(Conventions {
    decimal_mark: ',',
    grouping: Grouping { separators: ['.', ' '] },
    currencies: [Currency { symbol: "€", code: "EUR" }],
    percent_signs: [PercentSign {}],
    dashes: ["-", "–"],
  })
}

// Takes dollars, to the cent, from 10 to 5,000. The symbol is optional.
fn payment() -> Field {
  plain = Limits { unit: :plain, most_places: 2, least: Number("10"), greatest: Number("5000") }
  Field(american(), [plain, Limits { ..plain, unit: :currency("USD") }])
}

fn describe(verdict: Verdict) -> Text {
  match verdict {
    :complete(amount) => match amount.unit {
      :plain => "{amount.number}"
      :percent => "{amount.number} percent"
      :currency(code) => "{amount.number} {code}"
    }
    :possible => "keep typing"
    :wrong(mistake) => "wrong at character {mistake.index + 1}"
  }
}

fn keystroke_table(text: Str, parsers: [Parser], field: Field) -> Text {
  var rows: List<List<Text>> = [["Typed", "American", "German", "$10 to $5,000"]]
  for count in 1..=text.char_count() {
    typed = text.first_chars(count)
    verdicts = parsers.map(parser => parser.classify(typed)) + [field.classify(typed)]
    rows.push(["{typed}"] + verdicts.map(describe))
  }

  unicode.format_table(rows, [:left, :left, :left, :left])
}

fn submit(text: Str, field: Field) -> Text {
  amount = field.parse(text) catch e { return "The payment is refused: {e}." }
  "The payment is for {amount.number} dollars."
}

fn main() {
  parsers = [american(), german()]
  field = payment()
  var texts = Env.args().map(arg => "{arg}")
  if texts.is_empty() { texts = ["1.234,50 €", "($1,234.50)", "$12.500"] }
  for text in texts {
    Console.print(keystroke_table(text, parsers, field))
    Console.print("{submit(text, field)}\n")
  }
}
