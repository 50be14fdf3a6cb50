# amounts
Reads numbers, percentages and money under regional conventions that you describe. It returns an exact decimal with its currency or percent sign. While someone is still typing, it says whether the text is complete, still possible or already wrong, and which character first went wrong.

Add it with `stet add PATH/TO/THIS/FOLDER forms/amounts`.

```stet
import forms/amounts { Conventions, Currency, Grouping, Parser, PercentSign }

type Euros = Decimal(2)

fn main() {
  german = Parser(Conventions {
    decimal_mark: ',',
    grouping: Grouping { separators: ['.', ' '] },
    negatives: [:before("-"), :parentheses],
    currencies: [Currency { symbol: "€", code: "EUR" }],
    percent_signs: [PercentSign {}],
  })

  // While it's being typed
  for text in ["(1.234,50 €)", "1.23", "1.23,5"] {
    Console.print(match german.classify(text) {
      :complete(amount) => "{amount.number}"                  // -1234.50
      :possible => "keep typing"                              // 1.23 could become 1.234
      :wrong(mistake) => "check the \"{mistake.character}\""  // the comma in 1.23,5
    })
  }

  // Once it's submitted. `parse` fails unless the text is complete.
  amount = german.parse("1.234 €")
  if amount.unit == :currency("EUR") and amount.number.to<Euros>() is some(price) {
    Console.print("{price}")  // 1234.00
  }
}
```

demo/main.stet shows the verdict at each keystroke, in an American form and a German one. Build it with `stet build demo/main.stet -o tmp/demo`, and run `tmp/demo '1.234,50 €'`.

## Conventions
`Parser(conventions)` fails with a `ConventionsError` if they're malformed or would give some text two meanings, as when "$" is both USD and CAD. Make a parser once, and keep it.

| Field | Default | Examples |
|-|-|-|
| `decimal_mark` | You have to give one | `'.'`, `','`, `'٫'` |
| `grouping` | No separators | `Grouping { separators: [','] }` for 1,234,567. Add `size: 4` for 123,4567, or `size: 2, last_size: 3` for 12,34,567 |
| `digits` | `["0123456789"]` | `["٠١٢٣٤٥٦٧٨٩", "0123456789"]` |
| `negatives` | `-` or `−` in front | `[:before("-"), :after("CR"), :parentheses]`, or `[]` to refuse negatives |
| `plus_signs` | `["+"]`, in front | `[]` |
| `currencies` | None | `[Currency { symbol: "$", code: "USD", side: :before }]`. The default side is `:either` |
| `percent_signs` | None | `[PercentSign {}]` for 5%, or `[PercentSign { symbol: "٪", side: :either }]` |

## What's an amount
- It's a number, with at most one sign and at most one symbol. The sign can be inside or outside the symbol, as in `-$5`, `$-5`, `($5)` and `$(5)`.
- A number has either no group separators or all of them, and none in its fraction. It keeps to one separator and one set of digits.
- A grouped number can't start with a zero, since whoever types `0,123` doesn't mean 123.
- `.5` and `$.50` are amounts, and `5.` isn't one yet. `Rs.500` is never half a rupee: it's 500 if you list "Rs.", and otherwise wrong.
- Spaces, line breaks and text-direction marks are skipped outside the number. If a space separates groups, so does a no-break or thin one.

## Results
An `Amount` has a `unit` and a `number`. The unit is `:plain`, `:percent` or `:currency(code)`. A symbol is always optional, so check the unit. 12.5% has the number 12.5.

A `Number` has `is_negative`, and its `whole` and `fraction` as ASCII digits of any length. They're just as they were typed, so 1.5 and 1.50 aren't equal. It prints as `-1234.50`. `to<D>()` converts it to a Decimal type, and `to_units(2)` to a count of cents. Both return none rather than round or overflow.

A `Mistake` has the `character`, its `index` in Unicode code points, and its `offset` in bytes. Both count from 0.

## What's proved
A parser turns your conventions into a list of ways to write a number, and a list of the signs and symbols that can surround one. For any such lists, and any text:
- A text is complete exactly when it's an amount, so a misplaced separator is never accepted. `Notation.is_number` and `Grammar.is_amount` are the definitions.
- No prefix of an amount is ever called wrong, and a text that's called possible really can be finished.
- A mistake is the first wrong character. What's before it can be finished, and nothing typed after it can help.
- The result has every digit of the text, in order, each on the side of the decimal mark where it was typed.
- No text has two meanings, in its digits, its sign or its unit.
- `parse` agrees with `classify`, and neither panics.

These are only tested: turning conventions into those lists, refusing bad conventions, which characters are blank or may come before a leading decimal mark, and printing and converting a `Number`. The tests use generated amounts, and compare the parser with a plain model under one small set of conventions, on every text of up to seven keys as far as its first mistake. The proofs rely on the lists being well formed, such as that no symbol contains a digit, and that's checked each time a parser is made.
