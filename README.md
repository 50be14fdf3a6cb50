# amounts
Reads numbers, percentages and money under regional conventions that you describe. It returns an exact decimal with its currency or percent sign. While someone is still typing, it says whether the text is complete, still possible or already wrong, and which character first went wrong. A field can also have limits: its units, their decimal places, and their least and greatest values.

Add it with `stet add PATH/TO/THIS/FOLDER forms/amounts`.

```stet
import forms/amounts { Conventions, Currency, Grouping, Parser, PercentSign }

type Euros = Decimal(2)

fn main() {
  german = Parser(Conventions {
    decimal_mark: ',',
    grouping: Grouping { separators: ['.', ' '] },
    negatives: [:before("-"), :parentheses],
    currencies: [Currency { symbol: "€", code: "EUR" }],
    percent_signs: [PercentSign {}],
  })

  // While it's being typed
  for text in ["(1.234,50 €)", "1.23", "1.23,5"] {
    Console.print(match german.classify(text) {
      :complete(amount) => "{amount.number}"                  // -1234.50
      :possible => "keep typing"                              // 1.23 could become 1.234
      :wrong(mistake) => "check the \"{mistake.character}\""  // the comma in 1.23,5
    })
  }

  // Once it's submitted. `parse` fails unless the text is complete.
  amount = german.parse("1.234 €")
  if amount.unit == :currency("EUR") and amount.number.to<Euros>() is some(price) {
    Console.print("{price}")  // 1234.00
  }
}
```

demo/main.stet shows the verdict at each keystroke, in an American form, a German one and a payment field with limits. Build it with `stet build demo/main.stet -o tmp/demo`, and run `tmp/demo '1.234,50 €'`.

## Conventions
`Parser(conventions)` fails with a `ConventionsError` if they're malformed or would give some text two signs or two units, as when "$" is both USD and CAD. Make a parser once, and keep it.

| Field | Default | Examples |
|-|-|-|
| `decimal_mark` | You have to give one | `'.'`, `','`, `'٫'` |
| `grouping` | No separators | `Grouping { separators: [','] }` for 1,234,567. Add `size: 4` for 123,4567, or `size: 2, last_size: 3` for 12,34,567 |
| `digits` | `["0123456789"]` | `["٠١٢٣٤٥٦٧٨٩", "0123456789"]` |
| `negatives` | `-` or `−` in front | `[:before("-"), :after("CR"), :parentheses]`, or `[]` to refuse negatives |
| `plus_signs` | `["+"]`, in front | `[]` |
| `currencies` | None | `[Currency { symbol: "$", code: "USD", side: :before }]`. The default side is `:either` |
| `percent_signs` | None | `[PercentSign {}]` for 5%, or `[PercentSign { symbol: "٪", side: :either }]` |
| `dashes` | None | `["-", "–", "--"]` for a round amount such as 5,- or 12.– |

Each set of digits runs from zero to nine. It's refused if one of Unicode's decimal digits, or one of the Chinese numerals 一二三四五六七八九, isn't at its own value, or if 〇 or 零 isn't the zero. Any other characters, such as 壹贰叁, are taken in the order that you list them, so a slip in that order isn't caught.

A dash is refused as `:bad_symbol` if it's empty, as `:blank` if it holds a blank, and as `:used_twice` if it holds one of your digits, the decimal mark or a separator. Dashes that would give a text two meanings are `:ambiguous`. So you can't list both the dash "-" and the currency symbol ",-", since `5,-` could have either. You can list both "-" and "--", even if "-" can be a minus after the number.

## What's an amount
- It's a number, with at most one sign and at most one symbol. The sign can be inside or outside the symbol, as in `-$5`, `$-5`, `($5)` and `$(5)`.
- A number has either no group separators or all of them, and none in its fraction. It keeps to one separator and one set of digits.
- A grouped number can't start with a zero, since whoever types `0,123` doesn't mean 123.
- A listed dash can stand in place of the fraction, right after a whole part and the mark, as in `5,- €`. That's 5, with no fraction, and not 5.00. A dash is matched exactly, and `,-`, `5, -` and `5,0-` are wrong.
- What comes next after a dash can't begin with "-", "−" or a listed dash, even with blanks between. So `5,-- €` is 5 if you list "--", and otherwise wrong. It isn't -5, even where "-" is a minus after the number. Any other way to write a negative goes with a dash, as in `-5,- €`, `(5,-)` and `5,- €-`.
- If you list any dash, a number can't start with its mark after "-" or "−", even with blanks between. The price tag `-,50 €` could be fifty cents or minus fifty cents, so it's wrong at the comma. `0,50` and `-0,50` are amounts. With no dashes listed, `-,50` is -0.50.
- `.5` and `$.50` are amounts, and `5.` isn't one yet. `Rs.500` is never half a rupee: it's 500 if you list "Rs.", and otherwise wrong. `Rs .500` could be either, so it's wrong wherever the point is the decimal mark or separates groups.
- A number can't start with its mark where a listed symbol could have one. So if ".د.ب" can go in front, `.5` is wrong. Listing that symbol only after the number, with `side: :after`, avoids this.
- If you list both "$" and "$.", then `$.500` has two readings, so it's only possible. `$.500.00`, `$.1,500`, `$. 500` and `$0.500` are amounts.
- Spaces and text-direction marks are skipped outside the number. If a space separates groups, so does a no-break or thin one.
- The direction marks are U+061C, U+200E, U+200F, U+202A to U+202D and U+2066 to U+2069, and they needn't come in pairs. U+202E isn't skipped, since it shows the digits backwards.
- A tab, CR or LF is skipped before or after the whole amount, but can't stand anywhere inside it, even within a symbol. So two pasted cells are never joined. After an unfinished amount the break is the mistake, as in `-` TAB `5`. After a complete one the text stays complete, and the next character that isn't a blank is the mistake, as in `5` TAB `%`.

There are two limits to keep in mind when you list symbols:
- A symbol never scales the number. If you list "¢" for USD, `50¢` is 50 USD, so cents need a code of their own. If you list "‰" as a percent sign, `5‰` is 5 percent.
- Spaces are skipped inside a typed symbol. If you list "M$" for the ringgit, `5 M $` is 5 MYR and not five million dollars.

## Results
An `Amount` has a `unit` and a `number`. The unit is `:plain`, `:percent` or `:currency(code)`. For a `Parser`, a symbol is always optional, so check the unit, or use a `Field`. 12.5% has the number 12.5.

A `Number` has `is_negative`, and its `whole` and `fraction` as ASCII digits of any length. They're just as they were typed, so 1.5 and 1.50 aren't equal. It prints as `-1234.50`. `to<D>()` converts it to a Decimal type, and `to_units(2)` to a count of cents. Both return none rather than round or overflow.

A `Mistake` has the `character`, its `index` in Unicode code points, and its `offset` in bytes. Both count from 0.

## Limits
A `Field` is a parser and a list of the units that it takes. It has the same `classify` and `parse`.

```stet
import forms/amounts { Conventions, Currency, Field, Grouping, Limits, Number, Parser }

fn main() {
  american = Parser(Conventions {
    decimal_mark: '.',
    grouping: Grouping { separators: [','] },
    currencies: [Currency { symbol: "$", code: "USD", side: :before }],
  })

  plain = Limits { unit: :plain, most_places: 2, least: Number("10"), greatest: Number("5000") }
  payment = Field(american, [plain, Limits { ..plain, unit: :currency("USD") }])

  Console.print("{payment.classify("5") is :possible}")        // true, as it could become 50
  Console.print("{payment.classify("$12.500") is :wrong(_)}")  // true, at the last 0

  amount = payment.parse("5") catch e {
    Console.print("{e}")  // the amount has to be at least 10
    return
  }

  Console.print("{amount.number}")
}
```

| In `Limits` | Default | Meaning |
|-|-|-|
| `unit` | You have to give one | `:plain`, `:percent` or `:currency(code)`. If plain isn't listed, a symbol is required |
| `most_places` | Any | They're counted as typed, so 12.500 has three and 5,- has none. With 0, only a dash can follow the decimal mark |
| `least`, `greatest` | None | Both are included, and they're compared by value. For percent, 12.5% is 12.5 |

- `Number("-1234.50")` makes a bound of any length. It's written with a point and no separators in every region, and anything else fails with `NotADecimal`.
- Negative zero counts as zero. But where the least is zero or more, any amount with a negative sign is below it.
- `Field(parser, limits)` fails with a `LimitsError` if no unit is listed, if one is listed twice, or if one has no symbol in the conventions or no amount that can be typed within its limits. Make a field once, and keep it.
- A text is complete if the conventions read it as an amount that's within its unit's limits. Nothing is rounded or moved to a bound, and limits never choose between two readings.
- It's possible if more digits, a dash, a sign or a symbol could still make it complete. Otherwise it's wrong, at the first character that rules that out.

`parse` fails with a `FieldError`. If the conventions read the text as an amount, that's `:outside(breach)`, with the first of these that applies: `:unit_not_taken(unit)`, `:too_many_places(most)`, `:below_least(least)` or `:above_greatest(greatest)`. Otherwise it's `:incomplete` or `:wrong(mistake)`, as the field's verdict says. The words are English and print a bound with a point, so for another region, write your own from what the breach holds.

## What's proved
Here a blank is one of the spaces, tabs, line breaks and direction marks that NOTES.md lists.

For any conventions:
- `Parser(conventions)` succeeds exactly when they're well formed, and no mix of their signs, symbols and dashes is spelled the same as one that means something else, as when "$" is both USD and CAD. A mix doesn't count if its dash is followed by "-", "−" or a listed dash. It never panics. meaning.stet has the definitions.
- The parser has your decimal mark, digits, separators, group sizes, signs, symbols, currency codes and dashes, and no others.

For any text:
- It's complete exactly when it's an amount under your conventions. `Notation.is_number` and `Grammar.is_amount` are the definitions.
- No prefix of an amount is ever called wrong, and a text that's called possible really can be finished.
- A mistake is the first wrong character. What's before it can be finished, and nothing typed after it can help.
- No complete text has two meanings, in its digits, its sign or its unit. Listing more signs, symbols or dashes never turns one amount into another, though it can leave a text incomplete or wrong. This leaves out a text in which a dash is followed by a newly listed one. With a minus "–" after the number, `5,-–` is -5 if the only dash is "-", and 5 if "–" and "-–" are listed too.
- `parse` agrees with `classify`, and neither panics.

For any complete text, stated apart from those definitions as a check on them:
- The result has every digit of the text, in order, whichever of your sets it's from.
- None of Unicode's decimal digits, and none of 〇零一二三四五六七八九, is read as another digit.
- The result only has a fraction where your decimal mark was typed. The mark always starts the fraction if it's between two digits, or if it leads a number at the start of the text or after a blank, as in `.5`.
- Anything else between two digits is one of your separators, in the whole part and with only whole groups after it. Unless it's a space, a separator never leads a number at the start of the text or after a blank, as in `,500`.
- A minus or a unit is never made up: it was typed in one of your ways.
- No stray character is dropped. Each is a blank, a digit, the mark, a separator, or part of a listed way to write the result's own sign or unit. The only other thing can be one listed dash, in place of the fraction.
- Adding the mark and a listed dash to a whole number changes nothing, so `5,- €` has the same digits, sign and unit as `5 €`. This leaves out a text that already has the mark right after its last digit, or has "-", "−" or a listed dash next.
- However many strokes follow the mark in place of the fraction, as in `5,--`, the result's minus and its symbol were typed somewhere else. Here a stroke is "-", "−" or a listed dash of one character. This leaves out a text whose mark starts a sign or a symbol that you list, such as ",-".
- If you list any dash, a result with no whole part never has a hyphen, a dash or a minus before its mark, even with blanks between.
- The text is all in one cell and on one line: any tab, CR or LF has only blanks before it, or only blanks after it.
- The text is still the same amount without its direction marks, which can't be seen.

For any field and any text:
- It's complete exactly when the conventions alone read an amount that's within its unit's limits, and it gives that same amount. `Limits.allows` is the definition, in exact arithmetic.
- That amount is still within its least and its greatest once `to_units` has turned them into cents, or any other unit.
- No prefix of an amount that the field takes is called wrong, and a text that's called possible really can be finished within the limits.
- A mistake is the first wrong character. What's before it can be finished within the limits, and nothing typed after it can help.
- `parse` names the first limit that an amount breaks, and otherwise agrees with `classify`. Neither panics.
- `Field(parser, limits)` succeeds exactly when there's a unit, none is listed twice, and each has some text that's within its limits. It never panics.

For any `Number`:
- One that's made by `Number(text)` has just the sign and the digits of that text.
- It prints as its sign and all of its digits, with a 0 in place of an empty whole part.
- `to_units` gives its exact value, and returns none only if that would need rounding or doesn't fit. So does `to`, which is proved here for 0, 2, 3 and 18 places. Neither panics.

Where the proofs stop:
- They can't say that your conventions are your region's. Nor can they say that digits such as 壹贰叁, which the package has no values for, are in the right order.
- A text means what this page says, which may not be what its writer meant. If you list no dashes, the price tag `-,50 €` is minus fifty cents. If you list "$." but not "$", then `$.50` is fifty dollars. If you list "₹.", then `₹.50` is fifty rupees, even with "₹" listed too.
- They assume Stet's own libraries, and that memory doesn't run out.

These are only tested: the defaults in the tables above, which `ConventionsError` or `LimitsError` a refusal gives, which texts `Number(text)` accepts, the words of each error, that no blank is a character that can be seen, and that no direction mark but U+202E is missing from the blanks.

The tests also read generated amounts back, and compare conversions with the `decimal` library. Under one small set of conventions, they compare the parser with a plain model on every text of up to seven keys as far as its first mistake, or six with dashes listed. Fields are compared with a plain model too, on short texts and near generated bounds, with and without dashes, and a script runs them on texts and bounds of several megabytes.
