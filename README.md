# amounts
This Stet package reads the numbers, percentages and sums of money that people type into forms. The text `1.234` is about one in New York and over a thousand in Berlin, so you describe your region's conventions, and the package reads by those alone. You get an exact decimal with its currency or percent sign.

It also judges a text while someone is still typing. The text is **complete** if it's an amount, **possible** if more typing could make it one, and otherwise **wrong**, at the first character that rules that out.

## Getting started
Make a project, and add the package to it. These commands assume that the package is in a folder named `amounts`, inside the one that you start in.

```sh
stet new shop tool empty
cd shop
stet add ../amounts forms/amounts
```

Put this program in src/main.stet.

```stet
import forms/amounts { Conventions, Currency, Grouping, Parser }

fn main() {
  // Make a parser once, and keep it.
  german = Parser(Conventions {
    decimal_mark: ',',
    grouping: Grouping { separators: ['.', ' '] },
    negatives: [:before("-"), :parentheses],
    currencies: [Currency { symbol: "€", code: "EUR" }],
  })

  // While the text is being typed, call `classify`.
  for text in ["(1.234,50 €)", "1.23", "1.23,5"] {
    Console.print(match german.classify(text) {
      :complete(amount) => "{text} is {amount.number}"
      :possible => "{text} isn't finished"
      :wrong(mistake) => "{text} is wrong at the \"{mistake.character}\""
    })
  }

  // Once it's submitted, call `parse`, which fails unless the text is complete.
  amount = german.parse("1.234 €")
  if amount.unit == :currency("EUR") and amount.number.to_units(2) is some(cents) {
    Console.print("The price is {cents} cents.")
  }
}
```

Then `stet run` prints this.

```text
(1.234,50 €) is -1234.50
1.23 isn't finished
1.23,5 is wrong at the ","
The price is 123400 cents.
```

To see the verdict at every keystroke in three sample forms, run `stet run demo/main.stet -- '1.234,50 €'` in the package's folder.

## Describing a region
You have to give the decimal mark, and the rest of `Conventions` has defaults.

| Field | Default | Examples |
|-|-|-|
| `decimal_mark` | You have to give one | `'.'`, `','`, `'٫'` |
| `grouping` | No separators | `Grouping { separators: [','] }` for 1,234,567. Add `size: 4` for 123,4567, or `size: 2, last_size: 3` for 12,34,567 |
| `digits` | `["0123456789"]` | `["٠١٢٣٤٥٦٧٨٩", "0123456789"]`, each from zero to nine |
| `negatives` | `-` or `−` in front | `[:before("-"), :after("CR"), :parentheses]`, or `[]` to refuse negatives |
| `plus_signs` | `["+"]`, in front | `[]` |
| `currencies` | None | `[Currency { symbol: "$", code: "USD", side: :before }]`. The default side is `:either` |
| `percent_signs` | None | `[PercentSign {}]` for 5%, or `[PercentSign { symbol: "٪", side: :either }]` |
| `dashes` | None | `["-", "–", "--"]` for a round amount such as 5,- or 12.– |

`Parser(conventions)` fails with a `ConventionsError` if they're malformed or ambiguous. They're ambiguous if they would give some text two signs or two units, as when "$" is both USD and CAD, or would give a text with a dash two numbers.

## Everyday rules
- An amount is a number with at most one sign and at most one symbol. The sign can be inside or outside the symbol, as in `-$5`, `$-5`, `($5)` and `$(5)`.
- A number has either no group separators or all of them, and none in its fraction. It keeps to one separator and one set of digits.
- A grouped number can't start with a zero, since whoever types `0,123` doesn't mean 123.
- `.5` and `$.50` are amounts, and `5.` isn't one yet.
- A dash that you list can stand in place of the fraction. `5,- €` is then 5, with no fraction, and not 5.00.
- Spaces and the invisible marks that set a text's direction are skipped outside the number. If a space separates groups, so does a no-break or thin one.
- A tab or a line break is skipped only before or after the whole amount, so two pasted cells are never joined. This page calls all of these skipped characters blanks.

## Results
An `Amount` has a `number` and a `unit`, which is `:plain`, `:percent` or `:currency(code)`. For a `Parser`, a symbol is always optional, so check the unit, or use a `Field`. 12.5% has the number 12.5.

A `Number` has `is_negative`, and its `whole` and `fraction` as ASCII digits of any length. They're just as they were typed, so 1.5 and 1.50 aren't equal. It prints as `-1234.50`. `to_units(2)` converts it to a count of cents, and `to<D>()` to a type such as `Decimal(2)`. Both return none rather than round or overflow.

A `Mistake` has the `character`, its `index` in Unicode code points, and its `offset` in bytes. Both count from 0.

## Fields with limits
A `Field` is a parser that takes only some units, each within its `Limits`. It has the same `classify` and `parse`. This one takes from 10 to 5,000 dollars, with or without the symbol.

```stet
import forms/amounts { Conventions, Currency, Field, Limits, Number, Parser }

fn main() {
  american = Parser(Conventions {
    decimal_mark: '.',
    currencies: [Currency { symbol: "$", code: "USD", side: :before }],
  })

  // Make a field once too.
  plain = Limits { unit: :plain, most_places: 2, least: Number("10"), greatest: Number("5000") }
  payment = Field(american, [plain, Limits { ..plain, unit: :currency("USD") }])

  for text in ["$12.50", "$12.500", "5"] {
    amount = payment.parse(text) catch e {
      Console.print("{text} is refused, as {e}")
      continue
    }

    Console.print("{text} is {amount.number}")
  }
}
```

```text
$12.50 is 12.50
$12.500 is refused, as the amount can have at most 2 decimal places
5 is refused, as the amount has to be at least 10
```

| In `Limits` | Default | Meaning |
|-|-|-|
| `unit` | You have to give one | If `:plain` isn't listed, a symbol is required |
| `most_places` | Any | They're counted as typed, so 12.500 has three and 5,- has none |
| `least`, `greatest` | None | Both are included, and they're compared by value. For percent, 12.5% is 12.5 |

- A text is complete if the conventions read it as an amount that's within its unit's limits. Nothing is rounded or moved to a bound.
- It's possible if more typing could still make it complete. So `classify` calls the `5` above possible, as it could become 50.
- `Number("-1234.50")` makes a bound of any length. It's written with a point and no separators in every region, and anything else fails with `NotADecimal`.
- `Field(parser, limits)` fails with a `LimitsError` if no unit is listed, if one is listed twice, or if one has no symbol in the conventions or no amount that can be typed within its limits.

A field's `parse` fails with a `FieldError`. If the conventions read the text as an amount, that's `:outside(breach)`, with the first of these that applies: `:unit_not_taken(unit)`, `:too_many_places(most)`, `:below_least(least)` or `:above_greatest(greatest)`. Otherwise it's `:incomplete` or `:wrong(mistake)`, as the field's verdict says.

## What's proved, and what's only tested
These are proved for all conventions, limits and texts.

- **The parser follows your conventions.** It's made exactly when they're well formed and unambiguous, and a text is complete exactly when it's an amount under them. meaning.stet, layout.stet and `Notation.is_number` define those terms.
- **The verdicts are right.** No beginning of an amount is called wrong, a possible text really can be finished, and a mistake is the first wrong character. In a field, all three hold within its limits.
- **Every digit is kept,** in order, and none is added. None of Unicode's decimal digits, and none of 〇零一二三四五六七八九, is read as another digit.
- **Only your decimal mark starts a fraction,** and it always does between two digits. Anything else between two digits is one of your separators, in the whole part and with only whole groups after it.
- **Nothing is guessed.** No complete text has two meanings, and its minus and its unit were typed in one of your ways. Each of its characters is a blank, a digit, the mark, a separator, or part of its one dash or of a listed way to write its own sign or unit.
- **An amount is in one cell and on one line,** and is the same amount without its direction marks.
- **Limits only refuse.** A field gives exactly the amounts that the conventions read and that are within its limits, which `Limits.allows` defines. They stay within their bounds when counted in cents. A field is made exactly when it lists some units, each once and each with an amount that can be typed within its limits.
- **`parse` agrees with `classify`,** except that a field's names the first limit that an amount breaks.
- **Numbers are exact.** `Number(text)` and printing keep the sign and every digit. `to_units` gives the exact value, and returns none only if that would need rounding or doesn't fit. So does `to`, which is proved for 0, 2, 3 and 18 places.
- **Nothing panics** in making a parser, a field or a number, in `classify` or `parse`, or in those conversions.

The proofs assume Stet's own libraries, and that memory doesn't run out. They can't say that your conventions are your region's, or that a writer meant what these rules read. The exact statements are in amounts.stet, theorems.stet and number.stet.

These are only tested:
- The defaults in the tables above are the real ones.
- A refusal gives the right `ConventionsError` or `LimitsError`, and each error has the right words.
- `Number(text)` accepts just the plain decimals.
- No blank can be seen, and no direction mark but U+202E is missing from the blanks.

The tests also read generated amounts back, compare parsers and fields with plain models on short texts, and compare conversions with the `decimal` library. A script runs texts and bounds of several megabytes.

## Corners
You can skip this section until an odd text surprises you. NOTES.md has a few finer rules.

### A point before the digits
- `Rs.500` is never half a rupee. It's 500 if you list "Rs.", and otherwise wrong. `Rs .500` could be either, so it's wrong wherever the point is the decimal mark or separates groups.
- A number can't start with its mark where a listed symbol or sign could have one. So if ".د.ب" can go in front, `.5` is wrong. Listing that symbol with `side: :after` avoids this.
- If you list both "$" and "$.", then `$.500` has two readings, so it's only possible, and a field's limits never choose between them. `$.500.00`, `$.1,500`, `$. 500` and `$0.500` are amounts.

### Dashes
Here a stroke is "-", "−" or a listed dash.
- A dash is matched exactly, and comes right after a whole part and the mark. So `,-`, `5, -` and `5,0-` are wrong. In a field with 0 places, only a dash can follow the mark.
- The dash is never a minus. `5,-` is 5 even where "-" is also a minus after the number.
- What comes next after a dash, whether it's a sign or a symbol, can't begin with a stroke, and blanks make no difference. So `5,-- €` is 5 if you list "--", and otherwise wrong. Any other way to write a negative goes with a dash, as in `-5,- €`, `(5,-)` and `5,- €-`.
- If you list any dash, a number can't start with its mark after "-" or "−", even with blanks between. The price tag `-,50 €` could be fifty cents or minus fifty cents, so it's wrong at the comma. `0,50` and `-0,50` are amounts.
- A dash is refused as `:bad_symbol` if it's empty, as `:blank` if it holds a blank, and as `:used_twice` if it holds one of your digits, the decimal mark or a separator.
- Dashes that would give a text two meanings are `:ambiguous`. You can't list both the dash "-" and the currency symbol ",-", since `5,-` could have either. You can list both "-" and "--", even if "-" can be a minus after the number, since a reading with a stroke next after its dash doesn't count.

### Blanks, digits and zero
- The blanks are the tab, CR, LF, six spaces and eleven direction marks. The spaces are U+0020, U+00A0, U+2007, U+2009, U+202F and U+3000.
- The direction marks are U+061C, U+200E, U+200F, U+202A to U+202D and U+2066 to U+2069, and they needn't come in pairs. U+202E isn't skipped, since it shows the digits backwards.
- A tab, CR or LF after an unfinished amount is the mistake, even within a symbol, as in `-` TAB `5`. After a complete one the text stays complete, and the next character that isn't a blank is the mistake, as in `5` TAB `%`.
- A set of digits is refused if one of Unicode's decimal digits, or one of 一二三四五六七八九, isn't at its own value, or if 〇 or 零 isn't the zero.
- In a field, negative zero counts as zero. But where the least is zero or more, any amount with a negative sign is below it.

### What's proved of the corners
- In a complete text, a mark right before a digit always starts the fraction if it's first in the text or after a blank. No separator but a space can lead a number that way, as in `,500`.
- Adding the mark and a listed dash to a whole number leaves its amount as it was. This leaves out a text that already has the mark right after its last digit, or has a stroke next.
- However many strokes of one character follow the mark in place of the fraction, the result's minus and its symbol were typed somewhere else. This leaves out a text whose mark starts a sign or a symbol that you list, such as ",-".
- If you list any dash, a result with no whole part never has a hyphen, a dash or a minus before its mark, even with blanks between.
- Listing more signs, symbols or dashes never turns one amount into another, though it can leave a text incomplete or wrong. This leaves out a text in which a dash is followed by a newly listed one, as in the last of the known limits.

## Known limits
- A symbol never scales the number. If you list "¢" for USD, `50¢` is 50 USD, so cents need a code of their own. If you list "‰" as a percent sign, `5‰` is 5 percent.
- Spaces and direction marks are skipped inside a typed symbol. If you list "M$" for the ringgit, `5 M $` is 5 MYR and not five million dollars.
- If you list "$." but not "$", then `$.50` is fifty dollars. If you list "₹.", then `₹.50` is fifty rupees, even with "₹" listed too.
- Digits that the package has no values for, such as 壹贰叁, are taken in the order that you list them, so a slip in that order isn't caught.
- The words of each error are English, and print a bound with a point. For another region, write your own from what the error holds.
- If you list no dashes, the price tag `-,50 €` is minus fifty cents.
- Listing more dashes can change a sign. With a minus "–" after the number, `5,-–` is -5 if the only dash is "-", and 5 if "–" and "-–" are listed too. Both sets of conventions are accepted, since the text has one meaning under each.
