# Reviews

## 2027-01-07, at 8a74d6c
I found no bug.

### What I tried
- **Real amounts.** Some 73,000 numbers, percentages and sums of money, as ICU prints them for 276 locales, each under that locale's conventions. All were read back exactly, and none of their prefixes was wrong. One set of conventions was refused, as NOTES.md says it should be: Cape Verde's with "$" for dollars, since "$" is its decimal mark.
- **Digits.** All 77 sets in Unicode 17 are read rightly, and each is refused if its zero is listed last.
- **A model written from README.md and NOTES.md,** on 1.9 million texts under some 4,000 generated conventions, about half of them in fields. These had dashes, a minus on either side, and symbols that hold a mark or a dash. It agreed on which texts are complete and on each amount. No prefix of an amount was wrong, and each mistake's index, offset and character matched. It didn't check that a possible text can be finished, which is proved.
- **Size.** Texts of a million characters, with 512 currencies and three dashes, take under 0.3 s in a parser or a field. With all 77 sets of digits listed too, the slowest took 2.6 s.
- **Edges.** Conversions at both ends of an Int, the largest group sizes and places, malformed dashes and bounds, the demo, and README.md's two examples in a new project.

### For the owner to decide
None of these breaks a rule in SPEC.md or NOTES.md, but each could hurt someone. In 1 and 2, a field whose least is zero or more refuses the text.

1. **A dash for no euros is read as a minus.** The price tags that write `5,- €` also write fifty cents as `-,50 €` or `Fr. -.50`. Those are complete, as -0.50 EUR and -0.50 CHF, and the demo's German form shows it. That was so before dashes, and their ticket says that a dash never stands for the whole part. But listing dashes invites this style. Should a listed dash be refused right before a leading decimal mark?
2. **A doubled dash is read as a minus.** With the dash "-" and a minus "-" after the number, `5,-- €` is -5 EUR, though it's a common way to write 5. The caller can't mend that by also listing "--", since the conventions are then refused as ambiguous. README.md says both. Should a minus that touches the dash be refused?
3. **`Rs .500` is 500 where the point is neither the decimal mark nor a separator,** as under French conventions with "Rs." listed. That follows NOTES.md, and the text has no other reading there. But README.md said that it's always wrong, so I'm correcting README.md. Should it be refused there too?

These gaps are still as the owner settled them in the ticket at d1c7a01:
- With "$." listed and not "$", `$.50` is 50 dollars. After a symbol such as "₹", listing both doesn't help: with "₹" and "₹.", `₹.50` is 50 rupees.
- The digits "壹贰叁肆伍陆柒捌玖拾", which run from one to ten, are accepted. Then `伍拾`, which is 50, is read as 49.
- `$1.234` is 1.234 dollars unless a field limits its places.

## 2027-01-07, a second review, at 98c5344
I found no bug. I looked where the review above didn't, and its three questions are still open.

### What I tried
- **Callers from before dashes and limits.** With no dashes listed, today's package gave the same answers and refusals as 3293841 and 42dc0f4 on 800,000 texts, and the same as 3293841 on 550,000 texts in fields. A keystroke takes about as long as it did, some 0.2 µs.
- **Refusals.** Of 50,000 generated conventions, none that was accepted had lookalikes, and each example in an `:ambiguous` error had two readings. On 5,000 generated fields, `Field` and `Field.parse` gave the reason that a model in exact fractions did, on 700,000 texts.
- **Every currency at once.** For 48 locales, one parser and one field held all of ICU's symbols, or all of its names, along with parentheses, "CR" and "DR". None was refused, and none of 92,000 sums was misread. About 1,000 were rightly wrong, as ICU had printed them with other group sizes or with two symbols.
- **Conversions.** `to` is exact for every Decimal from 0 to 18 places, and not just the four that are proved. `Number(text)` accepts just the plain decimals among all 66,000 short texts of digits, signs and punctuation.
- **Pasted text that only looks like an amount,** such as dates, ranges, `1e3`, `5½`, `12€50`, a byte-order mark, and the line breaks and direction marks that NOTES.md doesn't list. Each was wrong. I also tried a dash before a symbol that starts with the mark, which the proof about dashes leaves out. `5.-.د.ب` is 5 BHD, as it should be.
- **Size and sharing.** With 4,800 currencies, a parser takes 0.2 s to make, a field 1.5 s, and a keystroke under 2 ms. A field reads 8 million characters in under 0.4 s. Bounds of 100,000 digits on each of 300 currencies take 580 MB, which no real form has. 64 tasks that share a field get the answers that one does. `stet release` passes.

### For the owner to decide
Neither breaks a rule in SPEC.md or NOTES.md, and each needs the caller to have listed the symbol.

1. **A symbol for a smaller unit is read at face value.** If "¢" is listed for USD beside "$", then `50¢` is 50 USD, even in a field that takes $10 to $5,000. If "‰" is listed as a percent sign, `5‰` is 5 percent. README.md doesn't warn of that. Should it say that a symbol never scales the number, so that cents need a code of their own?
2. **A space inside a symbol can turn a multiplier into a currency.** Canadian French writes five million dollars as `5 M $`. With just "$" listed, that's wrong. With "M$" listed too, for the ringgit, it's complete as 5 MYR, since NOTES.md has spaces skipped inside a typed symbol. Should a space be skipped only where the listed symbol has one?
