# Notes

## Open questions
- Should conventions be refused if listing more dashes changes an amount's sign? With a minus "–" after the number, "5,-–" is -5 if the only dash is "-", and 5 with the dashes "-", "–" and "-–". They're accepted, since the text has one meaning under each.
- Should rule 14 cover a minus that's listed with the decimal mark in it, such as "-," before or ",--" after? For now that's read as it's listed, so with just the minus "-,", the text "-,50" is -50.

## Rules that must always hold
1. My amount is never off by a thousand. Only my region's decimal mark divides the whole part from the fraction.
2. A group separator in the wrong place is an error, and is never just dropped.
3. Every digit that I typed is kept, in order, including zeros at the end.
4. While I'm typing a valid amount, I'm never told that it's wrong.
5. If I'm told that a character is wrong, it's the first one that is: what came before it can still be finished.
6. A text has one meaning. My sign and my currency are never guessed, and conventions that would need a guess at those are refused. A text that the conventions could read as two amounts is never complete.
7. An amount is never put together from two cells or two lines.
8. A digit that Unicode gives a decimal value, or one of the Chinese numerals 〇零一二三四五六七八九, is never read as another digit.
9. A field never gives me an amount outside its limits, or one that differs from what the conventions alone read.
10. While I'm typing an amount that the field takes, I'm never told that it's wrong. If I'm told to keep typing, or that a character is wrong, what I have up to there can still be finished within the limits.
11. A caller who gives no limits gets the answers of the conventions alone, and pays nothing for limits.
12. A dash for no cents adds no digit and takes none away. My amount has just the digits that I typed.
13. A caller who lists no dashes needs no change, and no rule about dashes changes their answers. So `ConventionsError` has no case just for dashes, which would break a caller's `match`.
14. Where dashes are listed, a stroke that stands in place of the whole part, or next after a dash, is never taken as my minus.

## Other rules
- The blanks are six spaces (U+0020, U+00A0, U+2007, U+2009, U+202F and U+3000), the tab, CR and LF, and eleven direction marks (U+061C, U+200E, U+200F, U+202A to U+202D and U+2066 to U+2069). Nothing else is skipped, so a dash that isn't listed, as a sign or for no cents, is wrong.
- Symbols, signs and dashes are matched exactly, so "usd" isn't "USD" unless both are listed.
- Any blank in a symbol that the caller lists is left out of it, so "F CFA" and "FCFA" are the same symbol. Spaces and direction marks are skipped inside a typed one too. But if a symbol ends with the decimal mark or a separator, and that's typed after a blank, the number can't follow it directly: "Rs . 5" is an amount, and "Rs .5" isn't. A direction mark after the point doesn't count as a gap.
- A space before or after a number is a blank and not a misplaced separator, even where spaces separate groups. So "12 " is complete.
- A number can start with its decimal mark only at the start of the text or after one of `( + - − $ £ €`, and only if no listed symbol or sign could begin with that mark there. Where any dash is listed, it can't after `-` or `−`.
- A currency doesn't limit the decimal places, so "$1.234" is 1.234 dollars unless a field's limits refuse it.
- An ungrouped number keeps its leading zeros, and -0 keeps its sign.
- An empty or blank text is possible, and `parse` fails on it as incomplete.
- A sign or a symbol is refused if it's blank, contains one of the conventions' digits, or is made only of decimal marks and separators.
- Sets of digits can't share a character.
- A least of -0 is a least of zero, so it refuses a minus too.
- A bound can have more decimal places than its unit takes. With 2 places and a least of 0.001, the smallest amount is 0.01, and a failure still names 0.001.
- Limits with a negative number of places are refused, since no amount can be typed within them.
- A dash for no cents touches the decimal mark, which touches the whole part. Not even a direction mark can come between them, or inside the dash.
- The dash right after the mark is never a minus. Where "-" is both the dash and a minus after the number, "5,-" is 5.
- What comes next after a dash can't begin with "-", "−" or a listed dash, whether it's a sign or a symbol. Blanks before it or inside it make no difference.
- By rule 6, conventions are refused as ambiguous if a dash would give some text two meanings. That's so for the dash "-" with a currency symbol ",-". Two readings that give the same amount are no reason to refuse, and nor is a reading with a stroke next after its dash.
- A dash settles a mark that could be the symbol's, as a fraction does. With "$" and "$." both listed, "$.500.-" is 500.
- Refusing a leading mark after a stroke settles no such doubt. With the signs "-" and "-." and any dash, "-.500" is only possible, and conventions in which a text with a dash could have its first mark in either role are still ambiguous.
