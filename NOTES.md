# Notes

## Rules that must always hold
1. My amount is never off by a thousand. Only my region's decimal mark divides the whole part from the fraction.
2. A group separator in the wrong place is an error, and is never just dropped.
3. My amount has just the digits that I typed, in order, including zeros at the end. A dash for no cents adds none and takes none away.
4. While I'm typing a valid amount, I'm never told that it's wrong. If I'm told to keep typing, what I have can still be finished. If I'm told that a character is wrong, it's the first one that is, so what came before it can still be finished. In a field, "valid" and "finished" mean within its limits.
5. A text has one meaning. My sign and my currency are never guessed, and conventions that would need a guess at those are refused. A text that the conventions could read as two amounts is never complete.
6. An amount is never put together from two cells or two lines.
7. A digit that Unicode gives a decimal value, or one of the Chinese numerals 〇零一二三四五六七八九, is never read as another digit.
8. A field never gives me an amount outside its limits, or one that differs from what the conventions alone read.
9. Where dashes are listed, a stroke that stands in place of the whole part, as in "-,50", or next after a dash, as in "5,--", is never taken as my minus. But a minus that's listed with the decimal mark in it, such as "-," before or ",--" after, is read as it's listed. So with just the minus "-,", the text "-,50" is -50.

## Other rules
- Nothing but a blank is skipped, so a dash that isn't listed, as a sign or for no cents, is wrong.
- Symbols and signs are matched exactly, so "usd" isn't "USD" unless both are listed.
- Any blank in a symbol that the caller lists is left out of it, so "F CFA" and "FCFA" are the same symbol.
- If a symbol ends with the decimal mark or a separator, and that's typed after a blank, the number can't follow it directly: "Rs . 5" is an amount, and "Rs .5" isn't. A direction mark after the point doesn't count as a gap.
- A space before or after a number is a blank and not a misplaced separator, even where spaces separate groups. So "12 " is complete.
- A number can start with its decimal mark only at the start of the text or after one of `( + - − $ £ €`.
- A currency doesn't limit the decimal places, so "$1.234" is 1.234 dollars unless a field's limits refuse it.
- An ungrouped number keeps its leading zeros, and -0 keeps its sign.
- An empty or blank text is possible, and `parse` fails on it as incomplete.
- A sign or a symbol is refused if it's blank, contains one of the conventions' digits, or is made only of decimal marks and separators.
- Sets of digits can't share a character.
- A least of -0 is a least of zero, so it refuses a minus too.
- A bound can have more decimal places than its unit takes. With 2 places and a least of 0.001, the smallest amount is 0.01, and a failure still names 0.001.
- Limits with a negative number of places are refused, since no amount can be typed within them.
- Not even a direction mark can come between a whole part, its mark and its dash, or inside the dash.
- Two readings of a text with a dash are no reason to refuse the conventions if they give the same amount.
- With "$" and "$." both listed, a dash settles the first point as a fraction does, so "$.500.-" is 500.
- Refusing a leading mark after a stroke settles no such doubt. With the signs "-" and "-." and any dash, "-.500" is only possible, and conventions in which a text with a dash could have its first mark in either role are still ambiguous.
