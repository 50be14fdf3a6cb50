// What a caller can rely on, beyond the claims that each function makes. README.md says the same in
// words.

part of amounts

// While someone types

// Nobody who is partway through a valid amount is told that it's wrong.
pub proof fn no_prefix_is_wrong(parser: Parser, typed: Str, finished: Str) {
  require finished.starts_with(typed), parser.classify(finished) is :complete(_)
  claim parser.classify(typed) is not :wrong(_)

  grammar.prefix_begins_amount(parser.grammar, typed.char_list(), finished.char_list())
}

// Digits

// The digits of an amount are all the digits in the text, in order, wherever they were typed and
// whichever set they're from. There's always at least one.
pub proof fn no_digit_is_lost(region: Conventions, parser: Parser, text: Str, amount: Amount) {
  require Parser(region) == parser, parser.classify(text) == :complete(amount)

  spec digits = amount.number.whole.bytes + amount.number.fraction.bytes
  claim digits == region.digits_in(text.char_list()) and digits.size > 0

  conventions.meaning_has_all_digits(region, parser.grammar, text.char_list(), amount)
}

// A digit that has a value of its own is never read as another, however the caller listed it.
pub proof fn no_digit_is_misread(
  region: Conventions,
  parser: Parser,
  text: Str,
  amount: Amount,
  at: Int,
) {
  require Parser(region) == parser, parser.classify(text) == :complete(amount)

  spec typed = text.char_list()
  spec digits = amount.number.whole.bytes + amount.number.fraction.bytes

  require 0 <= at < typed.size, region.all_digits().has(typed[at])

  claim if conventions.own_value(typed[at]) is some(value) {
    digits.get(region.digits_in(typed[..at]).size) == "0123456789"[value]
  }

  no_digit_is_lost(region, parser, text, amount)
  conventions.digit_has_own_value(region, typed, at)
}

// The decimal mark and separators

// An amount is never off by a thousand. It only has a fraction where the caller's own decimal mark
// was typed. That mark is never taken for anything else if it's between two digits, or if it's
// right before a digit with only a blank or nothing in front of it.
pub proof fn only_the_mark_divides(region: Conventions, parser: Parser, text: Str, amount: Amount) {
  require Parser(region) == parser, parser.classify(text) == :complete(amount)
  claim region.is_divided_by_mark(text.char_list(), amount.number)

  conventions.meaning_is_divided_by_mark(region, parser.grammar, text.char_list(), amount)
}

// Whatever else stands between two digits is one of the caller's separators, and has whole groups
// between it and the end of the whole part. So it's never in the fraction, and is never just
// dropped.
pub proof fn no_separator_is_misplaced(
  region: Conventions,
  parser: Parser,
  text: Str,
  amount: Amount,
  at: Int,
) {
  require Parser(region) == parser, parser.classify(text) == :complete(amount)

  spec typed = text.char_list()

  require region.is_between_digits(typed, at), typed[at] != region.decimal_mark

  claim region.can_separate(
    typed[at],
    amount.number.whole.size - region.digits_in(typed[..at]).size,
  )

  conventions.meaning_has_whole_groups(region, parser.grammar, typed, amount, at)
}

// Nor is a separator dropped from the front of a number. Unless it's a space, it's never right
// before a digit with only a blank or nothing in front of it.
pub proof fn no_separator_leads(
  region: Conventions,
  parser: Parser,
  text: Str,
  amount: Amount,
  at: Int,
) {
  require Parser(region) == parser, parser.classify(text) == :complete(amount)
  claim not region.has_leading_separator(text.char_list(), at)

  conventions.meaning_has_no_leading_separator(region, parser.grammar, text.char_list(), amount, at)
}

// Signs and units

// A minus or a unit is never made up, and is never dropped. Each was typed in one of the caller's
// ways, and nothing else was typed but blanks, the characters of a number and any dash for no
// cents.
pub proof fn sign_and_unit_were_typed(
  region: Conventions,
  parser: Parser,
  text: Str,
  amount: Amount,
) {
  require Parser(region) == parser, parser.classify(text) == :complete(amount)
  claim region.shows_sign_and_unit(text.char_list(), amount)
  claim region.accounts_for_all(text.char_list(), amount)

  conventions.meaning_was_typed(region, parser.grammar, text.char_list(), amount)
}

// Nothing is guessed: every way of taking the text apart gives the amount that was returned.
pub proof fn no_other_meaning(parser: Parser, text: Str, amount: Amount, other: Amount) {
  require parser.classify(text) == :complete(amount),
    parser.grammar.can_mean(text.char_list(), other)
  claim other == amount

  grammar.meanings_agree(parser.grammar, parser.grammar, text.char_list(), amount, other)
}

// Listing more signs, symbols or dashes never turns one amount into another. So where the longer
// list gives a text a second reading, the parser can't just prefer that one. The exception is a
// reading that the longer list refuses, since a dash in it is followed by one that's newly listed.
pub proof fn more_symbols_change_no_amount(
  region: Conventions,
  wider: Conventions,
  parser: Parser,
  wider_parser: Parser,
  text: Str,
  amount: Amount,
  other: Amount,
) {
  require wider.extends(region), Parser(region) == parser, Parser(wider) == wider_parser
  require parser.classify(text) == :complete(amount),
    wider_parser.classify(text) == :complete(other)
  require not wider_parser.grammar.has_new_dash_after_dash(parser.grammar, text.char_list())
  claim other == amount

  conventions.wider_includes(region, wider, parser.grammar, wider_parser.grammar)
  grammar.meanings_agree(parser.grammar, wider_parser.grammar, text.char_list(), amount, other)
}

// Dashes

// A dash adds no digit and takes none away, and is never taken for a sign or a symbol. Any amount
// that has no fraction is the same amount with the mark and a listed dash after its last digit,
// unless what comes next would look like more of the dash.
pub proof fn dash_changes_no_amount(
  region: Conventions,
  parser: Parser,
  text: Str,
  dashed: Str,
  amount: Amount,
  at: Int,
  dash: Text,
) {
  require Parser(region) == parser, parser.classify(text) == :complete(amount)

  spec typed = text.char_list()

  require region.can_take_dash(typed, at, amount), region.dashes.has(dash)
  require dashed.char_list()
    == typed[..at] + ([region.decimal_mark] + dash.char_list()) + typed[at..]

  claim parser.classify(dashed) == :complete(amount)

  conventions.meaning_takes_dash(region, parser.grammar, typed, amount, at, dash)
  if parser.classify(dashed) is :complete(other) { no_other_meaning(parser, dashed, other, amount) }
}

// Whoever writes 5,- for five euros writes -,50 for fifty cents. So where dashes are listed, no
// amount has anything that looks like one in place of its whole part.
pub proof fn no_stroke_is_a_whole_part(
  region: Conventions,
  parser: Parser,
  text: Str,
  amount: Amount,
  at: Int,
) {
  require Parser(region) == parser, parser.classify(text) == :complete(amount)
  require region.dashes.size > 0, amount.number.whole.size == 0
  claim not region.has_dash_lookalike_before_fraction(text.char_list(), at)

  conventions.meaning_has_no_leading_dash(region, parser.grammar, text.char_list(), amount, at)
}

// However many strokes stand in place of the fraction, as in 5,--, none of them is the amount's
// minus or its symbol. Those were typed somewhere else.
pub proof fn no_stroke_after_mark_is_a_minus(
  region: Conventions,
  parser: Parser,
  text: Str,
  amount: Amount,
  at: Int,
  end: Int,
) {
  require Parser(region) == parser, parser.classify(text) == :complete(amount)

  spec typed = text.char_list()

  require region.has_strokes_for_fraction(typed, at, end)

  claim region.shows_sign_and_unit(typed[..at] + typed[end..], amount)

  conventions.meaning_is_not_in_strokes(region, parser.grammar, typed, amount, at, end)
}

// Blanks

// An amount is never put together from two cells or two lines. Wherever its text has a tab or a
// line break, there's nothing but blanks on one side of that.
pub proof fn no_cells_are_joined(parser: Parser, text: Str, at: Int) {
  require parser.classify(text) is :complete(_)

  spec typed = text.char_list()

  require 0 <= at < typed.size, is_tab_or_break(typed[at])

  claim without_blanks(typed[..at]).size == 0 or without_blanks(typed[at..]).size == 0
}

// An amount is what it looks like. Direction marks can't be seen, so a text that has some is only
// an amount if it's the same amount without them.
pub proof fn nothing_unseen_decides(
  region: Conventions,
  parser: Parser,
  text: Str,
  shown: Str,
  amount: Amount,
) {
  require Parser(region) == parser, parser.classify(text) == :complete(amount)
  require shown.char_list() == without_direction_marks(text.char_list())
  claim parser.classify(shown) == :complete(amount)

  conventions.meaning_is_shown(region, parser.grammar, text.char_list(), amount)
  if parser.classify(shown) is :complete(other) { no_other_meaning(parser, shown, other, amount) }
}

// Fields

// A field gives just the amounts that the conventions alone read, and that are within its limits.
pub proof fn limits_only_refuse(
  parser: Parser,
  units: [Limits],
  limited: Field,
  text: Str,
  amount: Amount,
) {
  require Field(parser, units) == limited

  claim (limited.classify(text) == :complete(amount))
    == (parser.classify(text) == :complete(amount)
      and limits.is_within(units, amount.unit, number.value_of(amount.number)))
}

// Nobody who is partway through an amount that a field takes is told that it's wrong.
pub proof fn no_prefix_is_wrong_in_field(limited: Field, typed: Str, finished: Str) {
  require finished.starts_with(typed), limited.classify(finished) is :complete(_)
  claim limited.classify(typed) is not :wrong(_)

  field.prefix_begins_field(limited.rules, typed.char_list(), finished.char_list())
}

// What a form stores is within its limits too. Counted in cents or any other units, an amount that
// a field gives is never less than the least, or more than the greatest.
pub proof fn counted_amount_is_within(
  parser: Parser,
  units: [Limits],
  limited: Field,
  text: Str,
  amount: Amount,
  listed: Limits,
  places: Size,
) {
  require Field(parser, units) == limited, limited.classify(text) == :complete(amount)
  require units.has(listed), listed.unit == amount.unit

  claim if amount.number.to_units(places) is some(count)
      and listed.least is some(least)
      and least.to_units(places) is some(fewest) {
    count >= fewest
  }

  claim if amount.number.to_units(places) is some(count)
      and listed.greatest is some(greatest)
      and greatest.to_units(places) is some(most) {
    count <= most
  }

  limits_only_refuse(parser, units, limited, text, amount)
  if amount.number.to_units(places) is some(count) {
    if listed.least is some(least) and least.to_units(places) is some(fewest) {
      number.counts_keep_order(amount.number, count, least, fewest, places)
    }
  }
}
