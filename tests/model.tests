// Compares the parser with a plain model, on all that can be typed in a few keystrokes.

import amounts { Amount, Conventions, Currency, Grouping, Number, Parser, PercentSign, Unit }

// Groups are short, so that a few keys reach all of their rules. The space is both a separator and
// a blank, and the symbol "r." ends with the decimal mark.
fn small_world(dashes: [Text]) -> Parser {
  Parser(Conventions {
    decimal_mark: '.',
    grouping: Grouping { separators: [',', ' '], size: 1, last_size: 2 },
    negatives: [:before("-"), :after("-"), :parentheses],
    plus_signs: [],
    currencies: [Currency { symbol: "r.", code: "R" }],
    percent_signs: [PercentSign {}],
    dashes,
  })
}

const keys = "01., -()r%\t"

// Returns every meaning that the text has in the small world.
fn meanings(text: Str, dashes: [Text]) -> Set<Amount> {
  // A tab can come before or after everything else, but never in between.
  if text.trim().has('\t') { return Set() }

  // The point of "r .5" is as likely to be a decimal mark as the end of the symbol.
  parts = text.split_text(" .")
  if parts.size > 1 and parts[0].trim().ends_with("r") and parts[1].get(0) is some('0' | '1') {
    return Set()
  }

  signs: List<(Str, Str)> = [("", ""), ("-", ""), ("", "-"), ("(", ")")]
  symbols: List<((Str, Str), Unit)> = [
    (("", ""), :plain),
    (("r.", ""), :currency("R")),
    (("", "r."), :currency("R")),
    (("", "%"), :percent),
  ]

  var found = Set<Amount>()
  for sign in signs {
    for (symbol, unit) in symbols {
      for (outer, inner) in [(sign, symbol), (symbol, sign)] {
        inside = unwrapped(text, outer) else continue
        core = unwrapped(inside, inner) else continue
        opening = outer.0 + inner.0
        if core.starts_with(".") and opening.ends_with("r.") { continue }
        if core.starts_with(".") and opening.ends_with("-") and not dashes.is_empty() { continue }

        // What comes next after a dash can't begin with "-" or a listed dash.
        closing = inner.1 + outer.1
        is_stroke_next = closing.starts_with("-") or dashes.any(dash => closing.starts_with(dash))
        if is_stroke_next and dashes.any(dash => core.ends_with(".{dash}")) { continue }

        number = plain_number(core, sign != ("", ""), dashes) else continue
        found.add(Amount { number, unit })
      }
    }
  }

  found
}

// Takes a pair of affixes off the ends of the text, along with any spaces in or around them.
fn unwrapped(text: Str, affixes: (Str, Str)) -> Str? {
  var rest = text.trim()
  for c in affixes.0.chars { rest = (try rest.strip_prefix("{c}")).trim() }
  for c in affixes.1.char_list().reversed() { rest = (try rest.strip_suffix("{c}")).trim() }
  rest
}

fn plain_number(text: Str, is_negative: Bool, dashes: [Text]) -> Number? {
  (front, back) = text.cut('.')
  if dashes.any(dash => back == dash[..]) { return plain_number(front, is_negative, []) }
  if text == "" or back == "" { return none }

  groups = front.split_text(if front.has(',') { "," } else { " " })
  if groups.size > 1 {
    sizes = groups.map(group => group.size)
    if sizes != List.filled(groups.size - 1, 1) + [2] or front.starts_with("0") { return none }
  }

  whole = groups.join("")
  fraction = back else ""
  if not (whole + fraction).bytes.all(byte => byte.is_digit()) { return none }
  Number { is_negative, whole, fraction }
}

fn can_be_finished(text: Str, dashes: [Text]) -> Bool {
  ["", "1", "11", ".1", " 1", ". 1", "-"].any(digits => ["", ")", ".", ".)"].any(closing => {
    not meanings("{text}{digits}{closing}", dashes).is_empty()
  }))
}

// Checks the text, and all that can follow it until the first mistake or the last keystroke.
fn explore(parser: Parser, dashes: [Text], text: Str, keystrokes: Int) {
  match parser.classify(text) {
    :complete(amount) => expect (text, meanings(text, dashes).keys()) == (text, [amount])
    :possible =>
      expect (text, meanings(text, dashes).size, can_be_finished(text, dashes)) == (text, 0, true)
    :wrong(mistake) => {
      expect (text, mistake.index, can_be_finished(text, dashes)) == (text, text.size - 1, false)
      return
    }
  }

  if keystrokes == 0 { return }
  for key in keys.chars { explore(parser, dashes, "{text}{key}", keystrokes - 1) }
}

test "the parser agrees with the model on every short text" {
  set_time_limit(120s)
  explore(small_world([]), [], each(keys.char_list().map(key => "{key}")), 6)
}

test "the parser agrees with the model where a longer text goes on" {
  set_time_limit(120s)
  explore(small_world([]), [], each("1,1,1", "(r.1 1", "-1 1 11", "(1,11.0"), 4)
}

// "-" is also a minus after the number, and "r" is also the start of a symbol.
const dash_lists: List<List<Text>> = [["-"], ["--", "r"], ["-", "--"]]

test "the parser agrees with the model where dashes are listed" {
  set_time_limit(120s)
  dashes = each(dash_lists)
  parser = small_world(dashes)
  explore(parser, dashes, "", 6)
  for text in ["1,11.", "(r.1 11", "(0.", "-r.1."] { explore(parser, dashes, text, 5) }
}
