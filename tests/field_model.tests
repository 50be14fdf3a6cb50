// Compares fields with a plain model, on all that can be typed in a few keystrokes. The model reads
// a text with the parser, and checks its limits in whole numbers.

import amounts {
  Amount, Conventions, Currency, Field, Grouping, Limits, Number, Parser, PercentSign,
}
import ./helpers { Digit, between, number_of }

// The space is both a separator and a blank, and "$.5" has two readings.
fn small_parser(size: Int, last_size: Int, dashes: [Text] = []) -> Parser {
  Parser(Conventions {
    decimal_mark: '.',
    grouping: Grouping { separators: [' '], size, last_size },
    negatives: [:before("-"), :after("-")],
    plus_signs: [],
    currencies: ["$", "$."].map(symbol => Currency { symbol, code: "USD", side: :before }),
    percent_signs: [PercentSign {}],
    dashes,
  })
}

type World { parser: Parser, units: List<Limits>, field: Field }

fn World.new(take parser: Parser, take units: List<Limits>) -> World {
  World { field: Field(parser, units), parser, units }
}

fn billionths(number: Number) -> Int { number.to_units(9) else panic("{number} is too long") }

fn World.taken(self, text: Str) -> Amount? {
  :complete(amount) = @parser.classify(text) else return none
  limits = try @units.first_where(each => each.unit == amount.unit)
  number = amount.number
  if limits.most_places is some(most) and number.fraction.size > most { return none }
  if limits.least is some(least) {
    if billionths(number) < billionths(least) or (number.is_negative and billionths(least) >= 0) {
      return none
    }
  }

  if limits.greatest is some(greatest) and billionths(number) > billionths(greatest) { return none }
  amount
}

// Looks for an ending that the model takes. The field only says where to look.
fn World.can_finish(self, text: Str, keystrokes: Int = 9) -> Bool {
  if @taken(text) is not none { return true }

  keystrokes > 0 and "%-$.123456789 0".chars.any(key => {
    @field.classify("{text}{key}") is not :wrong(_) and @can_finish("{text}{key}", keystrokes - 1)
  })
}

// Checks the text and all that can follow it, for as long as the conventions allow. `first_wrong`
// is where the field called an earlier part of it wrong.
fn World.explore(self, text: Str, first_wrong: Int?, keystrokes: Int) {
  verdict = @field.classify(text)
  var wrong_at: Int? = none
  match verdict {
    :complete(amount) => expect (text, @taken(text)) == (text, some(amount))
    :possible => expect (text, @taken(text) is none, @can_finish(text)) == (text, true, true)
    :wrong(mistake) => {
      expect (text, @taken(text) is none, mistake.index)
        == (text, true, first_wrong else text.size - 1)
      wrong_at = mistake.index
    }
  }

  expect first_wrong is none or wrong_at == first_wrong
  if keystrokes == 0 or @parser.classify(text) is :wrong(_) { return }
  for key in "019. -$%\t".chars { @explore("{text}{key}", wrong_at, keystrokes - 1) }
}

fn World.explore_from(self, text: Str, keystrokes: Int) {
  first_wrong = List
    .filled_by(text.size, at => at)
    .find_where(at => @field.classify(text[..at + 1]) is :wrong(_))
  @explore(text, first_wrong, keystrokes)
}

fn sample_limits() -> List<List<Limits>> {
  [
    [between(:plain, 1, "9.95", "100.09")],
    [between(:plain, 0, "-19", "1"), between(:percent, none, "0.09", "0.1")],
    [
      between(:currency("USD"), 0, "900", "1099"),
      Limits { unit: :percent, greatest: Number("-10") },
    ],
    [
      between(:currency("USD"), 2, "-1.001", "-0.001"),
      Limits { unit: :plain, least: Number("110") },
    ],
    [Limits { unit: :currency("USD"), most_places: 0, least: Number("0") }],
    [between(:currency("USD"), 0, "-99", "9")],
  ]
}

test "a field agrees with the model on every short text" {
  set_time_limit(120s)
  (size, last_size) = each((1, 2), (2, 1))
  world = World(small_parser(size, last_size), each(sample_limits()))
  world.explore_from("", 6)
  world.explore_from("$.", 5)
}

test "a field agrees with the model where a dash is listed" {
  set_time_limit(120s)
  dashes = each<List<Text>>(["-"], ["--"], ["-", "--"])
  world = World(small_parser(1, 2, dashes), each(sample_limits()))
  world.explore_from("", 5)
  world.explore_from("$.", 5)
  for text in ["10.", "$999.", "$.999", "$.9 99"] { world.explore_from(text, 4) }
}

type GroupSize = Int where 1 <= it <= 3
type Few = List<Digit> where it.size <= 3
type Drawn { is_negative: Bool, first: Digit, whole: Few, fraction: Few }

test "a field agrees with the model near generated bounds" (
  a: Drawn,
  b: Drawn,
  most_places: GroupSize?,
  size: GroupSize,
  last_size: GroupSize,
) {
  set_time_limit(120s)
  bounds = [a, b]
    .map(drawn => number_of(drawn.is_negative, [drawn.first] + drawn.whole, drawn.fraction))
    .sorted_by(billionths)
  limits = Limits {
    unit: :plain,
    most_places: most_places.map(most => most - 1),
    least: bounds[0],
    greatest: bounds[1],
  }

  dashes = each(List<Text>(), ["-"])
  world = World(small_parser(size, last_size, dashes), [limits]) catch _ {
    // Then the first number at or above the least, with so few places, is past the greatest.
    step = Int(10).pow(9 - (limits.most_places else 9))
    expect billionths(bounds[0]).ceil_div(step) * step > billionths(bounds[1])
    return
  }

  expect world.can_finish("")
  for bound in bounds {
    text = "{bound}"
    for count in 1..=text.size { world.explore_from(text[..count], 2) }
  }
}
