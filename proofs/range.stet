// Shows that a number can be finished within a range just when its digits so far, followed by some
// allowed count of whole digits, are between those of the bottom and the top.

part of range

spec fn Range.allows_places(self, places: Int) -> Bool { places <= (@most_places else places) }

// Whether `units` is what some number in the range starts with, as far as that many places.
spec fn Range.surrounds(self, units: Int, places: Int) -> Bool {
  @bottom.floor(places) <= units
    and (@top is none or (@top is some(top) and units <= top.floor(places)))
}

// If it can't have a fraction, the only punctuation that a number can have is a separator.
spec fn Goal.must_group(self) -> Bool { @needs_punctuation and not @range.allows_places(1) }

// Whether a number that has begun this way can end up in the range, with `more` whole digits.
spec fn Goal.is_ahead_by(
  self,
  notation: Notation,
  place: Place,
  units: Int,
  places: Int,
  more: Int,
) -> Bool {
  @range.allows_places(if place is :after_mark { 1 } else { places })
    and notation.can_add(place, more, @must_group())
    and @range.surrounds(units, places - more)
}

spec fn Goal.is_ahead(self, notation: Notation, place: Place, units: Int, places: Int) -> Bool {
  any more: Count { @is_ahead_by(notation, place, units, places, more.digits) }
}

spec fn Goal.follows_by(self, notation: Notation, chars: [Char], more: Int) -> Bool {
  notation.place_after(chars) is some(place)
    and @is_ahead_by(notation, place, notation.units_in(chars), notation.places_in(chars), more)
}

proof fn rounding_loses_nothing(
  least: Magnitude,
  bottom: Magnitude,
  top: Magnitude?,
  most_places: Int?,
) {
  require if most_places is some(most) {
    bottom.is_exactly(least.ceiling(most), most)
  } else {
    bottom == least
  }

  claim every value: Value {
    is_between(least, top, most_places, value.units, value.places)
      == is_between(bottom, top, most_places, value.units, value.places)
  } by {
    if most_places is some(most) and value.places <= most {
      ceilings_agree(least, bottom, most, value.places)
    }
  }

  claim every value: Value {
    if top is some(bound) and is_between(bottom, top, most_places, value.units, value.places) {
      bottom.floor(bottom.places()) <= bound.floor(bottom.places())
    }
  } by {
    if top is some(bound) and bottom.ceiling(value.places) <= bound.floor(value.places) {
      order_holds(bottom, bound, value.places, bottom.places())
    }
  }
}

proof fn fewer_fall_short(bottom: Magnitude, units: Int, places: Int, wanted: Int) {
  require wanted == 0 or bottom.floor(places - wanted + 1) > units
  claim every more: Count {
    if 0 <= more.digits < wanted { bottom.floor(places - more.digits) > units }
  }
}

proof fn fewest_decide(
  goal: Goal,
  notation: Notation,
  place: Place,
  units: Int,
  places: Int,
  wanted: Int,
  fewest: Int,
) {
  spec must_group = goal.must_group()

  require goal.range.allows_places(if place is :after_mark { 1 } else { places })
  require wanted <= fewest,
    goal.range.bottom.floor(places - wanted) <= units,
    notation.can_add(place, fewest, must_group)
  require every more: Count {
    if goal.is_ahead_by(notation, place, units, places, more.digits) { more.digits >= fewest }
  }

  claim goal.is_ahead(notation, place, units, places)
    == (goal.range.top is none
      or (goal.range.top is some(top) and units <= top.floor(places - fewest)))

  floor_grows(goal.range.bottom, places - fewest, places - wanted)
  if not goal.range.surrounds(units, places - fewest) and goal.range.top is some(top) {
    prove every more: Count {
      not goal.is_ahead_by(notation, place, units, places, more.digits)
    } by {
      if more.digits >= fewest { floor_grows(top, places - more.digits, places - fewest) }
    }
  }
}

proof fn digit_can_go(range: Range, units: Int, digit: Int, places: Int) {
  require 0 <= digit <= 9, range.surrounds(10 * units + digit, places + 1)
  claim range.surrounds(units, places)
}

// Returns the least digit that keeps the number from falling below the bottom.
spec fn Range.next_digit(self, units: Int, places: Int) -> Int {
  max(0, @bottom.floor(places + 1) - 10 * units)
}

proof fn digit_can_come(range: Range, units: Int, places: Int) {
  require range.surrounds(units, places)

  spec digit = range.next_digit(units, places)
  claim 0 <= digit <= 9 and range.surrounds(10 * units + digit, places + 1)

  if range.top is some(top) {
    order_holds(range.bottom, top, range.bottom.places(), places + 1)
  }
}

proof fn step_back(goal: Goal, notation: Notation, chars: [Char], c: Char, more: Int) {
  require chars.size > 0, goal.follows_by(notation, chars + [c], more)

  spec is_whole_digit =
    notation.digits.has(c) and notation.place_after(chars + [c]) is not some(:fraction)
  claim goal.follows_by(notation, chars, if is_whole_digit { more + 1 } else { more })

  digit_is_added(notation, chars, c)
  if notation.place_after(chars) is some(place)
      and notation.place_after(chars + [c]) is some(next) {
    place_is_known(notation, chars, place)
    room_was_there(notation, place, c, next, more, goal.must_group())
    if notation.digits.find(c) is some(digit) {
      digit_can_go(
        goal.range,
        notation.units_in(chars),
        digit,
        notation.places_in(chars + [c]) - more - 1,
      )
    }
  }
}

// Whatever begins a number in the range has the range ahead of it.
proof fn prefix_follows(goal: Goal, notation: Notation, chars: [Char], size: Int, more: Int) {
  require 0 < size <= chars.size, goal.follows_by(notation, chars, more)
  claim goal.follows(notation, chars[..size])
  decreases chars.size

  if size < chars.size {
    rest = chars[..chars.size - 1]
    c = chars[chars.size - 1]
    step_back(goal, notation, rest, c, more)
    is_whole_digit = notation.digits.has(c) and notation.place_after(chars) is not some(:fraction)
    prefix_follows(goal, notation, rest, size, if is_whole_digit { more + 1 } else { more })
  }
}

spec fn Goal.follows(self, notation: Notation, chars: [Char]) -> Bool {
  notation.place_after(chars) is some(place)
    and @is_ahead(notation, place, notation.units_in(chars), notation.places_in(chars))
}

pub proof fn prefix_of_taken(goal: Goal, notation: Notation, chars: [Char], number: [Char]) {
  require chars.is_prefix_of(number), goal.takes(notation, number)
  claim goal.begins(notation, chars)

  ending = Ending { chars: number[chars.size..] }
  prove chars + ending.chars == number
}

proof fn shorter_begins(goal: Goal, notation: Notation, chars: [Char], longer: [Char]) {
  require chars.is_prefix_of(longer), goal.begins(notation, longer)
  claim goal.begins(notation, chars)

  prove every ending: Ending {
    if goal.takes(notation, longer + ending.chars) { goal.begins(notation, chars) }
  } by {
    prefix_of_taken(goal, notation, chars, longer + ending.chars)
  }
}

// Returns what to type next, on the way to a number with `more` whole digits and then a fraction.
spec fn Goal.next_char(self, notation: Notation, chars: [Char], more: Int) -> Char {
  place = notation.place_after(chars) else return notation.mark
  if more == 0 and place is not :after_mark | :fraction { return notation.mark }
  if notation.needs_separator(place, more, @must_group()) {
    return notation.separators.first() else notation.mark
  }

  notation.digits.get(@range.next_digit(notation.units_in(chars), notation.places_in(chars) - more))
    else notation.mark
}

// The work that's left, in which a separator or a mark counts as half a digit.
spec fn steps_left(notation: Notation, chars: [Char], more: Int, all_places: Int) -> Int {
  is_punctuated = notation.place_after(chars) is some(:group(0) | :after_mark)
  2 * (more + all_places - notation.places_in(chars)) + if is_punctuated { 0 } else { 1 }
}

proof fn step_forward(goal: Goal, notation: Notation, chars: [Char], more: Int, all_places: Int) {
  require chars.size > 0, goal.follows_by(notation, chars, more)
  require notation.places_in(chars) <= all_places, goal.range.allows_places(all_places)
  require more > 0 or notation.places_in(chars) < all_places

  spec c = goal.next_char(notation, chars, more)
  spec left = if more > 0 and notation.digits.has(c) { more - 1 } else { more }
  claim goal.follows_by(notation, chars + [c], left)
  claim notation.places_in(chars + [c]) <= all_places
  claim 0
    <= steps_left(notation, chars + [c], left, all_places)
    < steps_left(notation, chars, more, all_places)

  one_more_step(notation, chars, c)
  digit_is_added(notation, chars, c)
  digit_can_come(goal.range, notation.units_in(chars), notation.places_in(chars) - more)
  digit = goal.range.next_digit(notation.units_in(chars), notation.places_in(chars) - more)
  prove notation.digits.find(notation.digits[digit]) == digit
  must_group = goal.must_group()
  if notation.place_after(chars) is some(place) {
    place_is_known(notation, chars, place)
    if more > 0 {
      room_is_used(notation, place, more, must_group, notation.digits[digit])
    } else if place is not :after_mark {
      finished_place(notation, place, must_group)
    }
  }
}

// If the range is ahead, then typing `more` whole digits and then `all_places` places reaches it.
proof fn range_is_reached(
  goal: Goal,
  notation: Notation,
  chars: [Char],
  more: Int,
  all_places: Int,
) {
  require chars.size > 0, goal.follows_by(notation, chars, more)
  require notation.places_in(chars) <= all_places, goal.range.allows_places(all_places)
  require goal.range.bottom.is_exact_at(all_places),
    all_places > 0 or not goal.range.allows_places(1)
  claim goal.begins(notation, chars)
  decreases steps_left(notation, chars, more, all_places)

  if more > 0 or notation.places_in(chars) < all_places {
    c = goal.next_char(notation, chars, more)
    step_forward(goal, notation, chars, more, all_places)
    left = if more > 0 and notation.digits.has(c) { more - 1 } else { more }
    range_is_reached(goal, notation, chars + [c], left, all_places)
    shorter_begins(goal, notation, chars, chars + [c])
  } else if notation.place_after(chars) is some(place) {
    place_is_known(notation, chars, place)
    steps_accept_numbers(notation, chars)
    prefix_of_taken(goal, notation, chars, chars)
  }
}

proof fn followed_by_begins(goal: Goal, notation: Notation, chars: [Char], more: Int) {
  require chars.size > 0, goal.follows_by(notation, chars, more)
  claim goal.begins(notation, chars)

  if notation.place_after(chars) is some(place) { place_is_known(notation, chars, place) }
  all_places =
    goal.range.most_places else max(1, max(notation.places_in(chars), goal.range.bottom.places()))
  range_is_reached(goal, notation, chars, more, all_places)
}

proof fn following_is_beginning(goal: Goal, notation: Notation, chars: [Char]) {
  require chars.size > 0
  claim goal.follows(notation, chars) == goal.begins(notation, chars)

  prove every more: Count {
    if goal.follows_by(notation, chars, more.digits) { goal.begins(notation, chars) }
  } by {
    followed_by_begins(goal, notation, chars, more.digits)
  }

  prove every ending: Ending {
    if goal.takes(notation, chars + ending.chars) { goal.follows(notation, chars) }
  } by {
    prefix_follows(goal, notation, chars + ending.chars, chars.size, 0)
  }
}

proof fn progress_decides(goals: [Goal], notation: Notation, chars: [Char], size: Int) {
  require 0 < size <= chars.size
  claim every goal in goals {
    goal.follows(notation, chars[..size]) == goal.begins(notation, chars[..size])
  } by {
    following_is_beginning(goal, notation, chars[..size])
  }

  claim every goal in goals {
    every k in size..=chars.size {
      if goal.begins(notation, chars[..k]) { goal.begins(notation, chars[..size]) }
    }
  }
}

// Every range has a number that starts with a zero, which can follow any opening.
pub proof fn zero_begins(goal: Goal, notation: Notation) {
  require not goal.needs_punctuation
  claim goal.begins(notation, [notation.digits[0]])

  zero = notation.digits[0]
  followed_by_begins(goal, notation, [zero], max(0, goal.range.bottom.point))
}
