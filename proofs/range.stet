// Shows that a number can be finished within a range just when its digits so far, followed by some
// allowed count of whole digits, are between those of the bottom and the top.

part of range

spec fn Range.allows_places(self, places: Int) -> Bool { places <= (@most_places else places) }

// Whether `units` is what some number in the range starts with, as far as that many places.
spec fn Range.surrounds(self, units: Int, places: Int) -> Bool {
  @bottom.floor(places) <= units
    and (@top is none or (@top is some(top) and units <= top.floor(places)))
}

// Whether a number that has begun this way can end up in the range, with `more` whole digits.
spec fn Range.is_ahead_by(
  self,
  notation: Notation,
  place: Place,
  units: Int,
  places: Int,
  needs_punctuation: Bool,
  more: Int,
) -> Bool {
  @allows_places(if place is :after_mark { 1 } else { places })
    and notation.can_add(place, more, needs_punctuation and not @allows_places(1))
    and @surrounds(units, places - more)
}

spec fn Range.is_ahead(
  self,
  notation: Notation,
  place: Place,
  units: Int,
  places: Int,
  needs_punctuation: Bool,
) -> Bool {
  any more: Count {
    @is_ahead_by(notation, place, units, places, needs_punctuation, more.digits)
  }
}

spec fn Range.follows_by(
  self,
  notation: Notation,
  chars: [Char],
  needs_punctuation: Bool,
  more: Int,
) -> Bool {
  notation.place_after(chars) is some(place)
    and @is_ahead_by(
      notation,
      place,
      notation.units_in(chars),
      notation.places_in(chars),
      needs_punctuation,
      more,
    )
}

proof fn rounding_loses_nothing(
  least: Magnitude,
  bottom: Magnitude,
  top: Magnitude?,
  most_places: Int?,
) {
  require if most_places is some(most) {
    bottom.is_exactly(least.ceiling(most), most)
  } else {
    bottom == least
  }

  claim every value: Value {
    is_between(least, top, most_places, value.units, value.places)
      == is_between(bottom, top, most_places, value.units, value.places)
  } by {
    if most_places is some(most) and value.places <= most {
      ceilings_agree(least, bottom, most, value.places)
    }
  }

  claim every value: Value {
    if top is some(bound) and is_between(bottom, top, most_places, value.units, value.places) {
      bottom.floor(bottom.places()) <= bound.floor(bottom.places())
    }
  } by {
    if top is some(bound) and bottom.ceiling(value.places) <= bound.floor(value.places) {
      order_holds(bottom, bound, value.places, bottom.places())
    }
  }
}

proof fn fewer_fall_short(bottom: Magnitude, units: Int, places: Int, wanted: Int) {
  require wanted == 0 or bottom.floor(places - wanted + 1) > units
  claim every more: Count {
    if 0 <= more.digits < wanted { bottom.floor(places - more.digits) > units }
  }
}

proof fn fewest_decide(
  range: Range,
  notation: Notation,
  place: Place,
  units: Int,
  places: Int,
  needs_punctuation: Bool,
  wanted: Int,
  fewest: Int,
) {
  spec must_group = needs_punctuation and not range.allows_places(1)

  require range.allows_places(if place is :after_mark { 1 } else { places })
  require wanted <= fewest,
    range.bottom.floor(places - wanted) <= units,
    notation.can_add(place, fewest, must_group)
  require every more: Count {
    if range.is_ahead_by(notation, place, units, places, needs_punctuation, more.digits) {
      more.digits >= fewest
    }
  }

  claim range.is_ahead(notation, place, units, places, needs_punctuation)
    == (range.top is none or (range.top is some(top) and units <= top.floor(places - fewest)))

  floor_grows(range.bottom, places - fewest, places - wanted)
  if not range.surrounds(units, places - fewest) and range.top is some(top) {
    prove every more: Count {
      not range.is_ahead_by(notation, place, units, places, needs_punctuation, more.digits)
    } by {
      if more.digits >= fewest { floor_grows(top, places - more.digits, places - fewest) }
    }
  }
}

proof fn digit_can_go(range: Range, units: Int, digit: Int, places: Int) {
  require 0 <= digit <= 9, range.surrounds(10 * units + digit, places + 1)
  claim range.surrounds(units, places)
}

// Returns the least digit that keeps the number from falling below the bottom.
spec fn Range.next_digit(self, units: Int, places: Int) -> Int {
  max(0, @bottom.floor(places + 1) - 10 * units)
}

proof fn digit_can_come(range: Range, units: Int, places: Int) {
  require range.surrounds(units, places)

  spec digit = range.next_digit(units, places)
  claim 0 <= digit <= 9 and range.surrounds(10 * units + digit, places + 1)

  if range.top is some(top) {
    order_holds(range.bottom, top, range.bottom.places(), places + 1)
  }
}

proof fn step_back(
  range: Range,
  notation: Notation,
  chars: [Char],
  c: Char,
  needs_punctuation: Bool,
  more: Int,
) {
  require chars.size > 0, range.follows_by(notation, chars + [c], needs_punctuation, more)

  spec is_whole_digit =
    notation.digits.has(c) and notation.place_after(chars + [c]) is not some(:fraction)
  claim range.follows_by(
    notation,
    chars,
    needs_punctuation,
    if is_whole_digit { more + 1 } else { more },
  )

  digit_is_added(notation, chars, c)
  if notation.place_after(chars) is some(place)
      and notation.place_after(chars + [c]) is some(next) {
    place_is_known(notation, chars, place)
    room_was_there(notation, place, c, next, more, needs_punctuation and not range.allows_places(1))
    if notation.digits.find(c) is some(digit) {
      digit_can_go(
        range,
        notation.units_in(chars),
        digit,
        notation.places_in(chars + [c]) - more - 1,
      )
    }
  }
}

// Whatever begins a number in the range has the range ahead of it.
proof fn prefix_follows(
  range: Range,
  notation: Notation,
  chars: [Char],
  size: Int,
  needs_punctuation: Bool,
  more: Int,
) {
  require 0 < size <= chars.size, range.follows_by(notation, chars, needs_punctuation, more)
  claim range.follows(notation, chars[..size], needs_punctuation)
  decreases chars.size

  if size < chars.size {
    rest = chars[..chars.size - 1]
    c = chars[chars.size - 1]
    step_back(range, notation, rest, c, needs_punctuation, more)
    is_whole_digit = notation.digits.has(c) and notation.place_after(chars) is not some(:fraction)
    prefix_follows(
      range,
      notation,
      rest,
      size,
      needs_punctuation,
      if is_whole_digit { more + 1 } else { more },
    )
  }
}

spec fn Range.follows(self, notation: Notation, chars: [Char], needs_punctuation: Bool) -> Bool {
  notation.place_after(chars) is some(place)
    and @is_ahead(
      notation,
      place,
      notation.units_in(chars),
      notation.places_in(chars),
      needs_punctuation,
    )
}

pub proof fn prefix_of_taken(
  range: Range,
  notation: Notation,
  chars: [Char],
  number: [Char],
  needs_punctuation: Bool,
) {
  require chars.is_prefix_of(number), range.takes(notation, number, needs_punctuation)
  claim range.begins(notation, chars, needs_punctuation)

  ending = Ending { chars: number[chars.size..] }
  prove chars + ending.chars == number
}

proof fn shorter_begins(
  range: Range,
  notation: Notation,
  chars: [Char],
  longer: [Char],
  needs_punctuation: Bool,
) {
  require chars.is_prefix_of(longer), range.begins(notation, longer, needs_punctuation)
  claim range.begins(notation, chars, needs_punctuation)

  prove every ending: Ending {
    if range.takes(notation, longer + ending.chars, needs_punctuation) {
      range.begins(notation, chars, needs_punctuation)
    }
  } by {
    prefix_of_taken(range, notation, chars, longer + ending.chars, needs_punctuation)
  }
}

// Returns what to type next, on the way to a number with `more` whole digits and then a fraction.
spec fn Range.next_char(
  self,
  notation: Notation,
  chars: [Char],
  needs_punctuation: Bool,
  more: Int,
) -> Char {
  place = notation.place_after(chars) else return notation.mark
  if more == 0 and place is not :after_mark | :fraction { return notation.mark }
  if notation.needs_separator(place, more, needs_punctuation and not @allows_places(1)) {
    return notation.separators.first() else notation.mark
  }

  notation.digits.get(@next_digit(notation.units_in(chars), notation.places_in(chars) - more))
    else notation.mark
}

// The work that's left, in which a separator or a mark counts as half a digit.
spec fn steps_left(notation: Notation, chars: [Char], more: Int, all_places: Int) -> Int {
  is_punctuated = notation.place_after(chars) is some(:group(0) | :after_mark)
  2 * (more + all_places - notation.places_in(chars)) + if is_punctuated { 0 } else { 1 }
}

proof fn step_forward(
  range: Range,
  notation: Notation,
  chars: [Char],
  needs_punctuation: Bool,
  more: Int,
  all_places: Int,
) {
  require chars.size > 0, range.follows_by(notation, chars, needs_punctuation, more)
  require notation.places_in(chars) <= all_places, range.allows_places(all_places)
  require more > 0 or notation.places_in(chars) < all_places

  spec c = range.next_char(notation, chars, needs_punctuation, more)
  spec left = if more > 0 and notation.digits.has(c) { more - 1 } else { more }
  claim range.follows_by(notation, chars + [c], needs_punctuation, left)
  claim notation.places_in(chars + [c]) <= all_places
  claim 0
    <= steps_left(notation, chars + [c], left, all_places)
    < steps_left(notation, chars, more, all_places)

  one_more_step(notation, chars, c)
  digit_is_added(notation, chars, c)
  digit_can_come(range, notation.units_in(chars), notation.places_in(chars) - more)
  digit = range.next_digit(notation.units_in(chars), notation.places_in(chars) - more)
  prove notation.digits.find(notation.digits[digit]) == digit
  must_group = needs_punctuation and not range.allows_places(1)
  if notation.place_after(chars) is some(place) {
    place_is_known(notation, chars, place)
    if more > 0 {
      room_is_used(notation, place, more, must_group, notation.digits[digit])
    } else if place is not :after_mark {
      finished_place(notation, place, must_group)
    }
  }
}

// If the range is ahead, then typing `more` whole digits and then `all_places` places reaches it.
proof fn range_is_reached(
  range: Range,
  notation: Notation,
  chars: [Char],
  needs_punctuation: Bool,
  more: Int,
  all_places: Int,
) {
  require chars.size > 0, range.follows_by(notation, chars, needs_punctuation, more)
  require notation.places_in(chars) <= all_places, range.allows_places(all_places)
  require range.bottom.is_exact_at(all_places), all_places > 0 or not range.allows_places(1)
  claim range.begins(notation, chars, needs_punctuation)
  decreases steps_left(notation, chars, more, all_places)

  if more > 0 or notation.places_in(chars) < all_places {
    c = range.next_char(notation, chars, needs_punctuation, more)
    step_forward(range, notation, chars, needs_punctuation, more, all_places)
    left = if more > 0 and notation.digits.has(c) { more - 1 } else { more }
    range_is_reached(range, notation, chars + [c], needs_punctuation, left, all_places)
    shorter_begins(range, notation, chars, chars + [c], needs_punctuation)
  } else if notation.place_after(chars) is some(place) {
    place_is_known(notation, chars, place)
    steps_accept_numbers(notation, chars)
    prefix_of_taken(range, notation, chars, chars, needs_punctuation)
  }
}

proof fn followed_by_begins(
  range: Range,
  notation: Notation,
  chars: [Char],
  needs_punctuation: Bool,
  more: Int,
) {
  require chars.size > 0, range.follows_by(notation, chars, needs_punctuation, more)
  claim range.begins(notation, chars, needs_punctuation)

  if notation.place_after(chars) is some(place) { place_is_known(notation, chars, place) }
  all_places = range.most_places else max(1, max(notation.places_in(chars), range.bottom.places()))
  range_is_reached(range, notation, chars, needs_punctuation, more, all_places)
}

proof fn following_is_beginning(
  range: Range,
  notation: Notation,
  chars: [Char],
  needs_punctuation: Bool,
) {
  require chars.size > 0
  claim range.follows(notation, chars, needs_punctuation)
    == range.begins(notation, chars, needs_punctuation)

  prove every more: Count {
    if range.follows_by(notation, chars, needs_punctuation, more.digits) {
      range.begins(notation, chars, needs_punctuation)
    }
  } by {
    followed_by_begins(range, notation, chars, needs_punctuation, more.digits)
  }

  prove every ending: Ending {
    if range.takes(notation, chars + ending.chars, needs_punctuation) {
      range.follows(notation, chars, needs_punctuation)
    }
  } by {
    prefix_follows(range, notation, chars + ending.chars, chars.size, needs_punctuation, 0)
  }
}

proof fn progress_decides(goals: [Goal], notation: Notation, chars: [Char], size: Int) {
  require 0 < size <= chars.size
  claim every goal in goals {
    goal.range.follows(notation, chars[..size], goal.needs_punctuation)
      == goal.begins(notation, chars[..size])
  } by {
    following_is_beginning(goal.range, notation, chars[..size], goal.needs_punctuation)
  }

  claim every goal in goals {
    every k in size..=chars.size {
      if goal.begins(notation, chars[..k]) { goal.begins(notation, chars[..size]) }
    }
  }
}

// Every range has a number that starts with a zero, which can follow any opening.
pub proof fn zero_begins(range: Range, notation: Notation) {
  claim range.begins(notation, [notation.digits[0]], false)

  zero = notation.digits[0]
  digit_is_added(notation, [], zero)
  followed_by_begins(range, notation, [zero], false, max(0, range.bottom.point))
}
