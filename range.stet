// The numbers that a field takes with one sign and one unit.

import ./magnitude { Magnitude, are_digits, ceilings_agree, floor_grows, order_holds }
import ./grammar { Ending }
import ./notation {
  Count, Notation, Place, Progress, digit_is_added, finished_place, one_more_step, place_is_known,
  room_is_used, room_was_there, steps_accept_numbers,
}
import ./number { Value }

part proofs/range

// The bottom can itself be typed, so a range is never empty.
pub type Range { bottom: Magnitude, top: Magnitude?, most_places: Int? }
  claim if @most_places is some(most) { most >= 0 and @bottom.is_exact_at(most) }
  claim if @top is some(top) {
    @bottom.floor(@bottom.places()) <= top.floor(@bottom.places())
  }

// Whether it has the number whose digits spell `units`, and that has that many places.
pub spec fn Range.contains(self, units: Int, places: Int) -> Bool {
  is_between(@bottom, @top, @most_places, units, places)
}

pub spec fn is_between(
  least: Magnitude,
  top: Magnitude?,
  most_places: Int?,
  units: Int,
  places: Int,
) -> Bool {
  0 <= places <= (most_places else places)
    and least.ceiling(places) <= units
    and (top is none or (top is some(bound) and units <= bound.floor(places)))
}

// Returns none if no number with so few places is between the two.
pub fn Range.between(least: Magnitude, take top: Magnitude?, most_places: Int?) -> Range? {
  claim every value: Value {
    is_between(least, top, most_places, value.units, value.places)
      == (result is some(range) and range.contains(value.units, value.places))
  }

  if most_places is some(most) and most < 0 { return none }

  bottom = if most_places is some(most) { least.rounded_up(most) } else { least }
  proof rounding_loses_nothing(least, bottom, top, most_places)
  if top is some(bound) and bound.is_below(Magnitude.of_digits(bottom.digits), bottom.places()) {
    return none
  }

  Range { bottom, top, most_places }
}

// Whether it has the number with the digits of `units`, and that many places.
pub fn Range.has(self, units: Magnitude, places: Size) -> Bool {
  proved require units.is_exact_at(0)
  claim result == @contains(units.floor(0), places)

  @takes_places(places) and not @bottom.is_above(units, places) and not @ends_below(units, places)
}

fn Range.takes_places(self, places: Int) -> Bool {
  claim result == @allows_places(places)

  @most_places is none or (@most_places is some(most) and places <= most)
}

fn Range.ends_below(self, units: Magnitude, places: i128) -> Bool {
  proved require units.is_exact_at(0)

  @top is some(top) and top.is_below(units, places)
}

// A range that a number could end up in, and whether it then has to be more than just digits.
pub data Goal { range: read Range, needs_punctuation: Bool }

// Whether `chars` is a number that meets the goal.
pub spec fn Goal.takes(self, notation: Notation, chars: [Char]) -> Bool {
  notation.is_number(chars)
    and not (@needs_punctuation and notation.all_digits(chars))
    and @range.contains(notation.units_in(chars), notation.places_in(chars))
}

pub spec fn Goal.begins(self, notation: Notation, chars: [Char]) -> Bool {
  any ending: Ending { @takes(notation, chars + ending.chars) }
}

// Whether a number that has begun this way can be finished so that it meets the goal.
fn Goal.can_finish(self, notation: Notation, place: Place, units: Magnitude, places: Size) -> Bool {
  proved require units.is_exact_at(0), notation.is_real(place)
  claim result == @is_ahead(notation, place, units.floor(0), places)

  if not @range.takes_places(if place is :after_mark { 1 } else { places }) { return false }

  // The whole part has to be long enough to reach the bottom, and then the shortest is the best.
  wanted = @range.bottom.excess_digits(places, units)
  must_group = @needs_punctuation and not @range.takes_places(1)
  proof fewer_fall_short(@range.bottom, units.floor(0), places, wanted)
  more = notation.more_whole_digits(place, wanted, must_group) else return false
  proof fewest_decide(self, notation, place, units.floor(0), places, wanted, more)
  not @range.ends_below(units, places - more)
}

// Returns how many characters are the beginning of a number that meets one of the goals.
pub fn number_reach(goals: [Goal], notation: Notation, chars: [Char]) -> Size {
  claim result <= chars.size
  claim result == 0 or any goal in goals { goal.begins(notation, chars[..result]) }
  claim every goal in goals {
    every k in result + 1..=chars.size { not goal.begins(notation, chars[..k]) }
  }

  // A test can read a whole bound, so this searches by halves instead of testing at each character.
  var reach = 0, progress = Progress {}, too_far = chars.size + 1
  while too_far - reach > 1 {
    invariant 0 <= reach < too_far <= chars.size + 1
      and notation.has_reached(progress, chars[..reach])

    // Some goal can be reached from `reach`, and none from `too_far`.
    invariant reach == 0 or any goal in goals { goal.begins(notation, chars[..reach]) }
    invariant every goal in goals {
      every k in too_far..=chars.size { not goal.begins(notation, chars[..k]) }
    }

    middle = (reach + too_far) / 2
    proof progress_decides(goals, notation, chars, middle)
    if notation.advanced(progress, chars, reach, middle) is some(next)
        and any_can_finish(goals, notation, next) {
      reach = middle
      progress = next
    } else {
      too_far = middle
    }
  }

  reach
}

fn any_can_finish(goals: [Goal], notation: Notation, progress: Progress) -> Bool {
  proved require are_digits(progress.digits), notation.is_real(progress.place)
  claim result == any goal in goals {
    goal.is_ahead(notation, progress.place, value_of_digits(progress.digits, 10), progress.places)
  }

  units = Magnitude.of_digits(progress.digits)
  goals.any(goal => goal.can_finish(notation, progress.place, units, progress.places))
}
