// The numbers that a field takes with one sign and one unit.

import ./magnitude { Magnitude }
import ./notation { Notation, Place, Progress }

// The bottom can itself be typed, so a range is never empty.
pub type Range { bottom: Magnitude, top: Magnitude?, most_places: Int? }

// Returns none if no number with so few places is between the two.
pub fn Range.between(least: Magnitude, take top: Magnitude?, most_places: Int?) -> Range? {
  if most_places is some(most) and most < 0 { return none }

  bottom = if most_places is some(most) { least.rounded_up(most) } else { least }
  if top is some(bound) and bound.is_below(Magnitude.of_digits(bottom.digits), bottom.places()) {
    return none
  }

  Range { bottom, top, most_places }
}

// Whether it has the number with the digits of `units`, and that many places.
pub fn Range.has(self, units: Magnitude, places: Size) -> Bool {
  @takes_places(places) and not @bottom.is_above(units, places) and not @ends_below(units, places)
}

fn Range.takes_places(self, places: Int) -> Bool {
  @most_places is none or (@most_places is some(most) and places <= most)
}

fn Range.ends_below(self, units: Magnitude, places: i128) -> Bool {
  @top is some(top) and top.is_below(units, places)
}

// Whether a number that has begun this way can be finished within the range. If it
// `needs_punctuation`, it can't be left as just digits.
fn Range.can_finish(
  self,
  notation: Notation,
  place: Place,
  units: Magnitude,
  places: Size,
  needs_punctuation: Bool,
) -> Bool {
  if not @takes_places(if place is :after_mark { 1 } else { places }) { return false }

  // The whole part has to be long enough to reach the bottom, and then the shortest is the best.
  wanted = @bottom.excess_digits(places, units)
  must_group = needs_punctuation and not @takes_places(1)
  more = notation.more_whole_digits(place, wanted, must_group) else return false
  not @ends_below(units, places - more)
}

// Returns how many characters are the beginning of a number in one of the ranges.
pub fn number_reach(
  ranges: [read Range],
  notation: Notation,
  chars: [Char],
  needs_punctuation: Bool,
) -> Size {
  // A test can read a whole bound, so this searches by halves instead of testing at each character.
  var reach = 0, progress = Progress {}, too_far = chars.size + 1
  while too_far - reach > 1 {
    middle = (reach + too_far) / 2
    if notation.advanced(progress, chars[reach..middle]) is some(next)
        and any_can_finish(ranges, notation, next, needs_punctuation) {
      reach = middle
      progress = next
    } else {
      too_far = middle
    }
  }

  reach
}

fn any_can_finish(
  ranges: [read Range],
  notation: Notation,
  progress: Progress,
  needs_punctuation: Bool,
) -> Bool {
  units = Magnitude.of_digits(progress.digits)
  ranges.any(
    range => range.can_finish(notation, progress.place, units, progress.places, needs_punctuation)
  )
}
