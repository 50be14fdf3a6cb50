// The numbers that a field takes with one sign and one unit.

import ./magnitude { Magnitude }

// The bottom can itself be typed, so a range is never empty.
pub type Range { bottom: Magnitude, top: Magnitude?, most_places: Int? }

// Returns none if no number with so few places is between the two.
pub fn Range.between(least: Magnitude, take top: Magnitude?, most_places: Int?) -> Range? {
  if most_places is some(most) and most < 0 { return none }

  bottom = if most_places is some(most) { least.rounded_up(most) } else { least }
  if top is some(bound) and bound.is_below(Magnitude.of_digits(bottom.digits), bottom.places()) {
    return none
  }

  Range { bottom, top, most_places }
}
