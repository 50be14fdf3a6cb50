// Shows what each character adds to a number's value, and how many whole digits can still follow.

part of notation

pub spec data Count { digits: Int }

pub spec fn Notation.has_reached(self, progress: Progress, chars: [Char]) -> Bool {
  @place_after(chars) == progress.place
    and progress.digits == @digits_in(chars)
    and progress.places == @places_in(chars)
    and progress.places <= progress.digits.size
    and are_digits(progress.digits)
    and @is_real(progress.place)
}

// What holds of any place that some characters lead to.
pub spec fn Notation.is_real(self, place: Place) -> Bool {
  match place {
    :first_group(count) => 1 <= count <= @group_size
    :group(count) => 0 <= count <= max(@group_size, @last_group_size) and @separators.size > 0
    :start | :ungrouped | :after_mark | :fraction => true
  }
}

// Whether the whole part can end after exactly `more` digits, and have groups if it must.
pub spec fn Notation.can_add(self, place: Place, more: Int, must_group: Bool) -> Bool {
  leading = more - @last_group_size
  more >= 0 and match place {
    :after_mark | :fraction => more == 0
    :start | :ungrouped => not must_group
    :first_group(count) => not must_group
      or (@separators.size > 0 and leading >= 0 and count + leading % @group_size <= @group_size)
    :group(count) => count + leading == 0
      or (count <= @group_size and count + leading > 0 and (count + leading) % @group_size == 0)
  }
}

pub proof fn place_is_known(notation: Notation, chars: [Char], place: Place) {
  require notation.place_after(chars) == place
  claim notation.is_real(place)
  claim (place is :start) == (chars.size == 0)
  claim (place is :after_mark | :fraction) == chars.has(notation.mark)
  claim (place is :start | :first_group(_) | :ungrouped) == notation.all_digits(chars)
  claim (place is :fraction) == (notation.places_in(chars) > 0)

  if chars.last() is some(c) and notation.place_after(chars[..chars.size - 1]) is some(earlier) {
    place_is_known(notation, chars[..chars.size - 1], earlier)
  }
}

proof fn place_is_added(notation: Notation, chars: [Char], c: Char) {
  claim notation.places_in(chars + [c])
    == notation.places_in(chars)
      + if chars.has(notation.mark) and notation.digits.has(c) { 1 } else { 0 }

  if chars.find(notation.mark) is some(at) { prove (chars + [c])[at..] == chars[at..] + [c] }
}

pub proof fn digit_is_added(notation: Notation, chars: [Char], c: Char) {
  claim notation.units_in(chars + [c])
    == if notation.digits.find(c) is some(value) {
      10 * notation.units_in(chars) + value
    } else {
      notation.units_in(chars)
    }
}

pub proof fn one_more_step(notation: Notation, chars: [Char], c: Char) {
  require notation.begins_number(chars)
  claim notation.place_after(chars) is some(place)
    and notation.place_after(chars + [c]) == notation.step(place, c)
  claim notation.digits_in(chars + [c])
    == notation.digits_in(chars)
      + if notation.digits.find(c) is some(value) { ["0123456789"[value]] } else { [] }
  claim if notation.place_after(chars + [c]) is some(next) {
    notation.is_real(next)
      and notation.places_in(chars + [c])
        == notation.places_in(chars) + if next is :fraction { 1 } else { 0 }
  }

  place_is_added(notation, chars, c)
  if notation.place_after(chars) is some(place) { place_is_known(notation, chars, place) }
}

// One character earlier, the whole part had room for that character too.
pub proof fn room_was_there(
  notation: Notation,
  place: Place,
  c: Char,
  next: Place,
  more: Int,
  must_group: Bool,
) {
  require notation.is_real(place), place is not :start, notation.step(place, c) == next
  require notation.can_add(next, more, must_group), not (must_group and next is :after_mark)
  claim notation.can_add(
    place,
    if notation.digits.has(c) and next is not :fraction { more + 1 } else { more },
    must_group,
  )
}

// Whether the whole part has to go on with a separator, if it's to have `more` digits.
pub spec fn Notation.needs_separator(self, place: Place, more: Int, must_group: Bool) -> Bool {
  match place {
    :first_group(_) => must_group and (more - @last_group_size) % @group_size == 0
    :group(count) => count == @group_size and count + more > @last_group_size
    else => false
  }
}

pub proof fn room_is_used(
  notation: Notation,
  place: Place,
  more: Int,
  must_group: Bool,
  digit: Char,
) {
  require notation.is_real(place),
    place is not :start,
    notation.can_add(place, more, must_group),
    more > 0,
    notation.digits.has(digit)
  claim if notation.needs_separator(place, more, must_group) {
    notation.separators.size > 0
      and notation.step(place, notation.separators[0]) is some(:group(0))
      and notation.can_add(:group(0), more, must_group)
  } else {
    notation.step(place, digit) is some(next)
      and next is not :fraction | :after_mark
      and notation.can_add(next, more - 1, must_group)
  }
}

pub proof fn finished_place(notation: Notation, place: Place, must_group: Bool) {
  require notation.is_real(place), place is not :start | :after_mark
  claim notation.can_add(place, 0, must_group)
    == (notation.can_end(place) and not (must_group and place is :first_group(_) | :ungrouped))
}
