// Shows that a Grammar is made from just what the conventions mean.

part of conventions

spec fn is_combination(frame: Frame, signs: [Frame], symbols: [Frame]) -> Bool {
  any symbol in symbols {
    any sign in signs { combines(frame, sign, symbol) }
  }
}

spec fn Grouping.has_just_spellings(self, separators: [List<Char>]) -> Bool {
  (every c in @separators { separators.has(spellings_of(c)) }) and every spellings in separators {
    any c in @separators { spellings == spellings_of(c) }
  }
}

proof fn joined_repeats(a: [Char], b: [Char]) {
  claim has_no_repeats(a + b)
    == (has_no_repeats(a) and has_no_repeats(b) and every c in b { not a.has(c) })
}

proof fn each_set_has_no_repeats(sets: [[Char; 10]]) {
  require has_no_repeats(sets.flat_map(digits => digits[..]))
  claim every digits in sets { has_no_repeats(digits[..]) }

  if sets.last() is some(last) {
    rest = sets[..sets.size - 1]
    each_set_has_no_repeats(rest)
  }
}

proof fn roles_are_the_callers(
  conventions: Conventions,
  digit_sets: [[Char; 10]],
  separators: [List<Char>],
) {
  spec roles = conventions.all_digits() + [conventions.decimal_mark]
  spec spellings = separators.flat_map(each => each)

  require digit_sets.size == conventions.digits.size
  require every i in 0..digit_sets.size { digit_sets[i][..] == conventions.digits[i].char_list() }
  require has_no_repeats(spellings)
  require match conventions.grouping {
    some(grouping) => grouping.has_just_spellings(separators)
    none => spellings.size == 0
  }

  claim digit_sets.flat_map(digits => digits[..]) == conventions.all_digits()
  claim if every c in roles { not is_blank(c) } {
    has_no_repeats(roles + spellings)
      == (has_no_repeats(roles)
        and (conventions.grouping is none
          or (conventions.grouping is some(grouping)
            and every c in grouping.separators { not roles.has(c) })))
  }

  flat_map_same(digit_sets, digits => digits[..], conventions.digits, digits => digits.char_list())
  joined_repeats(roles, spellings)
}

proof fn pairs_are_allowed(
  conventions: Conventions,
  digit_sets: [[Char; 10]],
  separators: [List<Char>],
  size: Int,
  last_size: Int,
  notations: [Notation],
) {
  require digit_sets.size == conventions.digits.size
  require every i in 0..digit_sets.size { digit_sets[i][..] == conventions.digits[i].char_list() }
  require match conventions.grouping {
    some(grouping) => grouping.has_just_spellings(separators)
      and size == grouping.size
      and last_size == (grouping.last_size else size)
    none => separators.size == 1 and separators[0].size == 0 and size == 1 and last_size == 1
  }

  require every notation in notations {
    digit_sets.has(notation.digits)
      and separators.has(notation.separators)
      and notation.mark == conventions.decimal_mark
      and notation.group_size == size
      and notation.last_group_size == last_size
  }

  require every digits in digit_sets {
    every spellings in separators {
      any notation in notations {
        notation.digits == digits and notation.separators == spellings
      }
    }
  }

  claim conventions.has_just_notations(notations)
}

// Two sets of digits that share a character are the same set.
proof fn digit_sets_are_apart(sets: [Text], i: Int, j: Int, c: Char) {
  require has_no_repeats(sets.flat_map(digits => digits.char_list()))
  require 0 <= i < j < sets.size, sets[j].char_list().has(c)
  claim not sets[i].char_list().has(c)
}

proof fn notations_are_compatible(conventions: Conventions, a: Notation, b: Notation) {
  require conventions.has_clear_numbers(),
    conventions.allows_notation(a),
    conventions.allows_notation(b)
  claim are_compatible(a, b)

  if conventions.digits.find_where(digits => a.digits[..] == digits.char_list()) is some(i)
      and conventions.digits.find_where(digits => b.digits[..] == digits.char_list()) is some(j) {
    prove every c in a.digits { i == j or not b.digits.has(c) } by {
      if i != j and b.digits.has(c) {
        digit_sets_are_apart(conventions.digits, min(i, j), max(i, j), c)
      }
    }
  }
}

spec fn Conventions.is_without_digits(self, frame: Frame) -> Bool {
  every c in @all_digits() { not frame.before.has(c) and not frame.after.has(c) }
}

proof fn frame_has_no_digits(conventions: Conventions, frame: Frame) {
  require conventions.has_clear_signs(),
    conventions.has_clear_symbols(),
    conventions.allows_frame(frame)
  claim conventions.is_without_digits(frame)

  prove every sign: Frame {
    if conventions.allows_sign(sign) { conventions.is_without_digits(sign) }
  }

  prove every symbol: Frame {
    if conventions.allows_symbol(symbol) { conventions.is_without_digits(symbol) }
  }
}

// These are what a Grammar requires.
proof fn parts_fit_together(conventions: Conventions, notations: [Notation], frames: [Frame]) {
  require conventions.has_clear_numbers(),
    conventions.has_clear_signs(),
    conventions.has_clear_symbols()
  require conventions.has_just_notations(notations), conventions.has_just_frames(frames)
  claim frames.size > 0
  claim every a in notations {
    every b in notations { are_compatible(a, b) }
  } by {
    notations_are_compatible(conventions, a, b)
  }

  claim every notation in notations {
    every frame in frames { has_no_digits(frame, notation) }
  } by {
    frame_has_no_digits(conventions, frame)
  }

  prove conventions.allows_frame(Frame { before: [], after: [], is_negative: false })
}

proof fn dashes_fit_notations(
  conventions: Conventions,
  notations: [Notation],
  dashes: [List<Char>],
) {
  require conventions.has_clear_numbers(), conventions.has_clear_dashes()
  require conventions.has_just_notations(notations), dashes == conventions.listed_dashes()
  claim are_plain_dashes(dashes, notations)
}

internal proof fn wider_includes(
  conventions: Conventions,
  wider: Conventions,
  grammar: Grammar,
  wider_grammar: Grammar,
) {
  require wider.extends(conventions),
    conventions.is_followed_by(grammar),
    wider.is_followed_by(wider_grammar)
  claim wider_grammar.includes(grammar)
}

// Whether `dashed` is the frame, with the mark and the dash at the start of its closing.
spec fn has_dash(dashed: Frame, frame: Frame, mark: Char, dash: [Char]) -> Bool {
  dashed.before == frame.before
    and dashed.after == [mark] + dash + frame.after
    and dashed.is_negative == frame.is_negative
    and dashed.unit == frame.unit
}

// `dashed` has each frame that can have a dash, with each of the dashes.
proof fn lookalikes_are_confused(
  frames: [Frame],
  mark: Char,
  dashes: [List<Char>],
  dashed: [Frame],
) {
  require has_no_lookalikes(frames)
  require every each in dashed {
    any frame in frames {
      is_clear_of_dashes(dashes, frame.after)
        and any dash in dashes { has_dash(each, frame, mark, dash) }
    }
  }

  require every dash in dashes {
    every frame in frames {
      if is_clear_of_dashes(dashes, frame.after) {
        any each in dashed { has_dash(each, frame, mark, dash) }
      }
    }
  }

  claim leave_meaning_clear(mark, dashes, frames) == has_no_lookalikes(frames + dashed)

  if has_no_lookalikes(frames + dashed) {
    prove every a in dashed {
      every b in dashed {
        if a.before == b.before and a.after == b.after { a == b }
      }
    }
  }
}

// Whether some frame, around digits and this dash, looks like `b` around the mark and those digits.
spec fn shares_mark(
  frames: [Frame],
  mark: Char,
  dashes: [List<Char>],
  dash: [Char],
  b: Frame,
) -> Bool {
  ([mark] + dash).is_prefix_of(b.after)
    and cannot_be_abbreviation(b.before)
    and is_clear_of_dashes(dashes, b.after[1 + dash.size..])
    and any a in frames {
      a.before == b.before + [mark] and a.after == b.after[1 + dash.size..]
    }
}
