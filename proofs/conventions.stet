// Shows that a Grammar is made from just what the conventions mean.

part of conventions

spec fn is_combination(frame: Frame, signs: [Frame], symbols: [Frame]) -> Bool {
  any symbol in symbols {
    any sign in signs { combines(frame, sign, symbol) }
  }
}

spec fn Grouping.has_just_spellings(self, separators: [List<Char>]) -> Bool {
  (every c in @separators { separators.has(spellings_of(c)) }) and every spellings in separators {
    any c in @separators { spellings == spellings_of(c) }
  }
}

proof fn joined_repeats(a: [Char], b: [Char]) {
  claim has_no_repeats(a + b)
    == (has_no_repeats(a) and has_no_repeats(b) and every c in b { not a.has(c) })

  prove every i in 0..a.size { (a + b)[i] == a[i] }
  prove every i in 0..b.size { (a + b)[a.size + i] == b[i] }
}

proof fn roles_are_the_callers(
  conventions: Conventions,
  digit_sets: [[Char; 10]],
  separators: [List<Char>],
) {
  spec roles = conventions.all_digits() + [conventions.decimal_mark]
  spec spellings = separators.flat_map(each => each)

  require digit_sets.size == conventions.digits.size
  require every i in 0..digit_sets.size { digit_sets[i][..] == conventions.digits[i].char_list() }
  require has_no_repeats(spellings)
  require match conventions.grouping {
    some(grouping) => grouping.has_just_spellings(separators)
    none => spellings.size == 0
  }

  claim digit_sets.flat_map(digits => digits[..]) == conventions.all_digits()
  claim if every c in roles { not is_blank(c) } {
    has_no_repeats(roles + spellings)
      == (has_no_repeats(roles)
        and (conventions.grouping is none
          or (conventions.grouping is some(grouping)
            and every c in grouping.separators { not roles.has(c) })))
  }

  flat_map_same(digit_sets, digits => digits[..], conventions.digits, digits => digits.char_list())
  joined_repeats(roles, spellings)
}
