// What a caller's conventions mean, for the claims. It's written apart from the code that turns
// them into a Grammar, so that one slip can't change both.

part of conventions

// Whether the grammar has all that the conventions allow, and nothing else.
internal spec fn Conventions.is_followed_by(self, grammar: Grammar) -> Bool {
  @has_just_notations(grammar.notations)
}

spec fn Conventions.has_just_notations(self, notations: [Notation]) -> Bool {
  (every notation in notations { @allows_notation(notation) }) and every notation: Notation {
    if @allows_notation(notation) { notations.has(notation) }
  }
}

// Whether the conventions have this way to write a number.
spec fn Conventions.allows_notation(self, notation: Notation) -> Bool {
  notation.mark == @decimal_mark
    and (any digits in @digits { notation.digits[..] == digits.char_list() })
    and match @grouping {
      some(grouping) => (any c in grouping.separators { notation.separators == spellings_of(c) })
        and notation.group_size == grouping.size
        and notation.last_group_size == (grouping.last_size else grouping.size)
      none =>
        notation.separators.size == 0 and notation.group_size == 1 and notation.last_group_size == 1
    }
}

spec fn spellings_of(separator: Char) -> [Char] {
  if is_space(separator) { spaces } else { [separator] }
}
