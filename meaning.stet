// What a caller's conventions mean, for the claims. It's written apart from the code that turns
// them into a Grammar, so that one slip can't change both.

part of conventions

// Whether the grammar has all that the conventions allow, and nothing else.
internal spec fn Conventions.is_followed_by(self, grammar: Grammar) -> Bool {
  grammar.mark == @decimal_mark
    and @has_just_notations(grammar.notations)
    and @has_just_frames(grammar.frames)
    and grammar.dashes == @listed_dashes()
}

spec fn Conventions.listed_dashes(self) -> [List<Char>] { @dashes.map(dash => dash.char_list()) }

spec fn Conventions.has_just_notations(self, notations: [Notation]) -> Bool {
  (every notation in notations { @allows_notation(notation) }) and every notation: Notation {
    if @allows_notation(notation) { notations.has(notation) }
  }
}

// Whether the conventions have this way to write a number.
spec fn Conventions.allows_notation(self, notation: Notation) -> Bool {
  notation.mark == @decimal_mark
    and (any digits in @digits { notation.digits[..] == digits.char_list() })
    and match @grouping {
      some(grouping) => (any c in grouping.separators { notation.separators == spellings_of(c) })
        and notation.group_size == grouping.size
        and notation.last_group_size == (grouping.last_size else grouping.size)
      none =>
        notation.separators.size == 0 and notation.group_size == 1 and notation.last_group_size == 1
    }
}

spec fn spellings_of(separator: Char) -> [Char] {
  if is_space(separator) { spaces } else { [separator] }
}

spec fn Conventions.has_just_frames(self, frames: [Frame]) -> Bool {
  (every frame in frames { @allows_frame(frame) }) and every frame: Frame {
    if @allows_frame(frame) { frames.has(frame) }
  }
}

// Whether the conventions let this surround a number, with this sign and this unit.
spec fn Conventions.allows_frame(self, frame: Frame) -> Bool {
  @allows_sign(frame) or any sign: Frame {
    any symbol: Frame {
      @allows_sign(sign) and @allows_symbol(symbol) and combines(frame, sign, symbol)
    }
  }
}

// Whether the frame is just a sign, or is nothing at all.
spec fn Conventions.allows_sign(self, frame: Frame) -> Bool {
  frame.unit is :plain
    and if frame.is_negative {
      any negative in @negatives {
        match negative {
          :before(sign) => is_placed(frame, sign, :before)
          :after(sign) => is_placed(frame, sign, :after)
          :parentheses => frame.before == ['('] and frame.after == [')']
        }
      }
    } else {
      (frame.before.size == 0 and frame.after.size == 0)
        or any sign in @plus_signs { is_placed(frame, sign, :before) }
    }
}

// Whether the frame is just a currency symbol or a percent sign.
spec fn Conventions.allows_symbol(self, frame: Frame) -> Bool {
  not frame.is_negative and match frame.unit {
    :plain => false
    :percent => any sign in @percent_signs { is_placed(frame, sign.symbol, sign.side) }
    :currency(code) => any currency in @currencies {
      currency.code == code and is_placed(frame, currency.symbol, currency.side)
    }
  }
}

// Whether the frame has just this symbol, on a side where it belongs.
spec fn is_placed(frame: Frame, symbol: Str, side: Side) -> Bool {
  chars = without_blanks(symbol.char_list())
  (side != :after and frame.before == chars and frame.after.size == 0)
    or (side != :before and frame.before.size == 0 and frame.after == chars)
}

// Whether the frame has the sign outside the symbol, or inside it.
spec fn combines(frame: Frame, sign: Frame, symbol: Frame) -> Bool {
  frame.is_negative == sign.is_negative
    and frame.unit == symbol.unit
    and ((frame.before == sign.before + symbol.before and frame.after == symbol.after + sign.after)
      or (frame.before == symbol.before + sign.before and frame.after == sign.after + symbol.after))
}

// Whether the conventions are well formed, and give no text two meanings.
internal spec fn Conventions.is_clear(self) -> Bool {
  @has_clear_numbers()
    and @has_clear_signs()
    and @has_clear_symbols()
    and not @has_lookalikes()
    and @has_clear_dashes()
    and not @has_confusing_dashes()
}

spec fn Conventions.has_clear_numbers(self) -> Bool {
  @digits.size > 0
    and (every digits in @digits { is_zero_to_nine(digits.char_list()) })
    and has_no_repeats(@all_digits() + [@decimal_mark])
    and (every c in @all_digits() + [@decimal_mark] { not is_blank(c) })
    and match @grouping {
      some(grouping) => grouping.has_clear_separators()
        and (every c in grouping.separators { c != @decimal_mark and not @all_digits().has(c) })
        and grouping.size >= 1
        and (grouping.last_size else grouping.size) >= 1
      none => true
    }
}

internal spec fn Conventions.all_digits(self) -> [Char] {
  @digits.flat_map(digits => digits.char_list())
}

spec fn is_zero_to_nine(chars: [Char]) -> Bool {
  chars.size == 10 and every value, c in chars { (own_value(c) else value) == value }
}

// The value of a decimal digit in any script, or of a Chinese numeral. The claims have their own
// list of those, so that a slip in the code's can't change them too.
internal spec fn own_value(c: Char) -> Int? {
  match Int(c) {
    0x3007 | 0x96f6 => 0  // 〇 and 零
    0x4e00 => 1           // 一
    0x4e8c => 2           // 二
    0x4e09 => 3           // 三
    0x56db => 4           // 四
    0x4e94 => 5           // 五
    0x516d => 6           // 六
    0x4e03 => 7           // 七
    0x516b => 8           // 八
    0x4e5d => 9           // 九
    else => unicode.digit_value(c)
  }
}

spec fn has_no_repeats(chars: [Char]) -> Bool {
  every i in 0..chars.size {
    every j in 0..i { chars[i] != chars[j] }
  }
}

spec fn Grouping.has_clear_separators(self) -> Bool {
  @separators.size > 0 and every c in @separators { is_space(c) or not is_blank(c) }
}

spec fn Conventions.has_clear_signs(self) -> Bool {
  (every sign in @plus_signs { @is_clear_symbol(sign) }) and every negative in @negatives {
    match negative {
      :before(sign) | :after(sign) => @is_clear_symbol(sign)
      :parentheses => @is_clear_symbol("(") and @is_clear_symbol(")")
    }
  }
}

spec fn Conventions.has_clear_symbols(self) -> Bool {
  (every currency in @currencies { @is_clear_symbol(currency.symbol) })
    and every sign in @percent_signs { @is_clear_symbol(sign.symbol) }
}

// Whether the symbol has no digit, and has something besides blanks, marks and separators.
spec fn Conventions.is_clear_symbol(self, symbol: Str) -> Bool {
  chars = without_blanks(symbol.char_list())
  (every c in chars { not @all_digits().has(c) })
    and any c in chars { c != @decimal_mark and not @is_separator(c) }
}

spec fn Conventions.is_separator(self, c: Char) -> Bool {
  @grouping is some(grouping) and grouping.separators.has(c)
}

spec fn Conventions.has_clear_dashes(self) -> Bool {
  every dash in @dashes { @is_clear_dash(dash) }
}

spec fn Conventions.is_clear_dash(self, dash: Str) -> Bool {
  dash.char_list().size > 0 and every c in dash.char_list() {
    not (is_blank(c) or @all_digits().has(c) or c == @decimal_mark or @is_separator(c))
  }
}

// Whether some text with a dash could be read as two amounts.
spec fn Conventions.has_confusing_dashes(self) -> Bool {
  any a: Frame {
    any b: Frame {
      @allows_frame(a)
        and @allows_frame(b)
        and (confuse_meaning(@decimal_mark, @listed_dashes(), a, b)
          or confuse_mark(@decimal_mark, @listed_dashes(), a, b))
    }
  }
}

// Whether two frames look alike, but differ in their sign or their unit.
spec fn Conventions.has_lookalikes(self) -> Bool {
  any a: Frame {
    any b: Frame {
      @allows_frame(a)
        and @allows_frame(b)
        and a.before == b.before
        and a.after == b.after
        and a != b
    }
  }
}

// Whether these conventions write numbers as the others do, and have all their signs, symbols and
// dashes.
internal spec fn Conventions.extends(self, other: Conventions) -> Bool {
  @decimal_mark == other.decimal_mark
    and @grouping == other.grouping
    and @digits == other.digits
    and (every negative in other.negatives { @negatives.has(negative) })
    and (every sign in other.plus_signs { @plus_signs.has(sign) })
    and (every currency in other.currencies { @currencies.has(currency) })
    and (every sign in other.percent_signs { @percent_signs.has(sign) })
    and every dash in other.dashes { @dashes.has(dash) }
}

// Returns each digit in `chars`, from any of the conventions' sets, in order and as ASCII.
internal spec fn Conventions.digits_in(self, chars: [Char]) -> [u8] {
  chars.flat_map(c => if @digit_value(c) is some(value) { ["0123456789"[value]] } else { [] })
}

spec fn Conventions.digit_value(self, c: Char) -> Int? {
  claim if result is some(value) { 0 <= value <= 9 }

  digits = try @digits.first_where(digits => digits.char_list().has(c))
  value = try digits.char_list().find(c)
  if value <= 9 { value } else { none }
}

// Whether the character at `at` isn't a digit, but there are digits somewhere on each side of it.
internal spec fn Conventions.is_between_digits(self, chars: [Char], at: Int) -> Bool {
  0 <= at < chars.size
    and @digit_value(chars[at]) is none
    and @digits_in(chars[..at]).size > 0
    and @digits_in(chars[at..]).size > 0
}

// Whether the number's fraction starts at a decimal mark, and at any that looks like part of a
// number.
internal spec fn Conventions.is_divided_by_mark(self, chars: [Char], number: Number) -> Bool {
  (number.fraction.size == 0 or any at in 0..chars.size { @divides_at(chars, at, number) })
    and every at in 0..chars.size {
      if chars[at] == @decimal_mark
          and (@is_between_digits(chars, at) or @leads_digits(chars, at)) {
        @divides_at(chars, at, number)
      }
    }
}

// Whether the character at `at` starts a word, and has a digit right after it.
spec fn Conventions.leads_digits(self, chars: [Char], at: Int) -> Bool {
  0 <= at < chars.size - 1
    and (at == 0 or is_blank(chars[at - 1]))
    and @all_digits().has(chars[at + 1])
}

internal spec fn Conventions.has_leading_separator(self, chars: [Char], at: Int) -> Bool {
  @leads_digits(chars, at) and @is_separator(chars[at]) and not is_blank(chars[at])
}

spec fn Conventions.divides_at(self, chars: [Char], at: Int, number: Number) -> Bool {
  0 <= at < chars.size
    and chars[at] == @decimal_mark
    and number.whole == @digits_in(chars[..at])
    and number.fraction == @digits_in(chars[at..])
}

// Whether `c` is a separator, and can have this many digits of the whole part after it.
internal spec fn Conventions.can_separate(self, c: Char, digits_after: Int) -> Bool {
  grouping = @grouping else return false
  last_size = grouping.last_size else grouping.size
  (any listed in grouping.separators { c == listed or (is_space(c) and is_space(listed)) })
    and grouping.size > 0
    and digits_after >= last_size
    and (digits_after - last_size) % grouping.size == 0
}

// Whether the amount has no fraction, and `at` is right after its last digit, with no mark there
// yet and no stroke next.
internal spec fn Conventions.can_take_dash(self, chars: [Char], at: Int, amount: Amount) -> Bool {
  amount.number.fraction.size == 0
    and 0 < at <= chars.size
    and @all_digits().has(chars[at - 1])
    and (every c in chars[at..] { not @all_digits().has(c) })
    and chars.get(at) != @decimal_mark
    and is_clear_of_dashes(@listed_dashes(), without_blanks(chars[at..]))
}

// Whether the mark is at `at`, with a digit right after it, and anything that looks like a dash
// before it, apart from blanks.
internal spec fn Conventions.has_dash_lookalike_before_fraction(
  self,
  chars: [Char],
  at: Int,
) -> Bool {
  0 <= at < chars.size - 1
    and chars[at] == @decimal_mark
    and @all_digits().has(chars[at + 1])
    and without_blanks(chars[..at]).last() is some(c)
    and looks_like_dash(c)
}

// These are the hyphens, the dashes and the minus, and their small and full-width forms.
spec fn looks_like_dash(c: Char) -> Bool {
  Int(c) is 0x2d | 0x2010..=0x2015 | 0x2212 | 0xfe58 | 0xfe63 | 0xff0d
}

// Whether the mark is at `at`, right after the last digit, and only strokes and blanks follow it up
// to `end`. That leaves out a mark that starts a listed sign or symbol, such as ",-" for kroner.
internal spec fn Conventions.has_strokes_for_fraction(
  self,
  chars: [Char],
  at: Int,
  end: Int,
) -> Bool {
  0 < at < end <= chars.size
    and @all_digits().has(chars[at - 1])
    and chars[at] == @decimal_mark
    and (every c in chars[at..] { not @all_digits().has(c) })
    and (every c in chars[at + 1..end] { is_blank(c) or @is_stroke(c) })
    and every frame: Frame {
      if @allows_frame(frame) { frame.after != without_blanks(chars[at..]) }
    }
}

// A stroke is "-", "−" or a listed dash. Only a dash of one character is counted here.
spec fn Conventions.is_stroke(self, c: Char) -> Bool {
  c is '-' | '−' or any dash in @dashes { dash.char_list() == [c] }
}

// Returns each way to write the unit.
spec fn Conventions.symbols_of(self, unit: Unit) -> [Text] {
  match unit {
    :plain => []
    :percent => @percent_signs.map(sign => sign.symbol)
    :currency(code) =>
      @currencies.filter(currency => currency.code == code).map(currency => currency.symbol)
  }
}

// Whether the text has the amount's minus and its symbol, if the amount has those.
internal spec fn Conventions.shows_sign_and_unit(self, chars: [Char], amount: Amount) -> Bool {
  seen = without_blanks(chars)
  (not amount.number.is_negative or any negative in @negatives { negative.appears_in(seen) })
    and (amount.unit is :plain or any symbol in @symbols_of(amount.unit) {
      is_part_of(without_blanks(symbol.char_list()), seen)
    })
}

spec fn Negative.appears_in(self, seen: [Char]) -> Bool {
  match self {
    :before(sign) | :after(sign) => is_part_of(without_blanks(sign.char_list()), seen)
    :parentheses => seen.has('(') and seen.has(')')
  }
}

spec fn is_part_of(part: [Char], chars: [Char]) -> Bool {
  any at in 0..=chars.size { part.is_prefix_of(chars[at..]) }
}

// Whether each character is accounted for, apart from one dash in place of the fraction. A dash's
// characters aren't excused anywhere else, since they may be those of a minus.
internal spec fn Conventions.accounts_for_all(self, chars: [Char], amount: Amount) -> Bool {
  (every c in chars { @accounts_for(c, amount) }) or any at in 1..chars.size {
    any dash in @listed_dashes() {
      @accounts_for_rest(chars, at, [@decimal_mark] + dash, amount)
    }
  }
}

// `typed` is the mark and the dash, which are at `at`.
spec fn Conventions.accounts_for_rest(
  self,
  chars: [Char],
  at: Int,
  typed: [Char],
  amount: Amount,
) -> Bool {
  amount.number.fraction.size == 0
    and 0 < at <= chars.size - typed.size
    and @all_digits().has(chars[at - 1])
    and typed.is_prefix_of(chars[at..])
    and every c in chars[..at] + chars[at + typed.size..] { @accounts_for(c, amount) }
}

// Whether `c` is a blank, or belongs to a number, or to this amount's own sign or unit.
spec fn Conventions.accounts_for(self, c: Char, amount: Amount) -> Bool {
  is_blank(c)
    or @all_digits().has(c)
    or c == @decimal_mark
    or @is_separator(c)
    or @is_in_sign(c, amount.number.is_negative)
    or any symbol in @symbols_of(amount.unit) { symbol.char_list().has(c) }
}

spec fn Conventions.is_in_sign(self, c: Char, is_negative: Bool) -> Bool {
  if not is_negative {
    return any sign in @plus_signs { sign.char_list().has(c) }
  }

  any negative in @negatives {
    match negative {
      :before(sign) | :after(sign) => sign.char_list().has(c)
      :parentheses => c is '(' | ')'
    }
  }
}
