// The characters that a reader can't see, or can't tell from a space.

// Programs print no-break and thin spaces where people type ordinary ones, so all count as the
// same.
pub const spaces: List<Char> = [' ', '\u{a0}', '\u{2007}', '\u{2009}', '\u{202f}', '\u{3000}']

claim every c: Char { spaces.has(c) == is_space(c) }

// Pasted text often ends with a tab or a line break, and Arabic and Hebrew amounts come with marks
// that set the direction of the text.
pub fn is_blank(c: Char) -> Bool {
  claim result == (is_space(c) or is_tab_or_break(c) or is_direction_mark(c))

  spaces.has(c) or c is '\t' | '\n' | '\r' or sets_direction(c)
}

fn sets_direction(c: Char) -> Bool {
  claim result == is_direction_mark(c)

  c is '\u{61c}' | '\u{200e}' | '\u{200f}'
}

// Direction marks take up no room, so whatever follows `chars` seems to touch the end of this.
pub fn trim_direction_marks(chars: [Char]) -> [Char] {
  claim result == up_to_last_shown(chars)

  var size = chars.size
  while size > 0 and sets_direction(chars[size - 1]) { size -= 1 }

  chars[..size]
}

pub spec fn up_to_last_shown(chars: [Char]) -> [Char] {
  if chars.last() is some(c) and is_direction_mark(c) {
    up_to_last_shown(chars[..chars.size - 1])
  } else {
    chars
  }
}

pub fn visible(chars: [Char]) -> List<Char> {
  claim result == without_blanks(chars)

  chars.filter(c => not is_blank(c))
}

pub spec fn without_blanks(chars: [Char]) -> [Char] { chars.filter(c => not is_blank(c)) }

pub spec fn without_direction_marks(chars: [Char]) -> [Char] {
  chars.filter(c => not is_direction_mark(c))
}

// These list the blanks again for the claims, so that a slip in the code can't change those too.
// The spaces are the ordinary, no-break, figure, thin, narrow no-break and ideographic ones.
pub spec fn is_space(c: Char) -> Bool { Int(c) is 0x20 | 0xa0 | 0x2007 | 0x2009 | 0x202f | 0x3000 }

pub spec fn is_tab_or_break(c: Char) -> Bool { Int(c) is 0x09 | 0x0a | 0x0d }

pub spec fn is_direction_mark(c: Char) -> Bool { Int(c) is 0x61c | 0x200e | 0x200f }
