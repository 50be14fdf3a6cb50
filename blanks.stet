// The characters that a reader can't see, or can't tell from a space.

// Programs print no-break and thin spaces where people type ordinary ones, so all count as the
// same.
pub const spaces: List<Char> = [' ', '\u{a0}', '\u{2007}', '\u{2009}', '\u{202f}', '\u{3000}']

claim every c: Char { spaces.has(c) == is_space(c) }

// Pasted text often ends with a tab or a line break, and programs wrap amounts in marks that set
// the direction of the text.
pub fn is_blank(c: Char) -> Bool {
  claim result == (is_space(c) or is_tab_or_break(c) or is_direction_mark(c))

  spaces.has(c) or ends_cell(c) or sets_direction(c)
}

pub fn ends_cell(c: Char) -> Bool {
  claim result == is_tab_or_break(c)

  c is '\t' | '\n' | '\r'
}

// These are Unicode's marks, embeddings, overrides and isolates. U+202E is left out, since it shows
// the digits backwards.
fn sets_direction(c: Char) -> Bool {
  claim result == is_direction_mark(c)

  c is '\u{61c}' | '\u{200e}' | '\u{200f}' | '\u{202a}'..='\u{202d}' | '\u{2066}'..='\u{2069}'
}

// Direction marks take up no room, so whatever follows `chars` seems to touch the end of this.
pub fn trim_direction_marks(chars: [Char]) -> [Char] {
  claim result == up_to_last_shown(chars)

  var size = chars.size
  while size > 0 and sets_direction(chars[size - 1]) { size -= 1 }

  chars[..size]
}

pub spec fn up_to_last_shown(chars: [Char]) -> [Char] {
  if chars.last() is some(c) and is_direction_mark(c) {
    up_to_last_shown(chars[..chars.size - 1])
  } else {
    chars
  }
}

// Returns where the first cell that isn't blank ends, at a tab, a line break or the end of the
// text.
pub fn first_cell_end(chars: [Char]) -> Size {
  claim result <= chars.size and is_unbroken(chars[..result])
  claim result == chars.size or is_break_after_text(chars, result)

  start = chars.find_where(c => not is_blank(c)) else return chars.size
  start + (chars[start..].find_where(ends_cell) else return chars.size)
}

// Whether no tab or line break stands between two characters that aren't blanks.
pub spec fn is_one_cell(chars: [Char]) -> Bool {
  every at in 0..chars.size {
    if is_break_after_text(chars, at) { is_all_blank(chars[at..]) }
  }
}

// Whether the text is one cell, and that cell hasn't ended yet.
pub spec fn is_unbroken(chars: [Char]) -> Bool {
  every at in 0..chars.size { not is_break_after_text(chars, at) }
}

pub spec fn is_break_after_text(chars: [Char], at: Int) -> Bool {
  0 <= at < chars.size and is_tab_or_break(chars[at]) and not is_all_blank(chars[..at])
}

pub spec fn is_all_blank(chars: [Char]) -> Bool {
  every c in chars { is_blank(c) }
}

pub fn visible(chars: [Char]) -> List<Char> {
  claim result == without_blanks(chars)

  chars.filter(c => not is_blank(c))
}

pub spec fn without_blanks(chars: [Char]) -> [Char] { chars.filter(c => not is_blank(c)) }

pub spec fn without_direction_marks(chars: [Char]) -> [Char] {
  chars.filter(c => not is_direction_mark(c))
}

// These list the blanks again for the claims, so that a slip in the code can't change those too.
// The spaces are the ordinary, no-break, figure, thin, narrow no-break and ideographic ones.
pub spec fn is_space(c: Char) -> Bool { Int(c) is 0x20 | 0xa0 | 0x2007 | 0x2009 | 0x202f | 0x3000 }

pub spec fn is_tab_or_break(c: Char) -> Bool { Int(c) is 0x09 | 0x0a | 0x0d }

pub spec fn is_direction_mark(c: Char) -> Bool {
  Int(c) is 0x61c | 0x200e | 0x200f | 0x202a..=0x202d | 0x2066..=0x2069
}
