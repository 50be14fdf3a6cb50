// The characters that a reader can't see, or can't tell from a space.

// Programs print no-break and thin spaces where people type ordinary ones, so all count as the
// same.
pub const spaces: List<Char> = [' ', '\u{a0}', '\u{2007}', '\u{2009}', '\u{202f}', '\u{3000}']

// Pasted text often ends with a tab or a line break, and Arabic and Hebrew amounts come with marks
// that set the direction of the text.
pub fn is_blank(c: Char) -> Bool {
  spaces.has(c) or c is '\t' | '\n' | '\r' | '\u{61c}' | '\u{200e}' | '\u{200f}'
}

pub fn visible(chars: [Char]) -> List<Char> {
  claim result == without_blanks(chars)

  chars.filter(c => not is_blank(c))
}

pub spec fn without_blanks(chars: [Char]) -> [Char] { chars.filter(c => not is_blank(c)) }
