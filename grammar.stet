// Reads a whole amount, by trying each way that the conventions have to write one.

import ./notation { Notation }
import ./number { Number }

pub data Grammar { notations: List<Notation> }

pub type Reading =
  | complete(Number)
  | stopped(Size)  // after this many characters, which are the beginning of some amount

pub fn Grammar.read(self, chars: [Char]) -> Reading {
  var reach = 0
  for notation in @notations {
    scan = notation.scan(chars)
    if scan.end == chars.size { return :complete(notation.value(chars, false)) }
    reach = max(reach, scan.reach)
  }

  :stopped(reach)
}
