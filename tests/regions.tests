// Some real conventions, for the other tests to share.

import amounts { Conventions, Grouping, Parser }

pub fn american() -> Parser {
  Parser(Conventions {
    decimal_mark: '.',
    grouping: Grouping { separators: [','] },
    negatives: [:before("-"), :parentheses],
  })
}

pub fn german() -> Parser {
  Parser(Conventions {
    decimal_mark: ',',
    grouping: Grouping { separators: ['.', ' '] },
    negatives: [:before("-"), :after("-")],
  })
}

pub fn indian() -> Parser {
  Parser(Conventions {
    decimal_mark: '.',
    grouping: Grouping { separators: [','], size: 2, last_size: 3 },
  })
}

pub fn egyptian() -> Parser {
  Parser(Conventions {
    decimal_mark: '٫',
    grouping: Grouping { separators: ['٬'] },
    digits: ["٠١٢٣٤٥٦٧٨٩", "0123456789"],
  })
}

// Returns the amount, or "possible", or the text up to its mistake with that in brackets.
pub fn verdict(parser: Parser, text: Str) -> Text {
  match parser.classify(text) {
    :complete(amount) => "{amount.number}"
    :possible => "possible"
    :wrong(mistake) => "{text[..mistake.offset]}[{mistake.character}]"
  }
}
