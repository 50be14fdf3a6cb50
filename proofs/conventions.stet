// Shows that a Grammar is made from just what the conventions mean.

part of conventions

spec fn is_combination(frame: Frame, signs: [Frame], symbols: [Frame]) -> Bool {
  any symbol in symbols {
    any sign in signs { combines(frame, sign, symbol) }
  }
}
