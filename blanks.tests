import unicode

// Unicode is the judge here, so this holds even if the code and its claims change together.
test "no character that can be seen is a blank" {
  for code in 0..=0x10ffff {
    c = Char.of(u32(code)) else continue
    if is_blank(c) {
      expect (c, unicode.category(c)) is (_, :space_separator | :control | :format)
    }
  }
}
