test "of all the characters there are, just seven can come before a leading mark" {
  var allowed = List<Char>()
  for code in 0..=0x10ffff {
    c = Char.of(u32(code)) else continue
    if can_precede_mark([c]) { allowed.push(c) }
  }

  expect allowed == "(+-−$£€".char_list().sorted()
}
