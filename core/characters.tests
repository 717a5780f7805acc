test "the shortcut for common Chinese characters gives the answers in Unicode's tables" {
  for code in 0..0x11_0000 {
    c = Char.of(code) else continue
    expect script(c) == unicode.script(c) and category(c) == unicode.category(c)
    expect is_letter(c) == unicode.is_letter(c)
  }
}
