import unicode

test "spaces at either end are dropped, and aren't counted" {
  expect read("  No.  7 ") == "No.  7"
  expect read(" {"W".repeat(40)} ") == "W".repeat(40)
}

test "a title has 1 to 40 code points" {
  letter = each("W", "Å", "湖", "🎂", "\u{30a}")
  expect read(letter) == letter
  expect read(letter.repeat(40)) == letter.repeat(40)
  expect read(letter.repeat(41)) fails BadTitle.length
  expect read(each("", "   ")) fails BadTitle.length
}

test "a control character is refused, even at an end" {
  control = each("\t", "\n", "\r", "\u{1b}", "\u{7f}", "\u{85}", "\u{2028}", "\u{2029}")
  expect read(each("{control}June", "Ju{control}ne", "June{control}")) fails BadTitle.control
}

test "the control characters are just those that Unicode lists" {
  for code in 0..0x3000 {
    letter = Char.of(u32(code)) else panic("the surrogates come later")
    expect has_control("{letter}")
      == (unicode.category(letter) is :control | :line_separator | :paragraph_separator)
  }
}

test "bytes that aren't UTF-8 are refused" {
  bytes: List<u8> = each([0xc5], [0xff], [0xc0, 0xa0], [0xed, 0xa0, 0x80])
  expect read(concat(["June ", bytes])) fails BadTitle.not_utf8
}
