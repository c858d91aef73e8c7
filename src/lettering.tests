test "a line keeps its size while it fits, and then shrinks no more than it has to" {
  expect size_to_fit("", 1800, 150) == 150
  expect size_to_fit("W".repeat(11), 1800, 150) == 150
  expect size_to_fit("W".repeat(12), 1800, 150) == 145
  expect size_to_fit("W".repeat(40), 1800, 150) == 43
}

test "narrow letters need less room than wide ones" {
  expect size_to_fit("little hills, little rills", 1800, 150) == 150
  expect size_to_fit("WOMEN WHO SWAM", 1800, 200) < size_to_fit("women who swam", 1800, 200)
}

test "an accent adds little, however it's typed" {
  expect width("Å") == width("A")
  expect width("e") < width("ệ") <= width("e") + 5
  expect width("A\u{30a}") == width("Å")
}

test "marks need more room only where they stand beside a Greek capital" {
  expect width(each("Ἢ", "Ἡ", "Ὴ", "ᾚ", "Η\u{313}\u{300}")) >= width("Η") + 34
  expect width("ῌ") == width("Η") + 3 and width("ἢ") == width("η") + 3 and width("È") == width("E")
}

test "a letter that overhangs needs more room at either end" {
  expect width("jet") > width("ejt") and width("elf") > width("efl")
}

test "other scripts and emoji have room too" {
  expect width("湖の한") == 300
  expect width("Щ") > width("W")
  expect width("🎂") >= 125
}

test "every printable ASCII character has a width, and no letter has two" {
  for code in 32..127 { expect listed_width(Char(u8(code))) is not none }
  letters = widths.flat_map(row => row.1.char_list())
  expect Set.of(letters).size == letters.size
}

test "any character has a width" (letter: Char) { expect width("{letter}") > 0 }
