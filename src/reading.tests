import ./samples

fn at(line: Int, rows: Str) -> Listing { Listing { line, clues: samples.board(rows) } }

fn full_of(square: Str, width: Int, height: Int) -> Text {
  "{"{square} ".repeat(width)}\n".repeat(height)
}

test "an empty line or a heading ends a grid" {
  text = "Lakes, seed 3\n1 .\n. 9\n \t\n\n3 . .\nPuzzle 9, tricky\n.\n2"
  expect puzzles(text) == [at(2, "1. .9"), at(6, "3.."), at(8, ". 2")]
}

test "only a grid directly under a Key heading is skipped, and its numbers aren't read" {
  expect puzzles("Key 1\n9* x\n1\n\n2 .\nKeys\n?\nPuzzle\n1") == [at(5, "2."), at(9, "1")]
  expect puzzles("Key 1\n\n2 .\nKey 2\nPuzzle 2\n1") == [at(3, "2."), at(6, "1")]
  expect puzzles(concat(["Puzzle ", [0xe9], "\n1\nKey\n", [0xff]])) == [at(2, "1")]
}

test "a key's first row with a blank square is a bad one" {
  expect puzzles("Key 1\n1. ..\n2\t.\r\n. .\n\nx") fails BadRow { line: 3, mistake: :blank_in_key }
  expect puzzles("x\nKey 1\n.") fails BadRow { line: 1, mistake: :bad_square }
  expect puzzles("Key . 1\nPuzzle . 2\n1") == [at(3, "1")]
}

test "a booklet's first line is its title, whatever it says" {
  title = each("Class 4, seed 3", "Key West", "7", "3 . .")
  text = "{title}\n\nPuzzle 1, easy\n2 .\n\nKey 1\n2 2\n".replace("\n", each("\n", " \r\n"))
  expect puzzles(text) == [at(4, "2.")]
}

test "a line that stands alone before a Puzzle heading is a title" {
  expect puzzles("2 .\n \n1 2 2\n\n\t\nPuzzles\n1\n\nNo. 2\n\nPuzzle\n1")
    == [at(1, "2."), at(7, "1"), at(12, "1")]
}

test "a line is a row if it lacks any of a title's marks" {
  text = each(
    "Lakes\n1\n\nPuzzle",
    "\n1\nPuzzle",
    "\n1\n\nKey",
    "\n1\n\nLakes\n\nPuzzle",
    "\n1\n\n",
    "\n1\n1\n\nPuzzle",
    "\n1\t.\n\nPuzzle",
  )
  expect puzzles(text).map(found => found.line) == [2]
}

test "the first line of any other file is still a row, if it has a blank square" {
  rest = each(
    "\nPuzzle 1, easy\n2 .\n",
    "\nPuzzle 2, easy\n2 .\n\nKey 1\n3 3 3\n",
    "\nPuzzle 10, easy\n2 .\n\nKey 1\n3 3 3\n",
    "\nPuzzle 1, a title\n\nPuzzle 1, easy\n2 .\n\nKey 1\n2 2\n",
    "Puzzle 1, easy\n2 .\n\nKey 1\n2 2\n",
    ". . .\nPuzzle 1, easy\n2 .\n\nKey 1\n2 2\n",
  )
  expect puzzles("3 . .\n{rest}").size == 2
  expect puzzles("3 x .\n{rest}") fails BadRow { line: 1, mistake: :bad_square }
}

test "tabs, stray spaces, Windows line ends and a byte order mark are fine" {
  expect puzzles("\u{feff}Puzzle\r\n 1\t \t. \r\n.\t3\r\n\r\n2 .\r\n")
    == [at(2, "1. .3"), at(5, "2.")]
}

test "text may have no puzzle" {
  expect puzzles(each("", "\n \n", "Lakes\nPuzzle 1\nKey 1\n1\n")).is_empty()
}

test "a square is a dot or one digit from 1 to 9" {
  square =
    each("0", "10", "01", "+1", "2*", "..", "x", ":", "３", "1\u{a0}", "\u{c}", "1\r2", "key")
  expect puzzles("1\n\n. .\n. {square}\n") fails BadRow { line: 4, mistake: :bad_square }
}

test "the first bad row is the one that's named" {
  expect puzzles("3 . .\n\n. 5 4 4\n. . 4\n1 . 0 5\n") fails BadRow { line: 4, mistake: :uneven }
  expect puzzles(". .\n. . .\n") fails BadRow { line: 2, mistake: :uneven }
  expect puzzles(". 0\n.\n") fails BadRow { line: 1, mistake: :bad_square }
  expect puzzles(".\n Puzzle\n") fails BadRow { line: 2, mistake: :bad_square }
  expect puzzles(".\nx\n{full_of(".", 1, 40)}") fails BadRow { line: 2, mistake: :bad_square }
}

test "a side may be 30 squares, and no more" {
  expect puzzles(full_of("1", 30, 30))[0].clues.cells.size == 900
  expect puzzles("\n{full_of(".", 31, 2)}") fails BadRow { line: 2, mistake: :too_large }
  expect puzzles("\n{full_of(".", 2, 40)}") fails BadRow { line: 32, mistake: :too_large }
}

test "any bytes are read, or refused at one of their lines" (text: List<u8>) {
  _ = puzzles(text) catch e { expect 1 <= e.line <= text.lines().size }
}

// Returns every file of that many lines, each of which is one of these kinds.
fn files_of(line_count: Int) -> List<Text> {
  if line_count == 0 { return [""] }
  kinds = ["", "Puzzle 2", "Key 2", "Key West special", "1 2 2", "1  2* 2*", "3 . .", "2 2\t."]
  files_of(line_count - 1).flat_map(start => kinds.map(line => "{start}{line}\n"))
}

test "every blank square is in a puzzle that's read, unless the file is refused" {
  for text in files_of(each(1..=5)) {
    listings = puzzles(text) catch _ { continue }
    expect listings.sum(found => found.clues.cells.count(cell => cell is none)) == text.count(".")
  }
}
