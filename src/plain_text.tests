import random
import ./grade { Grade }
import ./grid { Grid, Side }
import ./maker
import ./reading
import ./samples
import ./title

test "the puzzles come before the keys, which star the hidden lakes" {
  book = Booklet { seed: 7, puzzles: [samples.puzzle("3....1"), samples.puzzle("1. ..")] }
  expect render(book) == """
    Lakes of the Right Size, seed 7

    Puzzle 1, easy
    3  .  .  .  .  1

    Puzzle 2, hard
    1  .
    .  .

    Key 1
    3  3  3  2* 2* 1

    Key 2
    1  3*
    3* 3*

    """
}

test "a booklet's text reads back as the same puzzles, grades and keys" {
  (width, height): (Side, Side) = each((6, 5), (1, 30), (30, 1))
  var rng = random.new(each(0..3))
  made = Grade.all.filter_map(grade => maker.make(Grid(width, height), grade, edit rng))
  expect made.size == 3

  text = render(Booklet { seed: each(none, some(-7)), puzzles: made })
  expect reading.puzzles(text).filter_map(listing => samples.quickly_solved(listing.clues)) == made
}

fn reads_back(typed: Str, seed: Int?) -> Bool {
  puzzles = [samples.puzzle("3.."), samples.puzzle("1. ..")]
  text = render(Booklet { title: title.read(typed), seed, puzzles })
  reading.puzzles(text).filter_map(listing => samples.quickly_solved(listing.clues)) == puzzles
}

test "it reads back under a title that's like a row, a heading or nothing" {
  typed = each("June", "1", "3 . .", ".", "Key 1", "Puzzle 1, hard", "\u{feff}", "\u{feff}1")
  expect reads_back(typed, each(none, some(7)))
}

test "it reads back under any title" (typed: Text, seed: Int?) {
  expect reads_back(typed, seed) catch title.BadTitle(_) { true }
}

test "each solution's columns are one wider than its own longest entry" {
  board = samples.board("1..........")
  lakes = Verdict.several([1, 2, 2, 3, 3, 3, 5, 5, 5, 5, 5], [1] + List.filled(10, 10))
  expect describe(lakes, board) == """
    more than one solution
    1  2* 2* 3* 3* 3* 5* 5* 5* 5* 5*
    or
    1   10* 10* 10* 10* 10* 10* 10* 10* 10* 10*

    """

  lake = Verdict.too_hard(List.filled(100, 100))
  blank = samples.board(".......... ".repeat(10))
  expect describe(lake, blank).lines()[1] == List.filled(10, "100*").join(" ")
  expect describe(:undecided, blank) == "undecided\n"
}

// Deletes some of a booklet's puzzles and keys, and puts what's left after another file's text.
fn reads_back_in_part(typed: Str, seed: Int?) {
  puzzles = [samples.puzzle("1"), samples.puzzle("3.."), samples.puzzle("1. ..")]
  parts = render(Booklet { title: title.read(typed), seed, puzzles }).split_text("\n\n").list()
  for (earlier, count) in [("", 0), ("\n", 0), ("2 .\n\n", 1), ("Key 9\n1\n \n", 0)] {
    for kept in 1..64 {
      picked = [0, 1, 2].filter(at => (kept >> at) & 1 == 1)
      if picked.is_empty() { continue }
      sections =
        [0, 1, 2, 3, 4, 5].filter(at => (kept >> at) & 1 == 1).map(at => "{parts[at + 1]}\n")
      text = "{earlier}{parts[0]}\n\n{sections.join("\n")}"
      expect reading.puzzles(text)[count..].map(found => found.clues)
        == picked.map(at => puzzles[at].clues)
    }
  }
}

test "any of a booklet's puzzles can be picked, under a title that's like a row or a heading" {
  typed = each("June", "1", "1 2 2", "Vol. 2 ...", "Key 1", "Puzzle 1, hard", "\u{feff}")
  reads_back_in_part(typed, each(none, some(7)))
}

test "they can be picked under any title that has no dot on its own" (typed: Text, seed: Int?) {
  if not typed.split(' ').has(".") {
    reads_back_in_part(typed, seed) catch title.BadTitle(_) {}
  }
}
