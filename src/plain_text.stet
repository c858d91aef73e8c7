// Writes a booklet as text, for a terminal or for another program.
import ./booklet { Booklet }
import ./puzzle { Puzzle }

pub fn render(book: Booklet) -> Text {
  var text = "{book.label()}\n"
  for at, puzzle in book.puzzles {
    text.add("\nPuzzle {at + 1}, {puzzle.grade}\n{clues(puzzle)}")
  }

  for at, puzzle in book.puzzles { text.add("\nKey {at + 1}\n{key(puzzle)}") }
  text
}

fn clues(puzzle: Puzzle) -> Text {
  rows(puzzle, square => if puzzle.clues.cells[square] is some(digit) { "{digit}" } else { "." })
}

// A star marks each square of a hidden lake.
fn key(puzzle: Puzzle) -> Text {
  hidden = puzzle.hidden_lakes()
  rows(puzzle, square => {
    mark = if hidden.any(lake => lake.has(square)) { "*" } else { "" }
    "{puzzle.solution[square]}{mark}"
  })
}

fn rows(puzzle: Puzzle, label: fn(Int) -> Text) -> Text {
  grid = puzzle.clues.grid
  labels = grid.squares().map(square => label(square).pad_end(3))
  labels.chunks(grid.width).map(row => "{row.join("").trim_end()}\n").join("")
}
