// Writes a booklet or a verdict as text, for a terminal or for another program.
import ./board { Board }
import ./booklet { Booklet }
import ./verdict { Verdict }

const min_column = 3

pub fn render(book: Booklet) -> Text {
  var text = "{book.label()}\n"
  for at, puzzle in book.puzzles {
    text.add("\nPuzzle {at + 1}, {puzzle.grade}\n{clues(puzzle.clues)}")
  }

  for at, puzzle in book.puzzles {
    text.add("\nKey {at + 1}\n{key(puzzle.clues, puzzle.solution)}")
  }

  text
}

// Returns a verdict's line, and the solutions that it shows.
pub fn describe(verdict: Verdict, board: Board) -> Text {
  match verdict {
    :fit(puzzle) => "{puzzle.grade}, {puzzle.hidden_lakes().size} hidden\n"
    :no_solution => "no solution\n"
    :several(first, second) => "more than one solution\n{key(board, first)}or\n{key(board, second)}"
    :too_hard(solution) => "too hard\n{key(board, solution)}"
    :undecided => "undecided\n"
  }
}

fn clues(board: Board) -> Text {
  rows(board, square => if board.cells[square] is some(digit) { "{digit}" } else { "." })
}

// A star marks each square of a hidden lake.
fn key(board: Board, solution: [Int]) -> Text {
  hidden = board.hidden_lakes(solution)
  rows(board, square => {
    mark = if hidden.any(lake => lake.has(square)) { "*" } else { "" }
    "{solution[square]}{mark}"
  })
}

fn rows(board: Board, label: fn(Int) -> Text) -> Text {
  entries = board.grid.squares().map(square => label(square))
  var column = min_column
  for entry in entries { column = max(column, entry.size + 1) }
  labels = entries.map(entry => entry.pad_end(column))
  labels.chunks(board.grid.width).map(row => "{row.join("").trim_end()}\n").join("")
}
