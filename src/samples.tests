// Boards for tests, written as rows of digits with a dot for a blank.
import random
import ./attempt { Attempt }
import ./board { Board }
import ./divide
import ./grid { Grid }
import ./puzzle { Puzzle }
import ./rules { Digit }
import ./search

pub fn board(rows: Str) -> Board {
  lines = rows.words().list()
  cells = lines.join("").bytes.map(byte => Digit.of(Int(byte) - Int('0')))
  Board(Grid(lines[0].size, lines.size), cells)
}

pub fn quickly_solved(clues: Board) -> Puzzle? { Puzzle.of(Attempt.quick(clues)) }

pub fn puzzle(rows: Str) -> Puzzle { quickly_solved(board(rows)) else panic("that's no puzzle") }

// Erases a random solution's numbers for as long as it's the only one, however hard that makes it.
pub fn thinned(grid: Grid, seed: Int) -> (Board, List<Int>) {
  var rng = random.new(seed), squares = grid.squares()
  solution = divide.into_lakes(grid, edit rng)
  var clues = Board(grid, solution.map(number => some(Digit(number))))
  rng.shuffle(edit squares)
  for square in squares {
    var trial = copy clues
    trial.erase(square)
    findings = search.run(trial)
    if findings.is_complete and findings.solutions.size == 1 { clues = trial }
  }

  (clues, solution)
}
