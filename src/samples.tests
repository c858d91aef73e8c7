// Boards for tests, written as rows of digits with a dot for a blank.
import random
import ./attempt { Attempt }
import ./board { Board }
import ./divide
import ./grid { Grid }
import ./puzzle { Puzzle }
import ./rules { Digit }
import ./rules_model
import ./search

pub fn board(rows: Str) -> Board {
  lines = rows.words().list()
  cells = lines.join("").bytes.map(byte => Digit.of(Int(byte) - Int('0')))
  Board(Grid(lines[0].size, lines.size), cells)
}

pub fn quickly_solved(clues: Board) -> Puzzle? { Puzzle.of(Attempt.quick(clues)) }

pub fn puzzle(rows: Str) -> Puzzle { quickly_solved(board(rows)) else panic("that's no puzzle") }

// Returns an easy puzzle that's all clues.
pub fn full_puzzle(grid: Grid, solution: [Int]) -> Puzzle {
  clues = Board(grid, solution.map(number => Digit.of(number)))
  quickly_solved(clues) else panic("a full grid has one solution")
}

// Some clues, and all of the model's solutions that keep them.
pub data Case { clues: Board, solutions: List<List<Int>> }

// Draws each case's clues from one of the model's solutions, keeping each number with the chance
// `kept`. With the chance `slip`, one square then gets a random digit.
pub fn model_cases(grid: Grid, seed: Int, count: Int, kept: F64, slip: F64? = none) -> List<Case> {
  all = rules_model.all_solutions(grid.width, grid.height)
  var rng = random.new(seed)
  List.filled_by(count, _ => {
    source = all[rng.below(all.size)]
    var cells = source.map(number => if rng.chance(kept) { Digit.of(number) } else { none })
    if slip is some(chance) and rng.chance(chance) {
      cells[rng.below(cells.size)] = Digit(rng.below(9) + 1)
    }

    Case {
      clues: Board(grid, cells),
      solutions: all.filter(numbers => rules_model.keeps(numbers, cells)),
    }
  })
}

// Erases a random solution's numbers for as long as it's the only one, however hard that makes it.
pub fn thinned(grid: Grid, seed: Int) -> (Board, List<Int>) {
  var rng = random.new(seed), squares = grid.squares()
  solution = divide.into_lakes(grid, edit rng)
  var clues = Board(grid, solution.map(number => some(Digit(number))))
  rng.shuffle(edit squares)
  for square in squares {
    var trial = copy clues
    trial.erase(square)
    findings = search.run(trial)
    if findings.is_complete and findings.solutions.size == 1 { clues = trial }
  }

  (clues, solution)
}
