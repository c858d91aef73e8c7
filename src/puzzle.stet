// A puzzle that's fit to print.
import ./board { Board }
import ./full_solver
import ./grade { Grade }
import ./quick_solver
import ./rules

pub type Puzzle {
  pub readonly clues: Board,
  pub readonly solution: List<Int>,
  pub readonly grade: Grade,
}
  claim @clues.is_solved_by(@solution)
  // There's no other solution, whatever lakes it might add without a clue.
  claim every other: List<Int> {
    if @clues.is_solved_by(other) { other == @solution }
  }
  // This grade's reasoning fills in every square, and each easier one's gets stuck.
  claim not quick_solver.solve(@clues, @grade).cells.has(none)
    or (@grade is :hard
      and not full_solver.solve(quick_solver.solve(@clues, :hard)).board.cells.has(none))
  claim every easier: Grade {
    if Int(easier) < Int(@grade) { quick_solver.solve(@clues, easier).cells.has(none) }
  }

pub type Attempt = solved(Puzzle) | stuck(Board)

// Solves some clues, and gives them the easiest grade at which the solver finishes them. If there's
// none, this returns how far it got.
pub fn attempt(clues: Board) -> Attempt {
  claim if result is :solved(puzzle) {
    puzzle.clues == clues and not quick_solver.solve(clues, puzzle.grade).cells.has(none)
  }

  claim if result is :stuck(worked) { worked == quick_solver.solve(clues, :hard) }
  claim every numbers: List<Int> {
    if result is :stuck(_) and clues.is_solved_by(numbers) {
      every grade: Grade { quick_solver.solve(clues, grade).cells.has(none) }
    }
  }

  var worked = copy clues
  for grade in Grade.all {
    worked = quick_solver.solve(clues, grade)
    if solution_on(worked, clues) is some(solution) {
      return :solved(Puzzle { clues, solution, grade })
    }
  }

  :stuck(worked)
}

pub fn Puzzle.of(clues: Board) -> Puzzle? {
  claim if result is some(puzzle) { puzzle.clues == clues }
  claim every numbers: List<Int> {
    if result is none and clues.is_solved_by(numbers) {
      quick_solver.solve(clues, :hard).cells.has(none)
    }
  }

  if attempt(clues) is :solved(puzzle) { puzzle } else { none }
}

// Returns a hard puzzle, if supposing has finished what the solver couldn't.
pub fn Puzzle.supposed(clues: Board, worked: Board) -> Puzzle? {
  proved require worked == full_solver.solve(quick_solver.solve(clues, :hard)).board
  proved require every numbers: List<Int> {
    if clues.is_solved_by(numbers) {
      worked.is_solved_by(numbers)
        and every grade: Grade { quick_solver.solve(clues, grade).cells.has(none) }
    }
  }

  claim if result is some(puzzle) { puzzle.clues == clues }
  claim every numbers: List<Int> {
    if result is none and clues.is_solved_by(numbers) { worked.cells.has(none) }
  }

  Puzzle { clues, solution: try solution_on(worked, clues), grade: :hard }
}

// Returns a board's numbers, if it's full and they solve the clues.
fn solution_on(worked: Board, clues: Board) -> List<Int>? {
  proved require every numbers: List<Int> {
    if clues.is_solved_by(numbers) { worked.is_solved_by(numbers) }
  }

  claim if result is some(solution) { clues.is_solved_by(solution) }
  claim every other: List<Int> {
    if result is some(solution) and clues.is_solved_by(other) { other == solution }
  }

  claim if result is not none { not worked.cells.has(none) }
  claim every numbers: List<Int> {
    if result is none and clues.is_solved_by(numbers) { worked.cells.has(none) }
  }

  var numbers = List<Int>()
  for square, cell in worked.cells {
    digit = try cell
    if clues.cells[square] is some(clue) and clue != digit { return none }
    numbers.push(digit)
  }

  if rules.follows_rules(clues.grid, numbers) { numbers } else { none }
}

pub fn Puzzle.hidden_lakes(self) -> List<List<Int>> {
  claim every lake in result { @clues.is_hidden_lake(@solution, lake) }
  claim every lake: List<Int> {
    if @clues.is_hidden_lake(@solution, lake) {
      every square in lake {
        any listed in result { listed.has(square) }
      }
    }
  }

  @clues.hidden_lakes(@solution)
}
