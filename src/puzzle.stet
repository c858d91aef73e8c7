// A puzzle that's fit to print.
import ./board { Board }
import ./rules
import ./solver { Grade }

pub type Puzzle {
  pub readonly clues: Board,
  pub readonly solution: List<Int>,
  pub readonly grade: Grade,
}
  claim @clues.is_solved_by(@solution)
  // There's no other solution, whatever lakes it might add without a clue.
  claim every other: List<Int> {
    if @clues.is_solved_by(other) { other == @solution }
  }
  // The solver fills in every square at this grade, and gets stuck at each easier one.
  claim not solver.solve(@clues, @grade).cells.has(none)
  claim every easier: Grade {
    if Int(easier) < Int(@grade) { solver.solve(@clues, easier).cells.has(none) }
  }

// Solves some clues, and gives them the easiest grade whose reasoning is enough. Returns none if no
// grade's is.
pub fn Puzzle.of(clues: Board) -> Puzzle? {
  claim if result is some(puzzle) { puzzle.clues == clues }
  claim every numbers: List<Int> {
    if result is none and clues.is_solved_by(numbers) { solver.solve(clues, :hard).cells.has(none) }
  }

  for grade in Grade.all {
    if solution_by(clues, grade) is some(solution) { return Puzzle { clues, solution, grade } }
  }

  none
}

fn solution_by(clues: Board, grade: Grade) -> List<Int>? {
  claim if result is some(solution) { clues.is_solved_by(solution) }
  claim every other: List<Int> {
    if result is some(solution) and clues.is_solved_by(other) { other == solution }
  }

  claim if result is not none { not solver.solve(clues, grade).cells.has(none) }
  claim every numbers: List<Int> {
    if result is none and clues.is_solved_by(numbers) { solver.solve(clues, grade).cells.has(none) }
  }

  cells = solver.solve(clues, grade).cells
  var numbers = List<Int>()
  for square, cell in cells {
    digit = try cell
    if clues.cells[square] is some(clue) and clue != digit { return none }
    numbers.push(digit)
  }

  if rules.follows_rules(clues.grid, numbers) { numbers } else { none }
}

pub fn Puzzle.hidden_lakes(self) -> List<List<Int>> {
  claim every lake in result { @clues.is_hidden_lake(@solution, lake) }
  claim every lake: List<Int> {
    if @clues.is_hidden_lake(@solution, lake) {
      every square in lake {
        any listed in result { listed.has(square) }
      }
    }
  }

  @clues.hidden_lakes(@solution)
}
