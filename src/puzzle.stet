// A puzzle that's fit to print.
import ./attempt { Attempt, all_hard_reasoning }
import ./board { Board }
import ./grade { Grade }
import ./quick_solver
import ./rules

pub type Puzzle {
  pub readonly clues: Board,
  pub readonly solution: List<Int>,
  pub readonly grade: Grade,
}
  claim @clues.is_solved_by(@solution)
  // There's no other solution, whatever lakes it might add without a clue.
  claim every other: List<Int> {
    if @clues.is_solved_by(other) { other == @solution }
  }
  // This grade's reasoning fills in every square, and each easier one's gets stuck.
  claim not quick_solver.solve(@clues, @grade).cells.has(none)
    or (@grade is :hard and not all_hard_reasoning(@clues).board.cells.has(none))
  claim every easier: Grade {
    if Int(easier) < Int(@grade) { quick_solver.solve(@clues, easier).cells.has(none) }
  }

// Returns none unless the attempt has filled in every square, with numbers that solve its clues.
pub fn Puzzle.of(attempt: Attempt) -> Puzzle? {
  claim if result is some(puzzle) {
    puzzle.clues == attempt.clues
      and puzzle.grade == attempt.grade
      and not attempt.board.cells.has(none)
  }

  claim every numbers: List<Int> {
    if result is none and attempt.clues.is_solved_by(numbers) { attempt.board.cells.has(none) }
  }

  var solution = List<Int>()
  for cell in attempt.board.cells { solution.push(try cell) }
  if not attempt.clues.accepts(solution) { return none }
  Puzzle { clues: attempt.clues, solution, grade: attempt.grade }
}

pub fn Puzzle.hidden_lakes(self) -> List<List<Int>> {
  claim every lake in result { @clues.is_hidden_lake(@solution, lake) }
  claim every lake: List<Int> {
    if @clues.is_hidden_lake(@solution, lake) {
      every square in lake {
        any listed in result { listed.has(square) }
      }
    }
  }

  @clues.hidden_lakes(@solution)
}
