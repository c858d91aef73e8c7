// How far a reader gets with some clues, and at which grade.
import ./board { Board }
import ./full_solver { Progress }
import ./grade { Grade }
import ./quick_solver

pub type Attempt {
  pub readonly clues: Board,
  pub readonly grade: Grade,
  pub readonly board: Board,              // The clues, and all that has been filled in.
  pub readonly is_complete: Bool = true,  // This is false if the full solver gave up.
}
  claim every numbers: List<Int> {
    if @clues.is_solved_by(numbers) { @board.is_solved_by(numbers) }
  }
  // The board is this grade's work, and each easier grade gets stuck.
  claim @board == quick_solver.solve(@clues, @grade)
    or (@grade is :hard and @board == all_hard_reasoning(@clues).board)
  claim every easier: Grade {
    if Int(easier) < Int(@grade) { quick_solver.solve(@clues, easier).cells.has(none) }
  }

// What the hard grade makes of some clues: the full solver carries on from the quick one.
pub spec fn all_hard_reasoning(clues: Board) -> Progress {
  full_solver.solve(quick_solver.solve(clues, :hard))
}

// Runs the quick solver at the easiest grade at which it fills the board, or else at hard.
pub fn Attempt.quick(clues: Board) -> Attempt {
  claim result.clues == clues and result.board == quick_solver.solve(clues, result.grade)
  claim result.grade is :hard or not result.board.cells.has(none)

  for grade in [Grade.easy, :medium] {
    board = quick_solver.solve(clues, grade)
    if not board.cells.has(none) { return Attempt { clues, grade, board } }
  }

  Attempt { clues, grade: :hard, board: quick_solver.solve(clues, :hard) }
}

// Carries on with the full solver, if a quick attempt got stuck.
pub fn Attempt.in_full(self) -> Attempt {
  proved require @board == quick_solver.solve(@clues, @grade)
  proved require @grade is :hard or not @board.cells.has(none)
  claim result.clues == @clues
  claim if result.board.cells.has(none) {
    Progress { board: result.board, is_complete: result.is_complete } == all_hard_reasoning(@clues)
  }

  claim result.is_complete or not @is_complete or @board.grid.area() > 25

  if not @board.cells.has(none) { return self }
  Progress { board, is_complete } = full_solver.solve(@board)
  Attempt { ..self, board, is_complete }
}
