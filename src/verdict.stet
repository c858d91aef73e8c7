// Judges a puzzle that someone brought.
import ./attempt { Attempt, all_hard_reasoning }
import ./board { Board }
import ./puzzle { Puzzle }
import ./quick_solver
import ./search

pub type Verdict =
  | fit(Puzzle)
  | no_solution
  | several(first: List<Int>, second: List<Int>)
  | too_hard(solution: List<Int>)
  | undecided

// What each verdict says, whatever lakes a solution might have without a clue.
spec fn Verdict.is_true_of(self, clues: Board) -> Bool {
  match self {
    :fit(puzzle) => puzzle.clues == clues  // A Puzzle's own claims say the rest.
    :no_solution => every numbers: List<Int> { not clues.is_solved_by(numbers) }
    :several(first, second) =>
      clues.is_solved_by(first) and clues.is_solved_by(second) and first < second
    :too_hard(solution) => clues.is_solved_by(solution) and every other: List<Int> {
      if clues.is_solved_by(other) { other == solution }
    }
    :undecided => clues.grid.area() > 25
  }
}

pub fn Verdict.of(clues: Board) -> Verdict {
  claim result.is_true_of(clues)
  claim if result is :too_hard(_) { quick_solver.solve(clues, :hard).cells.has(none) }
  claim if result is :too_hard(_) {
    progress = all_hard_reasoning(clues)
    progress.is_complete and progress.board.cells.has(none)
  }

  // Clues that the quick solver finishes are fit, however long a search of them would take.
  quick = Attempt.quick(clues)
  if Puzzle.of(quick) is some(solved) { return :fit(solved) }

  // Trying every supposition is slow, and can't finish clues that have no solution, or several.
  findings = search.run(clues)
  if findings.solutions is [a, b, ..] {
    return if a < b { :several(a, b) } else { :several(b, a) }
  }

  if findings.solutions.is_empty() and findings.is_complete { return :no_solution }

  full = quick.in_full()
  if Puzzle.of(full) is some(solved) { return :fit(solved) }
  match findings.solutions {
    [only] if findings.is_complete and full.is_complete => :too_hard(only)
    else => :undecided
  }
}
