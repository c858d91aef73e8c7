// Makes a puzzle by erasing numbers from a solution, for as long as the quick solver can get them
// back.
import random { Rng }
import ./attempt { Attempt }
import ./board { Board }
import ./chart { Chart }
import ./divide
import ./grade { Grade }
import ./grid { Grid }
import ./puzzle { Puzzle }
import ./quick_solver
import ./rules { Digit }

// A grid may be too small for a grade, so the search has to end somewhere.
const max_attempts = 1000

// The first attempts each compare several divisions, and keep the one with the best score. The rest
// take what comes, since on a tiny grid every puzzle of a grade may be outscored by easier ones.
const choosy_attempts = 200
const divisions_to_compare = 8

// Each square of a hidden lake earns this, apart from the first, since a lone 1 is no discovery.
const hidden_square_bonus = 3

// At most one lake is hidden for this many squares, so that finding one is still a surprise.
const squares_per_hidden_lake = 20

// An erased number has to follow from this many of the squares around it. That keeps a large grid
// quick to make.
const nearby_squares = 100

// A puzzle in the making. It scores a point for each blank, and more for those in hidden lakes.
type Draft { clues: Board, grade: Grade, lakes: List<List<Int>>, score: Int = 0 }

// Returns none if no attempt gives a puzzle of that grade with a hidden lake.
pub fn make(grid: Grid, grade: Grade, edit rng: Rng) -> Puzzle? {
  claim if result is some(made) { made.grade == grade and made.hidden_lakes().size > 0 }
  claim if result is some(made) { made.clues.grid == grid }

  for attempt in 0..max_attempts {
    divisions = if attempt < choosy_attempts { divisions_to_compare } else { 1 }
    draft = best_draft(grid, grade, divisions, edit rng)

    // A supposition is only followed so far, so once in a while the quick solver misses a move that
    // it found when other squares were blank.
    made = Puzzle.of(Attempt.quick(draft.clues)) else continue
    if made.grade == grade and made.hidden_lakes().size > 0 { return made }
  }

  none
}

fn best_draft(grid: Grid, grade: Grade, divisions: Int, edit rng: Rng) -> Draft {
  var best = Draft(grid, grade, edit rng)
  for _ in 1..divisions {
    draft = Draft(grid, grade, edit rng)
    if draft.score > best.score { best = draft }
  }

  best
}

// Whole lakes are erased first, while their shores are still fully marked.
fn Draft.new(grid: Grid, grade: Grade, edit rng: Rng) -> Draft {
  numbers = divide.into_lakes(grid, edit rng)
  clues = Board(grid, numbers.map(number => some(Digit(number))))
  var draft = Draft { clues, grade, lakes: rules.lakes(grid, numbers) }
  draft.hide_lakes(edit rng)
  draft.thin_clues(edit rng)
  draft
}

// Erases whole lakes, trying the largest first.
fn Draft.hide_lakes(edit self, edit rng: Rng) {
  var wanted = @clues.grid.area().ceil_div(squares_per_hidden_lake)
  rng.shuffle(edit @lakes)
  for lake in @lakes.sorted_by(squares => -squares.size) {
    if wanted > 0 and @try_erase(lake) {
      wanted -= 1
      @score += (lake.size - 1) * hidden_square_bonus
    }
  }
}

// Erases single numbers, but leaves each lake its last one.
fn Draft.thin_clues(edit self, edit rng: Rng) {
  var turns = @lakes.flat_map(lake => lake.map(square => (square, copy lake)))
  rng.shuffle(edit turns)
  for (square, lake) in turns {
    if lake.count(other => not @clues.is_blank(other)) > 1 { _ = @try_erase([square]) }
  }
}

// Erases some squares if the solver can fill them in again, and returns whether it did.
fn Draft.try_erase(edit self, squares: [Int]) -> Bool {
  var trial = copy @clues
  for square in squares { trial.erase(square) }

  nearby = trial.grid.flood(squares[0], nearby_squares, _ => true)
  while squares.any(square => trial.is_blank(square)) {
    if not quick_solver.advance(edit trial, nearby, @grade) { return false }
  }

  for square in squares { @clues.erase(square) }
  @score += squares.size
  true
}
