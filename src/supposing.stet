// The hard grade's reasoning, as far as the quick solver and the full one share it.
import ./board { Board }
import ./chart { Chart }
import ./choices
import ./move { Move }

// Follows suppositions on a board. The solvers differ in which dead ends they can see.
pub trait Supposer {
  board(self) -> read Board

  is_dead_end(edit self, move: Move) -> Bool
    claim @board() == (old self).board()
    claim every numbers: List<Int> {
      if @board().is_solved_by(numbers) and move.is_in(numbers) { not result }
    }
}

// Tries each choice at a square, and drops the dead ends. Returns none as soon as two survive.
pub fn Supposer.survivors(edit self, square: Int) -> List<Move>? {
  claim @board() == (old self).board()
  claim if result is some(moves) { @board().is_exhaustive(moves) }

  candidates = try choices.by_counting(@board(), square)
  var survivors = List<Move>()
  for at, move in candidates {
    invariant every numbers: List<Int> {
      every i in 0..at {
        if @board().is_solved_by(numbers) and candidates[i].is_in(numbers) {
          survivors.has(candidates[i])
        }
      }
    }

    if not @is_dead_end(move) { survivors.push(move) }
    if survivors.size > 1 { return none }
  }

  survivors
}
