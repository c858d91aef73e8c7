// Solves a puzzle as a reader would. It only writes a number that every solution has, so a puzzle
// that it finishes has no second solution.
//
// It does all of the easy and medium reasoning, but only the quick part of the hard: it follows
// just one chain of moves from a supposition. The maker relies on it, so a change to what it finds
// changes the puzzles that each seed makes.
import ./board { Board }
import ./chart { Chart }
import ./choices
import ./grade { Grade, max_chain }
import ./move { Move }
import ./supposing { Supposer }

// Returns the board with all that this solver can fill in at a grade.
pub fn solve(take board: Board, grade: Grade) -> Board {
  claim every numbers: List<Int> {
    if (old board).is_solved_by(numbers) { result.is_solved_by(numbers) }
  }

  squares = board.grid.squares()
  while advance(edit board, squares, grade) {}
  board
}

// Looks at some squares and writes the moves that they force, by the easiest reasoning that gets
// anywhere. Returns false if it's stuck.
pub fn advance(edit board: Board, squares: [Int], grade: Grade) -> Bool {
  claim every numbers: List<Int> {
    if (old board).is_solved_by(numbers) { board.is_solved_by(numbers) }
  }

  if grade.easier is some(easier) and advance(edit board, squares, easier) { return true }

  var has_moved = false
  for square in squares {
    if choices_at(board, square, grade) is some([move]) {
      board.write(move)
      has_moved = true

      // Supposing is slow, and easier moves are likely to follow this one.
      if grade is :hard { break }
    }
  }

  has_moved
}

fn choices_at(board: Board, square: Int, grade: Grade) -> List<Move>? {
  claim if result is some(moves) { board.is_exhaustive(moves) }

  match grade {
    :easy => choices.at_a_glance(board, square)
    :medium => choices.by_counting(board, square)
    :hard => {
      var supposer = QuickSupposer { board }
      supposer.survivors(square)
    }
  }
}

type QuickSupposer { board: read Board }

QuickSupposer is Supposer {
  fn board(self) -> read Board { @board }

  fn is_dead_end(edit self, move: Move) -> Bool { chain_to_dead_end(@board, move) is not none }
}

// Supposes a move, and follows what it forces nearby. If some square runs out of choices, this
// returns the forced moves that led there.
fn chain_to_dead_end(board: Board, move: Move) -> List<Move>? {
  claim every numbers: List<Int> {
    if board.is_solved_by(numbers) and move.is_in(numbers) { result is none }
  }

  // README.md promises this number, so it doesn't come from `max_chain`.
  claim if result is some(forced) { forced.size <= 8 }
  claim Board.write.calls.size <= 1 + 8  // The supposed move is written too.

  var trial = copy board, chain: List<Move> = [move]
  trial.write(move)
  for link in 0..max_chain + 1 {
    invariant Board.write.calls.size == chain.size

    // Only forced moves are written, so the trial keeps each solution that has the supposed one.
    invariant every numbers: List<Int> {
      if board.is_solved_by(numbers) and move.is_in(numbers) { trial.is_solved_by(numbers) }
    }

    written = chain.get(link)?.square else break
    for square in [written] + board.grid.neighbors[written] {
      // Each move that's written joins the chain, so the chain's limit bounds them.
      invariant Board.write.calls.size == chain.size

      // Saying this again saves the prover a long search.
      invariant every numbers: List<Int> {
        if board.is_solved_by(numbers) and move.is_in(numbers) { trial.is_solved_by(numbers) }
      }

      moves = choices.by_counting(trial, square) else continue
      if moves.is_empty() { return chain.split_off(1) }
      if moves is [forced] and chain.size <= max_chain {
        trial.write(forced)
        chain.push(forced)
      }
    }
  }

  none
}
