// Does all that the hard grade's reasoning allows, for brought puzzles that the quick solver can't
// finish. It finds a chain of moves from a supposition to a dead end if there's any, so how far it
// gets doesn't depend on which way up a puzzle is.
import ./board { Board }
import ./budget { Budget, max_work }
import ./grade { max_chain }
import ./move { Move }
import ./outlook { Outlook }
import ./supposing { Supposer }

// What could be filled in, and whether there was time to try every supposition.
pub data Progress { board: Board, is_complete: Bool }

pub fn solve(board: Board, work_limit: Int = max_work) -> Progress {
  claim every numbers: List<Int> {
    if board.is_solved_by(numbers) { result.board.is_solved_by(numbers) }
  }

  claim result.is_complete or board.grid.area() > 25

  var budget = Budget(board.grid, work_limit)
  outlook = Outlook.of(board, edit budget)
    else return Progress { board, is_complete: not budget.is_spent() }

  var supposer = FullSupposer { outlook, budget }
  Progress { board: supposer.fill() else board, is_complete: not supposer.budget.is_spent() }
}

type FullSupposer { outlook: Outlook, budget: Budget }

FullSupposer is Supposer {
  fn board(self) -> read Board { @outlook.board }

  fn is_dead_end(edit self, move: Move) -> Bool {
    reaches_dead_end(@outlook, move, max_chain, [], edit @budget)
  }
}

// Goes round the squares until none of them tells any more. Returns none if there's no solution.
fn FullSupposer.fill(edit self) -> Board? {
  claim every numbers: List<Int> {
    if (old self).board().is_solved_by(numbers) {
      result is some(filled) and filled.is_solved_by(numbers)
    }
  }

  area = @board().grid.area()
  var square = 0, untried = area
  while untried > 0 and not @budget.is_spent() {
    if not @outlook.forced.is_empty() {
      @outlook = try @outlook.after(@outlook.forced, edit @budget)
    } else if @board().is_worth_a_look(square) and @survivors(square) is some([move]) {
      @outlook = try @outlook.after([move], edit @budget)
      untried = area
    } else {
      square = (square + 1) % area
      untried -= 1
    }
  }

  @outlook.board
}

// Whether a move, and up to `moves_left` forced ones after it, can come to a dead end. Their order
// makes no difference, so a move that has been tried is ruled out of the chains that remain.
fn reaches_dead_end(
  before: Outlook,
  move: Move,
  moves_left: Int,
  ruled_out: [Move],
  edit budget: Budget,
) -> Bool {
  claim every numbers: List<Int> {
    if before.board.is_solved_by(numbers) and move.is_in(numbers) { not result }
  }

  outlook = before.after([move], edit budget) else return true
  var tried = copy ruled_out

  // The latest to be found come first, since they carry on from this move.
  for _, next in reverse outlook.forced {
    if tried.has(next) { continue }
    if budget.is_spent() or not may_reach_dead_end(outlook, moves_left, tried, edit budget) {
      return false
    }

    if reaches_dead_end(outlook, next, moves_left - 1, tried, edit budget) { return true }
    tried.push(next)
  }

  false
}

// Makes all the forced moves at once, in each of several rounds. No chain of that many moves gets
// further, so unless this comes to a dead end, none has to be tried.
fn may_reach_dead_end(
  take outlook: Outlook,
  rounds: Int,
  tried: [Move],
  edit budget: Budget,
) -> Bool {
  for _ in 0..rounds {
    moves = outlook.forced.filter(move => not tried.has(move))
    if moves.is_empty() { break }
    outlook = outlook.after(moves, edit budget) else return true
  }

  false
}
