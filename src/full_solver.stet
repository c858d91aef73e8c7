// Does all that the hard grade's reasoning allows, for brought puzzles that the quick solver can't
// finish. It finds a chain of moves from a supposition to a dead end if there's any, so how far it
// gets doesn't depend on which way up a puzzle is.
import ./board { Board, Move }
import ./choices { is_exhaustive }
import ./grade { max_chain }
import ./outlook { Outlook }
import ./search { small_area }

// It stops after this much work. That isn't a time, so every machine gets the same answers.
const max_work = 30_000_000

// What could be filled in, and whether there was time to try every supposition.
pub data Progress { board: Board, is_complete: Bool }

type Supposer { work_limit: Int?, work: Int = 0 }

pub fn solve(board: Board, work_limit: Int = max_work) -> Progress {
  claim every numbers: List<Int> {
    if board.is_solved_by(numbers) { result.board.is_solved_by(numbers) }
  }

  claim result.is_complete or board.grid.area() > 25

  var supposer = Supposer {
    work_limit: if board.grid.area() > small_area { work_limit } else { none },
  }

  Progress { board: supposer.fill(board) else board, is_complete: not supposer.is_spent() }
}

fn Supposer.is_spent(self) -> Bool { @work_limit is some(limit) and @work > limit }

// Goes round the squares until none of them tells any more. Returns none if there's no solution.
fn Supposer.fill(edit self, board: Board) -> Board? {
  claim every numbers: List<Int> {
    if board.is_solved_by(numbers) { result is some(filled) and filled.is_solved_by(numbers) }
  }

  var outlook = try Outlook.of(board, edit @work), square = 0, untried = board.cells.size
  while untried > 0 and not @is_spent() {
    if not outlook.forced.is_empty() {
      outlook = try outlook.after(outlook.forced, edit @work)
    } else if @survivors(outlook, square) is some([move]) {
      outlook = try outlook.after([move], edit @work)
      untried = board.cells.size
    } else {
      square = (square + 1) % board.cells.size
      untried -= 1
    }
  }

  outlook.board
}

// Tries each choice at a square, and drops those that fail. Returns none if two survive.
fn Supposer.survivors(edit self, outlook: Outlook, square: Int) -> List<Move>? {
  claim if result is some(moves) { is_exhaustive(outlook.board, moves) }

  if not outlook.board.is_worth_a_look(square) { return none }
  candidates = try choices.by_counting(outlook.board, square)
  var survivors = List<Move>()
  for at, move in candidates {
    invariant every numbers: List<Int> {
      every i in 0..at {
        if outlook.board.is_solved_by(numbers) and candidates[i].is_in(numbers) {
          survivors.has(candidates[i])
        }
      }
    }

    if not @is_dead_end(outlook, move, max_chain, []) { survivors.push(move) }
    if survivors.size > 1 { return none }
  }

  survivors
}

// Whether a move, and up to `moves_left` forced ones after it, can come to a dead end. Their order
// makes no difference, so a move that has been tried is ruled out of the chains that remain.
fn Supposer.is_dead_end(
  edit self,
  before: Outlook,
  move: Move,
  moves_left: Int,
  ruled_out: [Move],
) -> Bool {
  claim every numbers: List<Int> {
    if before.board.is_solved_by(numbers) and move.is_in(numbers) { not result }
  }

  outlook = before.after([move], edit @work) else return true
  var tried = copy ruled_out

  // The latest to be found come first, since they carry on from this move.
  for _, next in reverse outlook.forced {
    if tried.has(next) { continue }
    if @is_spent() or not @may_reach_dead_end(outlook, moves_left, tried) { return false }
    if @is_dead_end(outlook, next, moves_left - 1, tried) { return true }
    tried.push(next)
  }

  false
}

// Makes all the forced moves at once, in each of several rounds. No chain of that many moves gets
// further, so unless this comes to a dead end, none has to be tried.
fn Supposer.may_reach_dead_end(
  edit self,
  take outlook: Outlook,
  rounds: Int,
  tried: [Move],
) -> Bool {
  for _ in 0..rounds {
    moves = outlook.forced.filter(move => not tried.has(move))
    if moves.is_empty() { break }
    outlook = outlook.after(moves, edit @work) else return true
  }

  false
}
