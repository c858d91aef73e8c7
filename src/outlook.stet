// A board, with every move that easy or medium reasoning forces on it, anywhere. Short of a dead
// end, a move stays forced whatever else is written, so only nearby squares need another look.
import ./board { Board }
import ./budget { Budget }
import ./chart { Chart }
import ./choices
import ./move { Move }
import ./rules { max_digit }

// In units of work. Looking at a pond costs the square of its number.
const cost_of_passing = 2
const cost_of_a_pocket = 40

pub type Outlook { pub readonly board: Board, pub readonly forced: List<Move> }
  claim every numbers: List<Int> {
    if @board.is_solved_by(numbers) { are_in(@forced, numbers) }
  }

pub spec fn are_in(moves: [Move], numbers: [Int]) -> Bool {
  every move in moves { move.is_in(numbers) }
}

// Returns none if a lake has no room, or a square of a pocket has no number.
pub fn Outlook.of(board: Board, edit budget: Budget) -> Outlook? {
  claim every numbers: List<Int> {
    if board.is_solved_by(numbers) { result is some(outlook) and outlook.board == board }
  }

  look(board, board.grid.squares(), [], edit budget)
}

// Writes some moves. Returns none at a dead end, as `of` does, or if they don't all fit.
pub fn Outlook.after(self, moves: [Move], edit budget: Budget) -> Outlook? {
  claim every numbers: List<Int> {
    if @board.is_solved_by(numbers) and are_in(moves, numbers) {
      result is some(next) and next.board.is_solved_by(numbers)
    }
  }

  var board = copy @board
  for move in moves {
    if not board.fits(move) { return none }
    board.write(move)
  }

  look(board, nearby(board, moves), @forced.filter(move => not moves.has(move)), edit budget)
}

fn look(
  take board: Board,
  squares: [Int],
  take forced: List<Move>,
  edit budget: Budget,
) -> Outlook? {
  proved require every numbers: List<Int> {
    if board.is_solved_by(numbers) { are_in(forced, numbers) }
  }

  claim every numbers: List<Int> {
    if (old board).is_solved_by(numbers) { result is some(outlook) and outlook.board == old board }
  }

  budget.spend(squares.size * cost_of_passing)
  for square in squares {
    if not board.is_worth_a_look(square) { continue }
    for move in try forced_at(board, square, edit budget) { forced.push_unique(move) }
  }

  Outlook { board, forced }
}

fn forced_at(board: Board, square: Int, edit budget: Budget) -> List<Move>? {
  claim every numbers: List<Int> {
    if board.is_solved_by(numbers) { result is some(moves) and are_in(moves, numbers) }
  }

  if board.cells[square] is some(digit) {
    budget.spend(digit * digit)
    return choices.every_strait(board, Move { square, number: digit })
  }

  fillings = choices.by_counting(board, square) else return []
  budget.spend(cost_of_a_pocket)
  match fillings {
    [] => none
    [only] => [only]
    else => []
  }
}

// Returns the squares whose choices some moves may have changed. A move takes room from other lakes
// at its own square, and from equal ones on its pond's shore. That only matters to a lake that can
// reach there, in fewer steps than its area.
fn nearby(board: Board, moves: [Move]) -> List<Int> {
  ponds = moves.flat_map(move => board.pond(move))
  var reached = List<Int>(), is_seen = List.filled(board.cells.size, false)
  var ring = ponds + board.grid.shore(ponds).filter(square => board.is_blank(square))
  for steps in 0..max_digit {
    var next = List<Int>()
    for square in ring {
      if replace(edit is_seen[square], true) { continue }
      if steps == 0 or may_grow(board, square, steps) {
        reached.push(square)
        next.extend(board.grid.neighbors[square])
      }
    }

    ring = next
  }

  reached
}

// Whether a square could be in an unfinished lake that reaches some steps away.
fn may_grow(board: Board, square: Int, steps: Int) -> Bool {
  digit = board.cells[square] else return true
  digit > steps and board.pond(Move { square, number: digit }).size < digit
}
