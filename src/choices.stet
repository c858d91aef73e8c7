// What a reader can tell by looking at one square.
import ./board { Board }
import ./chart { Chart }
import ./lemmas { lake_spills_out, spills_out }
import ./move { Move }
import ./rules { Digit, max_digit }

// Every solution has at least one of these moves. So a single move is forced, and an empty list
// means that the board has no solution.
pub spec fn is_exhaustive(board: Board, moves: [Move]) -> Bool {
  every numbers: List<Int> {
    if board.is_solved_by(numbers) {
      any move in moves { move.is_in(numbers) }
    }
  }
}

// Looks only at a pond's ways out, and at pockets of one or two squares.
pub fn at_a_glance(board: Board, square: Int) -> List<Move>? {
  claim if result is some(moves) { is_exhaustive(board, moves) }

  digit = board.cells[square] else return pocket_fillings(board, square, 2)
  ways_out(board, Move { square, number: digit })
}

// Looks at the room that a pond needs too, and at larger pockets.
pub fn by_counting(board: Board, square: Int) -> List<Move>? {
  claim if result is some(moves) { is_exhaustive(board, moves) }

  digit = board.cells[square] else return pocket_fillings(board, square, max_digit)
  known = Move { square, number: digit }
  ways = try ways_out(board, known)
  strait(board, known) else ways
}

// A pond that's too small has to grow into a square on its shore. Returns none if it's finished.
fn ways_out(board: Board, known: Move) -> List<Move>? {
  require board.cells[known.square] == known.number
  claim if result is some(moves) { is_exhaustive(board, moves) }

  pond = board.pond(known)
  if pond.size >= known.number { return none }

  prove every numbers: List<Int> {
    if board.is_solved_by(numbers) { spills_out(board.grid, numbers, known.number, pond) }
  } by {
    lake_spills_out(board.grid, numbers, known.square, pond)
  }

  board.grid.shore(pond).map(square => Move { ..known, square }).filter(move => board.fits(move))
}

// Finds a square without which a pond would be shut in, or that it's shut in already.
fn strait(board: Board, known: Move) -> List<Move>? {
  require board.cells[known.square] == known.number
  claim if result is some(moves) { is_exhaustive(board, moves) }

  room = board.room(known) else return []
  for square in room {
    if board.is_blank(square) and board.room(known, dam: square) is none {
      return [Move { ..known, square }]
    }
  }

  none
}

// Returns all the squares without which a pond would be shut in, or none if it's shut in already.
pub fn straits(board: Board, known: Move) -> List<Move>? {
  require board.cells[known.square] == known.number
  claim every numbers: List<Int> {
    if board.is_solved_by(numbers) {
      result is some(moves) and every move in moves { move.is_in(numbers) }
    }
  }

  room = try board.room(known)
  room
    .filter(square => board.is_blank(square) and board.room(known, dam: square) is none)
    .map(square => Move { ..known, square })
}

// A pocket is a group of blank squares that numbers have shut in. This returns the digits that one
// of its squares could hold, in a lake from outside or in a new one with no clue. A large pocket
// could hide a lake of ten or more, so digits wouldn't cover it, and the result is none.
fn pocket_fillings(board: Board, square: Int, max_area: Digit) -> List<Move>? {
  claim if result is some(moves) { is_exhaustive(board, moves) }

  pocket = board.grid.flood(square, max_area + 1, other => board.is_blank(other))
  if pocket.size > max_area { return none }

  moves = List.filled_by(max_digit, at => Move { square, number: at + 1 })
  prove every numbers: List<Int> {
    if board.is_solved_by(numbers) {
      1 <= numbers[square] <= max_digit and moves[numbers[square] - 1].is_in(numbers)
    }
  } by {
    pocket_holds_digits(board, numbers, square, pocket)
  }

  moves.filter(move => board.fits(move) and board.room(move) is not none)
}

// A lake of ten or more would spill out of a small pocket, onto a square that shows a digit.
proof fn pocket_holds_digits(board: Board, numbers: [Int], square: Int, pocket: [Int]) {
  require board.is_solved_by(numbers), pocket.has(square), pocket.size <= max_digit
  require every a in pocket {
    board.grid.has(a)
      and every b in board.grid.neighbors[a] { pocket.has(b) or board.cells[b] is not none }
  }

  claim 1 <= numbers[square] <= max_digit

  if numbers[square] > max_digit { lake_spills_out(board.grid, numbers, square, pocket) }
}
