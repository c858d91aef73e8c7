// What a reader can tell by looking at one square.
import ./board { Board }
import ./chart { Chart }
import ./lemmas { lake_spills_out, spills_out }
import ./move { Move }
import ./rules { Digit, max_digit }

// Looks only at a pond's ways out, and at pockets of one or two squares.
pub fn at_a_glance(board: Board, square: Int) -> List<Move>? {
  claim if result is some(moves) { board.is_exhaustive(moves) }

  digit = board.cells[square] else return pocket_digits(board, square, 2)
  ways_out(board, Move { square, number: digit })
}

// Looks at the room that a pond needs too, and at larger pockets.
pub fn by_counting(board: Board, square: Int) -> List<Move>? {
  claim if result is some(moves) { board.is_exhaustive(moves) }

  digit = board.cells[square] else return pocket_digits(board, square, max_digit)
  known = Move { square, number: digit }
  ways = try ways_out(board, known)
  board.first_strait(known) else ways
}

// A pond that's too small has to grow into a square on its shore. Returns none if it's finished.
fn ways_out(board: Board, known: Move) -> List<Move>? {
  require board.cells[known.square] == known.number
  claim if result is some(moves) { board.is_exhaustive(moves) }

  pond = board.pond(known)
  if pond.size >= known.number { return none }

  prove every numbers: List<Int> {
    if board.is_solved_by(numbers) { spills_out(board.grid, numbers, known.number, pond) }
  } by {
    lake_spills_out(board.grid, numbers, known.square, pond)
  }

  board.grid.shore(pond).map(square => Move { ..known, square }).filter(move => board.fits(move))
}

// Returns the moves into all of a pond's straits, or none if it's shut in already.
pub fn every_strait(board: Board, known: Move) -> List<Move>? {
  require board.cells[known.square] == known.number
  claim every numbers: List<Int> {
    if board.is_solved_by(numbers) {
      result is some(moves) and every move in moves { move.is_in(numbers) }
    }
  }

  room = try board.room(known)
  room.filter(square => board.is_strait(known, square)).map(square => Move { ..known, square })
}

// Returns the digits that a square of a small pocket could hold. A larger pocket could hide a lake
// of ten or more, which a Board can't hold. The lowest comes first, and another order would change
// how much work the full solver does, and so which puzzles are undecided.
fn pocket_digits(board: Board, square: Int, max_area: Digit) -> List<Move>? {
  claim if result is some(moves) { board.is_exhaustive(moves) }

  var moves = try board.pocket_fillings(square, max_area)
  moves.sort_by(move => move.number)
  moves
}
