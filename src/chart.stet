// How lakes can grow, merge or be shut in, on any grid that's partly filled in. The solvers work on
// a Board, and the search on a Sketch.
import ./grid { Grid }
import ./lemmas
import ./move { Move }
import ./rules { is_solution }

pub trait Chart {
  grid(self) -> read Grid

  number_at(self, square: Int) -> Int?

  // A solution keeps what's written. Its other lakes may be anywhere, and of any size.
  spec is_solved_by(self, numbers: [Int]) -> Bool
    claim if result {
      is_solution(@grid(), numbers) and numbers.size == @grid().area()
    }
    claim every square in 0..numbers.size {
      if result and @number_at(square) is some(number) { numbers[square] == number }
    }

  // Returns false if it's plain that no solution has this move.
  fits(self, move: Move) -> Bool
    claim every numbers: List<Int> {
      if @is_solved_by(numbers) and move.is_in(numbers) { result }
    }
}

pub fn Chart.is_blank(self, square: Int) -> Bool { @number_at(square) is none }

// A pond is the part of a lake that's known so far. This returns the one that a move would be in,
// after merging with the equal numbers around it. It stops at one square too many.
pub fn Chart.pond(self, move: Move) -> List<Int> {
  claim result.has(move.square)
  claim every numbers: List<Int> {
    if @is_solved_by(numbers) and move.is_in(numbers) { result.size <= move.number }
  }

  pond = @grid().flood(move.square, move.number + 1, square => @number_at(square) == move.number)
  prove every numbers: List<Int> {
    if @is_solved_by(numbers) and move.is_in(numbers) { pond.size <= move.number }
  } by {
    lemmas.pond_is_within_lake(@grid(), numbers, move.square, pond)
  }

  pond
}

// Returns squares that a move's lake could spread over without using `dam`, or none if there are
// too few of them, so that the lake would be shut in.
pub fn Chart.room(self, move: Move, dam: Int? = none) -> List<Int>? {
  claim every numbers: List<Int> {
    if result is none and @is_solved_by(numbers) and move.is_in(numbers) {
      dam is some(square) and Move { ..move, square }.is_in(numbers)
    }
  }

  room = @grid()
    .flood(move.square, move.number, square => { square != dam and @fits(Move { ..move, square }) })

  if room.size >= move.number { return room }

  prove every numbers: List<Int> {
    if @is_solved_by(numbers) and move.is_in(numbers) {
      dam is some(square) and Move { ..move, square }.is_in(numbers)
    }
  } by {
    lemmas.lake_spills_out(@grid(), numbers, move.square, room)
  }

  none
}
