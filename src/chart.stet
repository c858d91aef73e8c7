// How lakes can grow, merge or be shut in, on any grid that's partly filled in. The solvers work on
// a Board, and the search on a Sketch.
import ./grid { Grid }
import ./lemmas
import ./move { Move }
import ./rules { is_solution }

pub trait Chart {
  grid(self) -> read Grid

  number_at(self, square: Int) -> Int?

  // A solution keeps what's written. Its other lakes may be anywhere, and of any size.
  spec is_solved_by(self, numbers: [Int]) -> Bool
    claim if result {
      is_solution(@grid(), numbers) and numbers.size == @grid().area()
    }
    claim every square in 0..numbers.size {
      if result and @number_at(square) is some(number) { numbers[square] == number }
    }

  // Returns false if it's plain that no solution has this move.
  fits(self, move: Move) -> Bool
    claim every numbers: List<Int> {
      if @is_solved_by(numbers) and move.is_in(numbers) { result }
    }
}

// Every solution has at least one of these moves. So a single move is forced, and an empty list
// means that there's no solution.
pub spec fn Chart.is_exhaustive(self, moves: [Move]) -> Bool {
  every numbers: List<Int> {
    if @is_solved_by(numbers) {
      any move in moves { move.is_in(numbers) }
    }
  }
}

pub fn Chart.is_blank(self, square: Int) -> Bool { @number_at(square) is none }

// A pond is the part of a lake that's known so far. This returns the one that a move would be in,
// after merging with the equal numbers around it. It stops at one square too many.
pub fn Chart.pond(self, move: Move) -> List<Int> {
  claim result.has(move.square)
  claim every numbers: List<Int> {
    if @is_solved_by(numbers) and move.is_in(numbers) { result.size <= move.number }
  }

  pond = @grid().flood(move.square, move.number + 1, square => @number_at(square) == move.number)
  prove every numbers: List<Int> {
    if @is_solved_by(numbers) and move.is_in(numbers) { pond.size <= move.number }
  } by {
    lemmas.pond_is_within_lake(@grid(), numbers, move.square, pond)
  }

  pond
}

// Returns squares that a move's lake could spread over without using `dam`, or none if there are
// too few of them, so that the lake would be shut in.
pub fn Chart.room(self, move: Move, dam: Int? = none) -> List<Int>? {
  claim every numbers: List<Int> {
    if result is none and @is_solved_by(numbers) and move.is_in(numbers) {
      dam is some(square) and Move { ..move, square }.is_in(numbers)
    }
  }

  room = @grid()
    .flood(move.square, move.number, square => { square != dam and @fits(Move { ..move, square }) })

  if room.size >= move.number { return room }

  prove every numbers: List<Int> {
    if @is_solved_by(numbers) and move.is_in(numbers) {
      dam is some(square) and Move { ..move, square }.is_in(numbers)
    }
  } by {
    lemmas.lake_spills_out(@grid(), numbers, move.square, room)
  }

  none
}

// A strait is a blank square without which a move's lake would be shut in.
pub fn Chart.is_strait(self, move: Move, square: Int) -> Bool {
  claim every numbers: List<Int> {
    if result and @is_solved_by(numbers) and move.is_in(numbers) {
      Move { ..move, square }.is_in(numbers)
    }
  }

  @is_blank(square) and @room(move, dam: square) is none
}

// Returns the move into a pond's first strait as its only choice, or no choices if it's shut in
// already. The result is none if it has room, and no strait.
pub fn Chart.first_strait(self, known: Move) -> List<Move>? {
  require @number_at(known.square) == known.number
  claim if result is some(moves) { @is_exhaustive(moves) }

  room = @room(known) else return []
  for square in room {
    if @is_strait(known, square) { return [Move { ..known, square }] }
  }

  none
}

// A pocket is a group of blank squares that numbers have shut in. This returns the numbers that one
// of its squares could hold, or none if it has more than `max_area` squares.
pub fn Chart.pocket_fillings(self, square: Int, max_area: Int) -> List<Move>? {
  claim if result is some(moves) { @is_exhaustive(moves) }

  pocket = @grid().flood(square, max_area + 1, other => @is_blank(other))
  if pocket.size > max_area { return none }

  @areas_for(square, pocket).map(number => Move { square, number }).filter(move => @has_room(move))
}

fn Chart.has_room(self, move: Move) -> Bool {
  claim every numbers: List<Int> {
    if @is_solved_by(numbers) and move.is_in(numbers) { result }
  }

  @fits(move) and @room(move) is not none
}

// A blank square's lake is inside its pocket, or comes in from the pocket's shore.
fn Chart.areas_for(self, square: Int, pocket: [Int]) -> List<Int> {
  proved require pocket.has(square) and every a in pocket {
    @grid().has(a) and every b in @grid().neighbors[a] { pocket.has(b) or not @is_blank(b) }
  }

  claim every numbers: List<Int> {
    if @is_solved_by(numbers) { result.has(numbers[square]) }
  }

  var areas = List.filled_by(pocket.size, at => at + 1)
  shore = @grid().shore(pocket)
  for at, other in shore {
    invariant every seen in shore[..at] {
      if @number_at(seen) is some(number) { areas.has(number) }
    }

    if @number_at(other) is some(number) { areas.push_unique(number) }
  }

  prove every numbers: List<Int> {
    if @is_solved_by(numbers) { areas.has(numbers[square]) }
  } by {
    if numbers[square] > pocket.size { lemmas.lake_spills_out(@grid(), numbers, square, pocket) }
  }

  areas
}
