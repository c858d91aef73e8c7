// A grid that's partly filled in, and how its lakes can grow, merge or be shut in.
import ./grid { Grid }
import ./lemmas
import ./move { Move }
import ./rules { Digit, is_solution }

pub type Board { pub readonly grid: Frozen<Grid>, pub readonly cells: List<Digit?> }
  claim @cells.size == @grid.area()

// A solution keeps what's written on the board. Its other lakes may be anywhere, and of any size.
pub spec fn Board.is_solved_by(self, numbers: [Int]) -> Bool {
  is_solution(@grid, numbers) and numbers.size == @cells.size and every square, cell in @cells {
    if cell is some(digit) { numbers[square] == digit }
  }
}

pub fn Board.accepts(self, numbers: [Int]) -> Bool {
  claim result == @is_solved_by(numbers)

  if numbers.size != @cells.size { return false }
  for square, cell in @cells {
    if cell is some(digit) and numbers[square] != digit { return false }
  }

  rules.follows_rules(@grid, numbers)
}

pub fn Board.new(take grid: Grid, take cells: List<Digit?>) -> Board {
  require cells.size == grid.area()

  Board { grid: Frozen.of(grid), cells }
}

pub fn Board.write(edit self, move: Move) {
  claim every numbers: List<Int> {
    if (old self).is_solved_by(numbers) and move.is_in(numbers) { @is_solved_by(numbers) }
  }

  @cells[move.square] = Digit(move.number)
}

pub fn Board.erase(edit self, square: Int) { @cells[square] = none }

pub fn Board.is_blank(self, square: Int) -> Bool { @cells[square] is none }

// A pond is the part of a lake that's known so far. This returns the one that a move would be in,
// after merging with the equal numbers around it. It stops at one square too many.
pub fn Board.pond(self, move: Move) -> List<Int> {
  claim result.has(move.square)
  claim every numbers: List<Int> {
    if @is_solved_by(numbers) and move.is_in(numbers) { result.size <= move.number }
  }

  pond = @grid.flood(move.square, move.number + 1, square => @cells[square] == move.number)
  prove every numbers: List<Int> {
    if @is_solved_by(numbers) and move.is_in(numbers) { pond.size <= move.number }
  } by {
    lemmas.pond_is_within_lake(@grid, numbers, move.square, pond)
  }

  pond
}

// All of a pond's squares tell the same, so it's enough to look at its first.
pub fn Board.is_worth_a_look(self, square: Int) -> Bool {
  digit = @cells[square] else return true
  pond = @pond(Move { square, number: digit })
  pond.size < digit and pond.min() == square
}

// Returns false if the square has another number, or if the move would overfill a lake.
pub fn Board.fits(self, move: Move) -> Bool {
  claim every numbers: List<Int> {
    if @is_solved_by(numbers) and move.is_in(numbers) { result }
  }

  if @cells[move.square] is some(digit) { return digit == move.number }
  @pond(move).size <= move.number
}

// Returns squares that a move's lake could spread over without using `dam`, or none if there are
// too few of them, so that the lake would be shut in.
pub fn Board.room(self, move: Move, dam: Int? = none) -> List<Int>? {
  claim every numbers: List<Int> {
    if result is none and @is_solved_by(numbers) and move.is_in(numbers) {
      dam is some(square) and Move { ..move, square }.is_in(numbers)
    }
  }

  room = @grid.flood(
    move.square,
    move.number,
    square => square != dam and @fits(Move { ..move, square }),
  )
  if room.size >= move.number { return room }

  prove every numbers: List<Int> {
    if @is_solved_by(numbers) and move.is_in(numbers) {
      dam is some(square) and Move { ..move, square }.is_in(numbers)
    }
  } by {
    lemmas.lake_spills_out(@grid, numbers, move.square, room)
  }

  none
}

// These squares are a whole lake of the solution, and none of them has a clue.
pub spec fn Board.is_hidden_lake(self, solution: [Int], lake: [Int]) -> Bool {
  lake.size > 0
    and rules.is_lake(@grid, solution, lake[0], lake)
    and every square in lake { @cells[square] is none }
}

// Returns a solution's lakes that contain no printed clue.
pub fn Board.hidden_lakes(self, solution: [Int]) -> List<List<Int>> {
  claim if @is_solved_by(solution) {
    every lake in result { @is_hidden_lake(solution, lake) }
  }

  claim every lake: List<Int> {
    if @is_solved_by(solution) and @is_hidden_lake(solution, lake) {
      every square in lake {
        any listed in result { listed.has(square) }
      }
    }
  }

  lakes = rules.lakes(@grid, solution)
  hidden = lakes.filter(lake => lake.all(square => @is_blank(square)))
  prove every lake: List<Int> {
    if @is_solved_by(solution) and @is_hidden_lake(solution, lake) {
      every square in lake {
        any listed in hidden { listed.has(square) }
      }
    }
  } by {
    if lakes.first_where(listed => listed.has(lake[0])) is some(listed) {
      lemmas.lake_is_the_same_from_within(@grid, solution, listed[0], listed, lake[0], lake)

      // The listed lake has the same squares, so it has no clue either.
      prove hidden.has(listed)
    }
  }

  hidden
}
