// A grid that's partly filled in with digits, as a reader sees it.
import ./chart { Chart }
import ./grid { Grid }
import ./lemmas
import ./move { Move }
import ./rules { Digit, is_solution }

pub type Board { pub readonly grid: Frozen<Grid>, pub readonly cells: List<Digit?> }
  claim @cells.size == @grid.area()

pub Board is Chart {
  fn grid(self) -> read Grid { @grid }

  fn number_at(self, square: Int) -> Int? { @cells[square] }

  spec fn is_solved_by(self, numbers: [Int]) -> Bool {
    is_solution(@grid, numbers) and numbers.size == @cells.size and every square, cell in @cells {
      if cell is some(digit) { numbers[square] == digit }
    }
  }

  // Returns false if the square has another number, or if the move would overfill a lake.
  fn fits(self, move: Move) -> Bool {
    if @cells[move.square] is some(digit) { return digit == move.number }
    @pond(move).size <= move.number
  }
}

pub fn Board.accepts(self, numbers: [Int]) -> Bool {
  claim result == @is_solved_by(numbers)

  if numbers.size != @cells.size { return false }
  for square, cell in @cells {
    if cell is some(digit) and numbers[square] != digit { return false }
  }

  rules.follows_rules(@grid, numbers)
}

pub fn Board.new(take grid: Grid, take cells: List<Digit?>) -> Board {
  require cells.size == grid.area()

  Board { grid: Frozen.of(grid), cells }
}

pub fn Board.write(edit self, move: Move) {
  claim every numbers: List<Int> {
    if (old self).is_solved_by(numbers) and move.is_in(numbers) { @is_solved_by(numbers) }
  }

  @cells[move.square] = Digit(move.number)
}

pub fn Board.erase(edit self, square: Int) { @cells[square] = none }

// All of a pond's squares tell the same, so it's enough to look at its first.
pub fn Board.is_worth_a_look(self, square: Int) -> Bool {
  digit = @cells[square] else return true
  pond = @pond(Move { square, number: digit })
  pond.size < digit and pond.min() == square
}

// These squares are a whole lake of the solution, and none of them has a clue.
pub spec fn Board.is_hidden_lake(self, solution: [Int], lake: [Int]) -> Bool {
  lake.size > 0
    and rules.is_lake(@grid, solution, lake[0], lake)
    and every square in lake { @cells[square] is none }
}

// Returns a solution's lakes that contain no printed clue.
pub fn Board.hidden_lakes(self, solution: [Int]) -> List<List<Int>> {
  claim if @is_solved_by(solution) {
    every lake in result { @is_hidden_lake(solution, lake) }
  }

  claim every lake: List<Int> {
    if @is_solved_by(solution) and @is_hidden_lake(solution, lake) {
      every square in lake {
        any listed in result { listed.has(square) }
      }
    }
  }

  lakes = rules.lakes(@grid, solution)
  hidden = lakes.filter(lake => lake.all(square => @is_blank(square)))
  prove every lake: List<Int> {
    if @is_solved_by(solution) and @is_hidden_lake(solution, lake) {
      every square in lake {
        any listed in hidden { listed.has(square) }
      }
    }
  } by {
    if lakes.first_where(listed => listed.has(lake[0])) is some(listed) {
      lemmas.lake_is_the_same_from_within(@grid, solution, listed[0], listed, lake[0], lake)

      // The listed lake has the same squares, so it has no clue either.
      prove hidden.has(listed)
    }
  }

  hidden
}
