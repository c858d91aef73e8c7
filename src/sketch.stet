// A board as the search sees it. It can hold a number of any size, and note where one can't go.
import ./board { Board }
import ./chart { Chart }
import ./grid { Grid }
import ./move { Move }
import ./rules { is_solution, max_digit }

pub type Sketch {
  pub readonly grid: Frozen<Grid>,
  pub readonly cells: List<Int?>,
  barred: List<List<Int>>,  // For each square, the numbers that are ruled out.
}
  claim @cells.size == @grid.area() and @barred.size == @grid.area()

pub Sketch is Chart {
  fn grid(self) -> read Grid { @grid }

  fn number_at(self, square: Int) -> Int? { @cells[square] }

  spec fn is_solved_by(self, numbers: [Int]) -> Bool {
    is_solution(@grid, numbers)
      and numbers.size == @cells.size
      and every square, number in numbers {
        if @cells[square] is some(written) {
          number == written
        } else {
          not @barred[square].has(number)
        }
      }
  }

  // This differs from a Board's for speed. The search bars a move that would overfill a lake as it
  // goes, so no pond has to be measured here.
  fn fits(self, move: Move) -> Bool {
    if @cells[move.square] is some(number) { return number == move.number }
    not @barred[move.square].has(move.number)
  }
}

pub fn Sketch.of(board: Board) -> Sketch {
  claim every numbers: List<Int> {
    if board.is_solved_by(numbers) { result.is_solved_by(numbers) }
  }

  Sketch {
    grid: board.grid,
    cells: board.cells.map(cell => cell.map(digit => Int(digit))),
    barred: List.filled(board.cells.size, []),
  }
}

// Returns what's written on a sketch that's full.
pub fn Sketch.numbers(self) -> List<Int> {
  claim every numbers: List<Int> {
    if @is_solved_by(numbers) { numbers == result }
  }

  @cells.map(cell => cell else panic("the sketch is full"))
}

pub fn Sketch.write(edit self, move: Move) {
  claim every numbers: List<Int> {
    if (old self).is_solved_by(numbers) and move.is_in(numbers) { @is_solved_by(numbers) }
  }

  @cells[move.square] = move.number
}

pub fn Sketch.bar(edit self, move: Move) {
  claim every numbers: List<Int> {
    if (old self).is_solved_by(numbers) and not move.is_in(numbers) { @is_solved_by(numbers) }
  }

  @barred[move.square].push(move.number)
}

// Returns the moves that would overfill a square's pond, and aren't yet barred.
pub fn Sketch.overflows(self, square: Int) -> List<Move> {
  claim every numbers: List<Int> {
    every move in result { not (@is_solved_by(numbers) and move.is_in(numbers)) }
  }

  number = @cells[square] else return []
  @grid.shore(@pond(Move { square, number }))
    .map(beside => Move { square: beside, number })
    .filter(move => @is_blank(move.square) and @fits(move) and @pond(move).size > number)
}

// Returns moves of which every solution has at least one, or none if a square tells nothing.
pub fn Sketch.choices(self, square: Int) -> List<Move>? {
  claim if result is some(moves) { @is_exhaustive(moves) }

  // A large pocket allows too many numbers to be worth listing, until as many have been barred.
  number = @cells[square] else return @pocket_fillings(square, max(max_digit, @barred[square].size))
  known = Move { square, number }
  size = @pond(known).size
  if size > number { return [] }
  if size == number { return none }

  @first_strait(known)
}
