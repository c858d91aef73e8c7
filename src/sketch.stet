// A board as the search sees it. It can hold a number of any size, and note where one can't go.
import ./board { Board }
import ./grid { Grid }
import ./lemmas
import ./rules { is_solution, max_digit }

pub type Sketch {
  pub readonly grid: Frozen<Grid>,
  pub readonly cells: List<Int?>,
  barred: List<List<Int>>,  // For each square, the numbers that are ruled out.
}
  claim @cells.size == @grid.area() and @barred.size == @grid.area()

// Like a Move, but its number may be ten or more.
pub data Guess { square: Int, number: Int }

pub spec fn Guess.is_in(self, numbers: [Int]) -> Bool { numbers.get(@square) == @number }

pub spec fn Sketch.is_solved_by(self, numbers: [Int]) -> Bool {
  is_solution(@grid, numbers)
    and numbers.size == @cells.size
    and every square, number in numbers { @allows(Guess { square, number }) }
}

pub fn Sketch.of(board: Board) -> Sketch {
  claim every numbers: List<Int> {
    if board.is_solved_by(numbers) { result.is_solved_by(numbers) }
  }

  Sketch {
    grid: board.grid,
    cells: board.cells.map(cell => cell.map(digit => Int(digit))),
    barred: List.filled(board.cells.size, []),
  }
}

// Returns what's written on a sketch that's full.
pub fn Sketch.numbers(self) -> List<Int> {
  claim every numbers: List<Int> {
    if @is_solved_by(numbers) { numbers == result }
  }

  @cells.map(cell => cell else panic("the sketch is full"))
}

pub fn Sketch.is_blank(self, square: Int) -> Bool { @cells[square] is none }

pub fn Sketch.allows(self, guess: Guess) -> Bool {
  if @cells[guess.square] is some(number) { return number == guess.number }
  not @barred[guess.square].has(guess.number)
}

pub fn Sketch.write(edit self, guess: Guess) {
  claim every numbers: List<Int> {
    if (old self).is_solved_by(numbers) and guess.is_in(numbers) { @is_solved_by(numbers) }
  }

  @cells[guess.square] = guess.number
}

pub fn Sketch.bar(edit self, guess: Guess) {
  claim every numbers: List<Int> {
    if (old self).is_solved_by(numbers) and not guess.is_in(numbers) { @is_solved_by(numbers) }
  }

  @barred[guess.square].push(guess.number)
}

// Returns the guesses that would overfill a square's pond, and aren't yet barred.
pub fn Sketch.overflows(self, square: Int) -> List<Guess> {
  claim every numbers: List<Int> {
    every guess in result { not (@is_solved_by(numbers) and guess.is_in(numbers)) }
  }

  number = @cells[square] else return []
  @grid.shore(@pond(Guess { square, number }))
    .map(beside => Guess { square: beside, number })
    .filter(guess => @is_blank(guess.square) and @allows(guess) and @pond(guess).size > number)
}

// Returns guesses of which every solution has at least one, or none if a square tells nothing.
pub fn Sketch.choices(self, square: Int) -> List<Guess>? {
  claim if result is some(guesses) { @is_exhaustive(guesses) }

  number = @cells[square] else return @pocket_fillings(square)
  known = Guess { square, number }
  size = @pond(known).size
  if size > number { return [] }
  if size == number { return none }

  room = @room(known) else return []
  for dam in room {
    if @is_blank(dam) and @room(known, dam) is none { return [Guess { square: dam, number }] }
  }

  none
}

spec fn Sketch.is_exhaustive(self, guesses: [Guess]) -> Bool {
  every numbers: List<Int> {
    if @is_solved_by(numbers) {
      any guess in guesses { guess.is_in(numbers) }
    }
  }
}

// A large pocket allows too many numbers to be worth listing, until as many have been barred.
fn Sketch.pocket_fillings(self, square: Int) -> List<Guess>? {
  claim if result is some(guesses) { @is_exhaustive(guesses) }

  max_area = max(max_digit, @barred[square].size)
  pocket = @grid.flood(square, max_area + 1, other => @is_blank(other))
  if pocket.size > max_area { return none }

  @areas_for(square, pocket)
    .map(number => Guess { square, number })
    .filter(guess => @allows(guess) and @room(guess) is not none)
}

// A blank square's lake is inside its pocket, or comes in from the pocket's shore.
fn Sketch.areas_for(self, square: Int, pocket: [Int]) -> List<Int> {
  proved require pocket.has(square) and every a in pocket {
    @grid.has(a) and every b in @grid.neighbors[a] { pocket.has(b) or not @is_blank(b) }
  }

  claim every numbers: List<Int> {
    if @is_solved_by(numbers) { result.has(numbers[square]) }
  }

  var areas = List.filled_by(pocket.size, at => at + 1)
  shore = @grid.shore(pocket)
  for at, other in shore {
    invariant every seen in shore[..at] {
      if @cells[seen] is some(number) { areas.has(number) }
    }

    if @cells[other] is some(number) { areas.push_unique(number) }
  }

  prove every numbers: List<Int> {
    if @is_solved_by(numbers) { areas.has(numbers[square]) }
  } by {
    if numbers[square] > pocket.size { lemmas.lake_spills_out(@grid, numbers, square, pocket) }
  }

  areas
}

// As for a Board, this is what's known of a guess's lake, up to one square too many.
fn Sketch.pond(self, guess: Guess) -> List<Int> {
  claim every numbers: List<Int> {
    if @is_solved_by(numbers) and guess.is_in(numbers) { result.size <= guess.number }
  }

  pond = @grid.flood(guess.square, guess.number + 1, square => @cells[square] == guess.number)
  prove every numbers: List<Int> {
    if @is_solved_by(numbers) and guess.is_in(numbers) { pond.size <= guess.number }
  } by {
    lemmas.pond_is_within_lake(@grid, numbers, guess.square, pond)
  }

  pond
}

// Returns squares that a guess's lake could spread over without using `dam`, or none if there are
// too few. Overflows are barred beforehand, so this is much quicker than a Board's.
fn Sketch.room(self, guess: Guess, dam: Int? = none) -> List<Int>? {
  claim every numbers: List<Int> {
    if result is none and @is_solved_by(numbers) and guess.is_in(numbers) {
      dam is some(square) and Guess { ..guess, square }.is_in(numbers)
    }
  }

  room = @grid.flood(guess.square, guess.number, square => {
    square != dam and @allows(Guess { ..guess, square })
  })

  if room.size >= guess.number { return room }

  prove every numbers: List<Int> {
    if @is_solved_by(numbers) and guess.is_in(numbers) {
      dam is some(square) and Guess { ..guess, square }.is_in(numbers)
    }
  } by {
    lemmas.lake_spills_out(@grid, numbers, guess.square, room)
  }

  none
}
