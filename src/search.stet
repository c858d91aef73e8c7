// Finds a puzzle's solutions by trial and error, which no reader is expected to do.
import ./board { Board }
import ./sketch { Guess, Sketch }

// It stops after this much work. That isn't a time, so every machine gets the same answers.
pub const max_work = 30_000_000

// A grid with at most this many squares is always searched to the end.
const small_area = 25

// The solutions that were found, which are at most two, and whether there are no others.
pub data Findings { solutions: List<List<Int>>, is_complete: Bool }

type Search { clues: Board, work_limit: Int, work: Int = 0, found: List<List<Int>> = [] }

pub fn run(clues: Board, work_limit: Int = max_work) -> Findings {
  var search = Search { clues, work_limit }
  is_complete = search.explore(Sketch.of(clues), clues.grid.squares())
  Findings { solutions: search.found, is_complete }
}

// Records a sketch's solutions, and returns false if it stops early. `changed` says where to look
// first. A guess is either in a solution or not, so it's tried, and then barred.
fn Search.explore(edit self, take sketch: Sketch, take changed: List<Int>) -> Bool {
  loop {
    if @found.size > 1 or @is_spent() { return false }
    if not @settle(edit sketch, changed) { return true }

    guess = @pick(sketch) else {
      @record(sketch.cells.filter_map(cell => cell))
      return true
    }

    var trial = copy sketch
    trial.write(guess)
    if not @explore(trial, @around(guess.square)) { return false }
    sketch.bar(guess)
    changed = @around(guess.square)
  }
}

fn Search.is_spent(self) -> Bool { @work > @work_limit and @clues.grid.area() > small_area }

// Follows what's forced, from some squares on. Returns false if one runs out of choices.
fn Search.settle(edit self, edit sketch: Sketch, take waiting: List<Int>) -> Bool {
  while not @is_spent() and waiting.pop() is some(square) {
    @work += cost_of_looking(sketch.cells[square] else 1)
    for guess in sketch.overflows(square) {
      sketch.bar(guess)
      for near in @around(guess.square) { waiting.push_unique(near) }
    }

    guesses = sketch.choices(square) else continue
    if guesses.is_empty() { return false }
    if guesses is [forced] {
      sketch.write(forced)
      for near in @around(forced.square) + [square] { waiting.push_unique(near) }
    }
  }

  true
}

fn cost_of_looking(number: Int) -> Int { 10 + number * number }

fn Search.around(self, square: Int) -> List<Int> { @clues.grid.neighbors[square] + [square] }

// Grows a pond if one can grow, and otherwise starts a hidden lake, as small as it may be. Returns
// none if the sketch is full. A poor guess only costs time.
fn Search.pick(edit self, sketch: Sketch) -> Guess? {
  @work += sketch.cells.size
  for square, cell in sketch.cells {
    number = cell else continue
    for next in sketch.grid.neighbors[square] {
      guess = Guess { square: next, number }
      if sketch.is_blank(next) and sketch.allows(guess) { return guess }
    }
  }

  var guess = Guess { square: try sketch.cells.find(none), number: 1 }
  while not sketch.allows(guess) { guess.number += 1 }
  guess
}

fn Search.record(edit self, take numbers: List<Int>) {
  if @clues.accepts(numbers) { @found.push_unique(numbers) }
}
