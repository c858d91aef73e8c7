// Finds a puzzle's solutions by trial and error, which no reader is expected to do.
import ./board { Board }
import ./budget { Budget, max_work }
import ./chart { Chart }
import ./move { Move }
import ./sketch { Sketch }

// The solutions that were found, which are at most two, and whether there are no others.
pub data Findings { solutions: List<List<Int>>, is_complete: Bool }

type Search {
  clues: Board,
  budget: Budget,
  trouble: List<Int>,  // How often each square has been at a dead end, or beside one.
  found: List<List<Int>> = [],
}
  claim every numbers in @found { @clues.is_solved_by(numbers) }
  claim @found.size < 2 or @found[0] != @found[1]
  claim @budget.limit is none or @clues.grid.area() > 25

pub fn run(clues: Board, work_limit: Int = max_work) -> Findings {
  claim every numbers in result.solutions { clues.is_solved_by(numbers) }
  claim result.solutions.size < 2 or result.solutions[0] != result.solutions[1]
  claim every numbers: List<Int> {
    if result.is_complete and clues.is_solved_by(numbers) { result.solutions.has(numbers) }
  }

  claim result.is_complete or result.solutions.size > 1 or clues.grid.area() > 25

  budget = Budget(clues.grid, work_limit)
  var search = Search { clues, budget, trouble: List.filled(clues.cells.size, 0) }
  is_complete = search.explore(Sketch.of(clues), clues.grid.squares())
  Findings { solutions: search.found, is_complete }
}

// Records a sketch's solutions, and returns false if it stops early. `changed` says where to look
// first. A guess is either in a solution or not, so it's tried, and then barred.
fn Search.explore(edit self, take sketch: Sketch, take changed: List<Int>) -> Bool {
  claim @clues == old @clues
  claim every numbers in old @found { @found.has(numbers) }
  claim every numbers: List<Int> {
    if result and @clues.is_solved_by(numbers) and (old sketch).is_solved_by(numbers) {
      @found.has(numbers)
    }
  }

  claim result or @found.size > 1 or @clues.grid.area() > 25

  loop {
    invariant every numbers: List<Int> {
      if @clues.is_solved_by(numbers) and (old sketch).is_solved_by(numbers) {
        @found.has(numbers) or sketch.is_solved_by(numbers)
      }
    }

    if @found.size > 1 or @budget.is_spent() { return false }
    if not @settle(edit sketch, changed) { return true }

    guess = @pick(sketch) else {
      @record(sketch.numbers())
      return true
    }

    var trial = copy sketch
    trial.write(guess)
    if not @explore(trial, @around(guess.square)) { return false }
    sketch.bar(guess)
    changed = @around(guess.square)
  }
}

// Follows what's forced, from some squares on. Returns false if one runs out of choices.
fn Search.settle(edit self, edit sketch: Sketch, take waiting: List<Int>) -> Bool {
  claim @clues == old @clues and @found == old @found
  claim every numbers: List<Int> {
    if (old sketch).is_solved_by(numbers) { result and sketch.is_solved_by(numbers) }
  }

  while not @budget.is_spent() and waiting.pop() is some(square) {
    @budget.spend(cost_of_looking(sketch, square))
    for guess in sketch.overflows(square) {
      sketch.bar(guess)
      for near in @around(guess.square) { waiting.push_unique(near) }
    }

    guesses = sketch.choices(square) else continue
    if guesses.is_empty() {
      for near in @around(square) { @trouble[near] += 1 }
      return false
    }

    if guesses is [forced] {
      sketch.write(forced)
      for near in @around(forced.square) + [square] { waiting.push_unique(near) }
    }
  }

  true
}

fn cost_of_looking(sketch: Sketch, square: Int) -> Int {
  number = sketch.cells[square] else 0
  20 + number * number + number.pow(3) / 20
}

fn Search.around(self, square: Int) -> List<Int> { @clues.grid.neighbors[square] + [square] }

// Grows a pond or fills a small pocket, wherever there has been the most trouble, so that a dead
// end isn't found again under each guess about some other place. Failing that, it starts a hidden
// lake, as small as it may be. Returns none if the sketch is full. A poor guess only costs time.
fn Search.pick(edit self, sketch: Sketch) -> Move? {
  claim @clues == old @clues and @found == old @found
  claim if result is none { not sketch.cells.has(none) }

  @budget.spend(sketch.cells.size)
  var best: Move? = none, most_trouble = -1
  for square, cell in sketch.cells {
    if cell is some(number) {
      for next in sketch.grid.neighbors[square] {
        guess = Move { square: next, number }
        trouble = @trouble[square] + @trouble[next]
        if trouble > most_trouble and sketch.is_blank(next) and sketch.fits(guess) {
          (best, most_trouble) = (guess, trouble)
        }
      }
    } else if @trouble[square] > max(most_trouble, 0) {
      @budget.spend(cost_of_looking(sketch, square))
      if sketch.choices(square) is some([guess, ..]) {
        (best, most_trouble) = (guess, @trouble[square])
      }
    }
  }

  if best is not none { return best }

  var guess = Move { square: try sketch.cells.find(none), number: 1 }
  while not sketch.fits(guess) { guess.number += 1 }
  guess
}

fn Search.record(edit self, take numbers: List<Int>) {
  if @clues.accepts(numbers) { @found.push_unique(numbers) }
}
