// A puzzle that's fit to print.
import ./board { Board }
import ./lemmas
import ./rules
import ./solver { Grade }

pub type Puzzle {
  pub readonly clues: Board,
  pub readonly solution: List<Int>,
  pub readonly grade: Grade,
}
  claim @clues.is_solved_by(@solution)
  // There's no other solution, whatever lakes it might add without a clue.
  claim every other: List<Int> {
    if @clues.is_solved_by(other) { other == @solution }
  }
  // The solver fills in every square at this grade, and gets stuck at each easier one.
  claim not solver.solve(@clues, @grade).cells.has(none)
  claim every easier: Grade {
    if Int(easier) < Int(@grade) { solver.solve(@clues, easier).cells.has(none) }
  }

// Solves some clues, and gives them the easiest grade whose reasoning is enough. Returns none if no
// grade's is.
pub fn Puzzle.of(clues: Board) -> Puzzle? {
  for grade in Grade.all {
    if solution_by(clues, grade) is some(solution) { return Puzzle { clues, solution, grade } }
  }

  none
}

fn solution_by(clues: Board, grade: Grade) -> List<Int>? {
  claim if result is some(solution) { clues.is_solved_by(solution) }
  claim every other: List<Int> {
    if result is some(solution) and clues.is_solved_by(other) { other == solution }
  }

  claim if result is not none { not solver.solve(clues, grade).cells.has(none) }
  claim every numbers: List<Int> {
    if result is none and clues.is_solved_by(numbers) { solver.solve(clues, grade).cells.has(none) }
  }

  cells = solver.solve(clues, grade).cells
  var numbers = List<Int>()
  for square, cell in cells {
    digit = try cell
    if clues.cells[square] is some(clue) and clue != digit { return none }
    numbers.push(digit)
  }

  if rules.follows_rules(clues.grid, numbers) { numbers } else { none }
}

pub fn Puzzle.lakes(self) -> List<List<Int>> { rules.lakes(@clues.grid, @solution) }

// These squares are a whole lake of the solution, and none of them has a clue.
pub spec fn Puzzle.is_hidden_lake(self, lake: [Int]) -> Bool {
  lake.size > 0
    and rules.is_lake(@clues.grid, @solution, lake[0], lake)
    and every square in lake { @clues.cells[square] is none }
}

// Returns the lakes that contain no printed clue.
pub fn Puzzle.hidden_lakes(self) -> List<List<Int>> {
  claim every lake in result { @is_hidden_lake(lake) }
  claim every lake: List<Int> {
    if @is_hidden_lake(lake) {
      every square in lake {
        any listed in result { listed.has(square) }
      }
    }
  }

  lakes = @lakes()
  hidden = lakes.filter(lake => lake.all(square => @clues.is_blank(square)))
  prove every lake: List<Int> {
    if @is_hidden_lake(lake) {
      every square in lake {
        any listed in hidden { listed.has(square) }
      }
    }
  } by {
    if lakes.first_where(listed => listed.has(lake[0])) is some(listed) {
      lemmas.lake_is_the_same_from_within(@clues.grid, @solution, listed[0], listed, lake[0], lake)

      // The listed lake has the same squares, so it has no clue either.
      prove hidden.has(listed)
    }
  }

  hidden
}
