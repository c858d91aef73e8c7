import ./grade_model
import ./grid { Side }
import ./rules_model
import ./samples

fn made(grid: Grid, grade: Grade, seed: Int) -> Puzzle {
  var rng = random.new(seed)
  make(grid, grade, edit rng) else panic("no puzzle was found")
}

test "the model finds just one solution to a small puzzle" {
  (width, height) = each((3, 3), (5, 2), (12, 1))
  solutions = rules_model.all_solutions(width, height)
  for seed in 0..10 {
    for grade in Grade.all {
      puzzle = made(Grid(width, height), grade, seed)
      found = solutions.filter(numbers => rules_model.keeps(numbers, puzzle.clues.cells))
      expect found == [puzzle.solution]
    }
  }
}

test "a puzzle needs its grade's reasoning, and no more" {
  grade = each(Grade.all)
  clues = made(Grid(7, 6), grade, each(0..3)).clues
  expect not quick_solver.solve(clues, grade).cells.has(none)
  if grade.easier is some(easier) { expect quick_solver.solve(clues, easier).cells.has(none) }

  sheet = grade_model.sheet_of(clues)
  expect sheet.worked(:easy).cells.has(0) == (grade != :easy)
  expect sheet.worked(:medium).cells.has(0) == (grade == :hard)
}

test "a puzzle leaves plenty to fill in, and hides more than ones" {
  puzzle = made(Grid(8, 8), each(Grade.all), each(0..3))
  expect puzzle.clues.cells.count(cell => cell is none) >= 24
  expect 1 <= puzzle.hidden_lakes().size <= 4
  expect puzzle.hidden_lakes().any(lake => lake.size > 1)
}

test "a puzzle hides up to one lake for each 20 squares, rounded up" {
  (width, height, most) = each((5, 4, 1), (7, 3, 2), (8, 5, 2), (7, 6, 3))
  grade = each(Grade.all)
  counts = List.filled_by(4, seed => made(Grid(width, height), grade, seed).hidden_lakes().size)
  expect counts.min() != 0 and counts.max() == most
}

test "an easy puzzle's hidden lakes have one or two squares" {
  expect made(Grid(7, 7), :easy, each(0..10)).hidden_lakes().all(lake => lake.size <= 2)
}

test "the maker gives up on a grid that's too small for the grade" {
  var rng = random.new(1)
  expect make(Grid(1, 1), :hard, edit rng) is none
}

// Tries every set of clues for a tiny grid, which may hide just one lake.
fn has_a_puzzle(width: Side, height: Side, grade: Grade) -> Bool {
  grid = Grid(width, height)
  for numbers in rules_model.all_solutions(width, height) {
    for kept in 0..(1 << numbers.size) {
      cells =
        grid.squares().map(at => if (kept >> at) & 1 == 1 { Digit.of(numbers[at]) } else { none })
      puzzle = samples.quickly_solved(Board(grid, cells)) else continue
      if puzzle.grade == grade and puzzle.hidden_lakes().size == 1 { return true }
    }
  }

  false
}

test "on a tiny grid, the maker only gives up if there's no puzzle to find" {
  (width, height) = each((1, 1), (2, 1), (3, 1), (4, 1), (2, 2), (5, 1))
  grade = each(Grade.all)
  var rng = random.new(1)
  expect (make(Grid(width, height), grade, edit rng) is not none)
    == has_a_puzzle(width, height, grade)
}

test "every grade is found on grids of five to eight squares" {
  (width, height) = each((5, 1), (1, 5), (6, 1), (1, 6), (3, 2), (2, 3), (7, 1), (8, 1), (4, 2))
  var rng = random.new(each(0..2))
  expect make(Grid(width, height), each(Grade.all), edit rng) is not none
}
