import random
import ./divide
import ./grid { Grid }
import ./model
import ./reader
import ./rules { Digit }
import ./samples

fn solves_to(rows: Str, grade: Grade, expected: Str) -> Bool {
  solve(samples.board(rows), grade).cells == samples.board(expected).cells
}

test "easy reasoning finds a lake that has no clue" { expect solves_to("3....1", :easy, "333221") }

test "medium reasoning counts the room that a lake needs" {
  expect solves_to(".4...", :easy, ".4...")
  expect solves_to(".4...", :medium, ".444.")
}

test "hard reasoning drops a choice that leads nowhere" {
  expect solves_to("1...1", :medium, "1...1")
  expect solves_to("1...1", :hard, "13331")
}

test "a hidden lake can be what makes a second solution" {
  expect solves_to(".2.", each(Grade.all), ".2.")
}

test "whatever the solver writes is in each of the model's solutions" {
  (width, height) = each((3, 3), (5, 2), (12, 1))
  solutions = model.all_solutions(width, height)
  var rng = random.new(1)
  for _ in 0..150 {
    source = solutions[rng.below(solutions.size)]
    clues = source.map(number => if rng.chance(0.3) { Digit.of(number) } else { none })
    expected = solutions.filter(numbers => model.keeps(numbers, clues))
    for grade in Grade.all {
      solved = solve(Board(Grid(width, height), clues), grade)
      expect expected.all(numbers => model.keeps(numbers, solved.cells))
    }
  }
}

// Erases about half of a random solution. What's left may have several.
fn half_erased(grid: Grid, seed: Int) -> Board {
  var rng = random.new(seed)
  numbers = divide.into_lakes(grid, edit rng)
  Board(grid, numbers.map(number => if rng.chance(0.5) { Digit.of(number) } else { none }))
}

test "easy and medium reasoning fill in just what a reader of the table would" {
  (width, height) = each((6, 6), (9, 3), (1, 20))
  grade = each(Grade.easy, :medium)
  for seed in 0..40 {
    board = half_erased(Grid(width, height), seed)
    expect reader.sheet_of(solve(board, grade)) == reader.sheet_of(board).worked(grade)
  }
}
