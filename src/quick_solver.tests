import random
import ./divide
import ./grade_model
import ./grid { Grid }
import ./maker
import ./rules { Digit }
import ./rules_model
import ./samples

fn solves_to(rows: Str, grade: Grade, expected: Str) -> Bool {
  solve(samples.board(rows), grade).cells == samples.board(expected).cells
}

test "easy reasoning finds a lake that has no clue" { expect solves_to("3....1", :easy, "333221") }

test "medium reasoning counts the room that a lake needs" {
  expect solves_to(".4...", :easy, ".4...")
  expect solves_to(".4...", :medium, ".444.")
}

test "hard reasoning drops a choice that leads nowhere" {
  expect solves_to("1...1", :medium, "1...1")
  expect solves_to("1...1", :hard, "13331")
}

test "a hidden lake can be what makes a second solution" {
  expect solves_to(".2.", each(Grade.all), ".2.")
}

test "whatever the solver writes is in each of the model's solutions" {
  (width, height) = each((3, 3), (5, 2), (12, 1))
  for case in samples.model_cases(Grid(width, height), seed: 1, count: 150, kept: 0.3) {
    for grade in Grade.all {
      solved = solve(case.clues, grade)
      expect case.solutions.all(numbers => rules_model.keeps(numbers, solved.cells))
    }
  }
}

// Erases about half of a random solution. What's left may have several.
fn half_erased(grid: Grid, seed: Int) -> Board {
  var rng = random.new(seed)
  numbers = divide.into_lakes(grid, edit rng)
  Board(grid, numbers.map(number => if rng.chance(0.5) { Digit.of(number) } else { none }))
}

test "easy and medium reasoning fill in just what a reader of the table would" {
  (width, height) = each((6, 6), (9, 3), (1, 20))
  grade = each(Grade.easy, :medium)
  for seed in 0..40 {
    board = half_erased(Grid(width, height), seed)
    expect grade_model.sheet_of(solve(board, grade)) == grade_model.sheet_of(board).worked(grade)
  }
}

// Checks a move that was found by supposing: each of its rivals in some list of choices has to be a
// dead end. The solver only hints at which forced moves to follow, and the reader checks them.
fn check_supposition(stuck: Board, written: Move) {
  sheet = grade_model.sheet_of(stuck)
  lists = stuck.grid.squares().flat_map(square => sheet.choices(square, :medium))
  expect lists.any(
    moves => moves.has(written) and moves.all(move => {
      move == written
        or (chain_to_dead_end(stuck, move) is some(forced) and sheet.is_refuted(move, forced))
    })
  )
}

test "a reader can follow each supposition in a hard puzzle, in up to eight forced moves" {
  var rng = random.new(each(0..8))
  puzzle = maker.make(Grid(7, 6), :hard, edit rng) else panic("no puzzle was found")
  var board = solve(puzzle.clues, :medium)
  while board.cells.has(none) {
    stuck = copy board
    expect advance(edit board, stuck.grid.squares(), :hard)
    for square, cell in board.cells {
      if stuck.is_blank(square) and cell is some(digit) {
        check_supposition(stuck, Move { square, number: digit })
      }
    }

    board = solve(board, :medium)
  }
}

test "a supposition is followed for eight forced moves, and not for nine" {
  // Each lake pushes the next one along the row, until the last 2 is shut in.
  move = Move { square: 0, number: 2 }
  row = samples.board("..3..4...3..21")
  forced = chain_to_dead_end(row, move) else panic("it's a dead end")
  expect forced.size == 8 and grade_model.sheet_of(row).is_refuted(move, forced)
  expect not grade_model.sheet_of(row).is_refuted(move, forced[1..])
  expect chain_to_dead_end(samples.board("..3..5....3..21"), move) is none
}
