import ./samples

fn puzzle_of(rows: Str) -> Puzzle? { samples.quickly_solved(samples.board(rows)) }

test "a puzzle gets the easiest grade that solves it" {
  expect puzzle_of("3....1")?.grade == :easy
  expect puzzle_of(".4..")?.grade == :medium
  expect puzzle_of("1...1")?.grade == :hard
}

test "clues with two solutions are no puzzle" {
  expect puzzle_of(each(".2.", "1.....1", "1..........1", ".. ..")) is none
}

test "clues with no solution are no puzzle" {
  expect puzzle_of(each("11", "1.1", "22 22", "4..", "2..2")) is none
}

test "a lake is hidden only if none of its squares has a clue" {
  puzzle = puzzle_of("3....1") else panic("it has one solution")
  expect puzzle.solution == [3, 3, 3, 2, 2, 1]
  expect puzzle.hidden_lakes() == [[3, 4]]
}

test "a hidden four can't be two twos, since they would touch" {
  expect puzzle_of("1....1")?.solution == [1, 4, 4, 4, 4, 1]
}
