import ./board { Board }
import ./rules { Digit }

test "the example has the one gold lake that its caption speaks of" {
  expect example().hidden_lakes().map(lake => lake.size) == [2]
}

test "the map isn't the solution of a puzzle that drew the same lakes" {
  grid = Grid(20, 11)
  empty = Booklet { seed: 26, puzzles: [] }
  clues = Board(grid, scenery(grid, empty).map(number => Digit.of(number)))
  twin = Puzzle.of(clues) else panic("a full grid has one solution")
  expect page(Booklet { ..empty, puzzles: [twin] }) != page(empty)
}
