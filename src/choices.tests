import ./samples

fn pairs(moves: List<Move>?) -> List<(Int, Int)>? {
  (try moves).map(move => (move.square, move.number))
}

test "a pond grows into its shore, but not so as to overfill" {
  expect pairs(at_a_glance(samples.board(".2.."), 1)) == [(0, 2), (2, 2)]
  expect pairs(at_a_glance(samples.board(".2.2."), 1)) == [(0, 2)]
  expect at_a_glance(samples.board(".22."), 1) is none
}

test "counting finds a square that a pond can't do without" {
  board = samples.board(".4...")
  expect pairs(at_a_glance(board, 1)) == [(0, 4), (2, 4)]
  expect pairs(by_counting(board, 1)) == [(2, 4)]
}

test "a pond may have several straits" {
  known = Move { square: 1, number: 4 }
  expect pairs(every_strait(samples.board(".4..."), known)) == [(2, 4), (3, 4)]
  expect every_strait(samples.board(".4.1"), known) is none
}

test "a pond that's shut in has no choices" {
  expect by_counting(samples.board(".4.1"), 1)?.size == 0
}

test "a pocket may hold a new lake, or one from outside" {
  expect pairs(at_a_glance(samples.board("1.."), 1)) == [(1, 2)]
  expect pairs(at_a_glance(samples.board("3.."), 2)) == [(2, 1), (2, 2), (2, 3)]
  expect at_a_glance(samples.board("1..."), 1) is none
  expect pairs(by_counting(samples.board("1..."), 1)) == [(1, 2), (1, 3)]
}

test "a pocket's digits come lowest first, whichever of its shores is found first" {
  expect pairs(at_a_glance(samples.board("5555.33"), 4)) == [(4, 1), (4, 3), (4, 5)]
}

test "nothing is concluded about a pocket that could hide a lake of ten" {
  expect by_counting(samples.board("........."), 0)?.size == 9
  expect by_counting(samples.board(".........."), 0) is none
}
