import ./samples

test "ponds may merge, unless that overfills the lake" {
  move = Move { square: 1, number: 3 }
  expect samples.board("3.3.").pond(move) == [1, 0, 2]
  expect samples.board("3.3.").fits(move)
  expect not samples.board("3.33").fits(move)
  expect not samples.board(".2..").fits(move)
}

test "a lake is shut in by other numbers, by an equal lake or by a dam" {
  move = Move { square: 0, number: 3 }
  expect samples.board("3...33").room(move) == [0, 1, 2]
  expect samples.board("3.1...").room(move) is none
  expect samples.board("3..333").room(move) is none
  expect samples.board("3.....").room(move, dam: 2) is none
}
