import ./samples

test "the full solver finishes a hard puzzle that the quick one can't" {
  quick = Attempt.quick(samples.board("44.. .4.1 1..."))
  expect quick.grade == :hard and quick.board.cells.has(none)
  expect quick.in_full().board == samples.board("4466 4461 1666")
}

test "an attempt that has filled its board has nothing left to do" {
  quick = Attempt.quick(samples.board(each("3..", "11")))
  expect quick.grade == :easy and quick.in_full() == quick
}
