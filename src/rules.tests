import ./rules_model

test "the check agrees with the model on every way to write 1 to 6 in six squares" {
  grid = Grid(3, 2)
  solutions = Set.of(rules_model.all_solutions(3, 2))
  for code in 0..6.pow(6) {
    numbers = List.filled_by(6, at => code / 6.pow(at) % 6 + 1)
    expect follows_rules(grid, numbers) == solutions.has(numbers)
  }
}

test "equal lakes may meet at a corner, but not along a side" {
  expect follows_rules(Grid(3, 2), [1, 3, 3, 2, 2, 3])
  expect follows_rules(Grid(3, 3), [1, 3, 3, 4, 1, 3, 4, 4, 4])
  expect not follows_rules(Grid(2, 2), [2, 2, 2, 2])
  expect not follows_rules(Grid(2, 1), [1, 1])
}

test "a lake may be larger than any that the program draws" {
  expect follows_rules(Grid(4, 3), List.filled(12, 12))
}

test "every square needs one positive number" {
  expect not follows_rules(Grid(1, 1), [])
  expect not follows_rules(Grid(1, 1), [1, 1])
  expect not follows_rules(Grid(1, 1), [each(0, -1)])
}

test "each lake is listed once" {
  expect lakes(Grid(3, 2), [1, 3, 3, 2, 2, 3]) == [[0], [1, 2, 5], [3, 4]]
}
