import ./rules_model

test "small divisions are the model's solutions, and every one of those turns up" {
  var rng = random.new(1), seen = Set<List<Int>>()
  for _ in 0..3000 { seen.add(into_lakes(Grid(3, 2), edit rng)) }
  expect seen == Set.of(rules_model.all_solutions(3, 2))
}

test "repairs finish on grids of any shape" (seed: u32) {
  (width, height) = each((1, 1), (1, 12), (12, 2), (6, 6))
  var rng = random.new(seed)
  numbers = into_lakes(Grid(width, height), edit rng)
  expect numbers.size == width * height
  expect numbers.all(number => 1 <= number <= 9)
}

expect clashes(Grid(5, 1), [2, 2, 2, 2, 1]) == [0, 1, 2, 3]
