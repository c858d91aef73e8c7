test "neighbors share a side, and don't wrap around an edge" {
  expect Grid(3, 2).neighbors == [[1, 3], [0, 2, 4], [1, 5], [0, 4], [1, 3, 5], [2, 4]]
  expect Grid(1, 3).neighbors == [[1], [0, 2], [1]]
  expect Grid(1, 1).neighbors[0].is_empty()
}

test "a flood goes around a wall, but not across a corner" {
  grid = Grid(3, 3)
  expect grid.flood(0, 9, square => square is not 1 | 4) == [0, 3, 6, 7, 8, 5, 2]
  expect grid.flood(0, 9, square => square is not 1 | 3) == [0]
}

test "a flood stops at its limit" {
  limit = each(1..=9)
  expect Grid(3, 3).flood(4, limit, _ => true).size == limit
}

test "a shore lists each square once" { expect Grid(3, 3).shore([0, 1, 3]) == [2, 4, 6] }
