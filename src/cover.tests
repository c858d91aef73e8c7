import ./samples

test "the example has the one gold lake that its caption speaks of" {
  usual = example(Booklet { seed: 1, puzzles: [] })
  expect usual.hidden_lakes().map(lake => lake.size) == [2]
  expect example(Booklet { seed: 1, puzzles: [usual] }).hidden_lakes().size == 1
}

test "the map isn't the solution of a puzzle that drew the same lakes" {
  grid = Grid(20, 11)
  empty = Booklet { seed: 26, puzzles: [] }
  twin = samples.full_puzzle(grid, scenery(grid, empty))
  expect page(Booklet { ..empty, puzzles: [twin] }) != page(empty)
}

test "the cover doesn't show the key of a puzzle that's like its usual example" {
  book = booklet.make([booklet.Plan { grade: :easy, width: 4, height: 4 }], 2)
  key = drawing.key(book.puzzles[0], body).xml()
  (_, some(unframed)) = key.cut_text("viewBox") else panic("a picture's place comes first")
  expect page(book).xml().count(unframed) == 0
}

test "an example is found even if the brought puzzles rule out one after another" {
  var book = Booklet { seed: none, puzzles: [] }
  for _ in 0..=small_examples { book.puzzles.push(example(book)) }
  expect book.puzzles[0] == example(Booklet { seed: 1, puzzles: [] })
  expect book.puzzles.last()?.clues.grid.width == 5
  expect book.puzzles.all(sample => sample.hidden_lakes().size == 1)
}
