import random
import ./board { Board }
import ./divide
import ./grid { Grid, Side }
import ./rules { Digit }
import ./samples

test "a long section runs over several pages, and every puzzle has its key" {
  puzzles = List.filled(13, samples.puzzle("3....1")) + [samples.puzzle("1...1")]
  svg = render(Booklet { seed: 7, puzzles })
  expect svg.count(">Easy<") == 3 and svg.count(">Medium<") == 0 and svg.count(">Hard<") == 1
  expect svg.count(">Keys<") == 2

  (front, back) = svg.cut_text(">Keys<")
  for number in 1..=14 {
    expect front.count(">Puzzle {number}<") == 1
    expect back?.count(">Key {number}<") == 1
  }
}

test "a booklet of brought puzzles shows no seed" {
  svg = render(Booklet.of([samples.puzzle("3..")]))
  expect svg.count("font-size='30'>Lakes of the Right Size</text>") == 3
  expect not svg.contains("seed")
}

fn page_count(book: Booklet) -> Int { render(book).count("<svg y=") }

// Returns an easy puzzle that's all clues.
fn full_puzzle(side: Side) -> Puzzle {
  grid = Grid(side, side)
  var rng = random.new(1)
  clues = Board(grid, divide.into_lakes(grid, edit rng).map(number => Digit.of(number)))
  Puzzle.of(clues) else panic("a full grid has one solution")
}

test "a 30x30 among twelve 7x7s adds at most four pages, wherever it comes" {
  (small, large) = (List.filled(12, full_puzzle(7)), full_puzzle(30))
  expect page_count(Booklet.of(small)) == 4
  for at in 0..=12 {
    expect page_count(Booklet.of(small[..at] + [large] + small[at..])) <= 8
  }
}
