import ./samples

test "a long section runs over several pages, and every puzzle has its key" {
  puzzles = List.filled(13, samples.puzzle("3....1")) + [samples.puzzle("1...1")]
  svg = render(Booklet { seed: 7, puzzles })
  expect svg.count(">Easy<") == 3 and svg.count(">Medium<") == 0 and svg.count(">Hard<") == 1
  expect svg.count(">Keys<") == 2

  (front, back) = svg.cut_text(">Keys<")
  for number in 1..=14 {
    expect front.count(">Puzzle {number}<") == 1
    expect back?.count(">Key {number}<") == 1
  }
}

test "a booklet of brought puzzles shows no seed" {
  svg = render(Booklet.of([samples.puzzle("3..")]))
  expect svg.count("font-size='30'>Lakes of the Right Size</text>") == 3
  expect not svg.contains("seed")
}
