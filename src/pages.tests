import random
import ./divide
import ./grid { Grid, Side }
import ./samples
import ./title

test "a long section runs over several pages, and every puzzle has its key" {
  puzzles = List.filled(13, samples.puzzle("3....1")) + [samples.puzzle("1...1")]
  svg = render(Booklet { seed: 7, puzzles })
  expect svg.count(">Easy<") == 3 and svg.count(">Medium<") == 0 and svg.count(">Hard<") == 1
  expect svg.count(">Keys<") == 2

  (front, back) = svg.cut_text(">Keys<")
  for number in 1..=14 {
    expect front.count(">Puzzle {number}<") == 1
    expect back?.count(">Key {number}<") == 1
  }
}

test "a booklet of brought puzzles shows no seed" {
  svg = render(Booklet.of([samples.puzzle("3..")]))
  expect svg.count("font-size='30'>Lakes of the Right Size</text>") == 3
  expect not svg.contains("seed")
}

fn titled(typed: Str, seed: Int? = none) -> Text {
  render(Booklet { title: title.read(typed), seed, puzzles: [samples.puzzle("3..")] })
}

test "a title takes the usual one's place on the tab, the cover and each footer, and nothing moves" {
  seed = each(none, some(7))
  svg = titled("Puzzles for June", seed)
  expect svg.count("Puzzles for June") == 5
  expect svg == titled(title.usual_title, seed).replace(title.usual_title, "Puzzles for June")
}

test "a title is never markup" {
  svg = titled("</title><b>&amp;]]>\u{fffe}\u{ffff}")
  expect svg.count(">&lt;/title&gt;&lt;b&gt;&amp;amp;]]&gt;\u{fffd}\u{fffd}</") == 5
}

test "spaces in a row are kept" {
  expect titled("No.  7").count(" xml:space='preserve'>No.  7</text>") == 4
  expect not titled("No. 7").contains("xml:space")
}

test "a long title gets smaller type, and so does a footer that could reach its page's number" {
  svg = titled("W".repeat(40), seed: 999_999_999)
  expect svg.contains("font-size='43' font-family='Georgia, serif'>WWW")
  expect svg.count("font-size='30'>WWW") == 3
  expect titled("🎂".repeat(40), seed: Int.min_value()).count("font-size='24'>🎂") == 3
}

fn page_count(book: Booklet) -> Int { render(book).count("<svg y=") }

fn of_size(side: Side) -> Puzzle {
  grid = Grid(side, side)
  var rng = random.new(1)
  samples.full_puzzle(grid, divide.into_lakes(grid, edit rng))
}

test "a 30x30 among twelve 7x7s adds at most four pages, wherever it comes" {
  (small, large) = (List.filled(12, of_size(7)), of_size(30))
  expect page_count(Booklet.of(small)) == 4
  for at in 0..=12 {
    expect page_count(Booklet.of(small[..at] + [large] + small[at..])) <= 8
  }
}
