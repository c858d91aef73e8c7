// The booklet's first page: a map of lakes, the rules and a worked example.
import markup
import random
import ./booklet { Booklet }
import ./divide
import ./drawing { Frame }
import ./grid { Grid }
import ./layout { body, page_width }
import ./lettering
import ./maker
import ./puzzle { Puzzle }
import ./title { Title }

const instructions: List<Text> = [
  "Write a number in every square, so as to divide the grid into lakes.",
  "A lake is a group of squares joined side to side, and each shows the lake’s area.",
  "Lakes of equal area never share a side, though they may meet at a corner.",
  "A lake may hold several clues, or one, or none at all.",
  "Every puzzle has exactly one solution.",
]

const title_size = 150

// This seed's first easy 4x4 suits the caption, with one hidden lake of two squares. Another seed
// might do as well, but would change the cover of every booklet.
const example_seed = 2
const small_examples = 10

spec fn gives_nothing_away(book: Booklet, numbers: [Int]) -> Bool {
  every puzzle in book.puzzles { puzzle.solution != numbers }
}

pub fn page(book: Booklet) -> Html {
  claim before drawing.map(_, numbers, _) { gives_nothing_away(book, numbers) }
  claim before drawing.key(sample, _) { gives_nothing_away(book, sample.solution) }

  middle = page_width / 2
  var lines = List<Html>()
  for at, line in instructions {
    lines.push("<text x='{middle}' y='{1540 + at * 75}'>{line}</text>\n")
  }

  sample = example(book)
  left = Frame { x: middle - 660, y: 2000, width: 560, height: 560 }
  right = Frame { ..left, x: middle + 100 }
  """
    {banner(book)}<g text-anchor='middle' font-size='44'>
    {title_line(book.title)}
    {lines}<text x='{middle}' y='2660' font-size='38'>An example and its key. No clue gave away the gold lake.</text>
    </g>
    {drawing.clues(sample, left)}{drawing.key(sample, right)}
    """
}

fn title_line(title: Title) -> Html {
  size = lettering.size_to_fit(title, body.width, title_size)
  spacing = lettering.spacing(title)
  "<text x='{page_width / 2}' y='1370' font-size='{size}' font-family='Georgia, serif' xml:space='{spacing}'>{title}</text>"
}

// Each seed has a map of its own, so booklets are easy to tell apart.
fn banner(book: Booklet) -> Html {
  grid = Grid(20, 11)
  drawing.map(grid, scenery(grid, book), Frame { ..body, y: 150, height: 990 })
}

// The first puzzle starts from these random numbers too, so it may have drawn the same lakes.
fn scenery(grid: Grid, book: Booklet) -> List<Int> {
  claim gives_nothing_away(book, result)

  var rng = random.new(book.seed else 0)
  loop {
    numbers = divide.into_lakes(grid, edit rng)
    if not has_solution(book, numbers) { return numbers }
  }
}

// Every booklet has the same example, unless one of its puzzles has those lakes.
fn example(book: Booklet) -> Puzzle {
  claim gives_nothing_away(book, result.solution)

  var rng = random.new(example_seed), rejected = 0
  loop {
    sample = maker.make(example_grid(book, rejected), :easy, edit rng)
      else panic("this size has easy puzzles")
    if suits_as_example(sample, book) { return sample }
    rejected += 1
  }
}

// A file can hold every 4x4 solution, so for brought puzzles the example may have to grow.
fn example_grid(book: Booklet, rejected: Int) -> Grid {
  if book.seed is none and rejected >= small_examples { Grid(5, 5) } else { Grid(4, 4) }
}

// The caption speaks of just one hidden lake.
fn suits_as_example(sample: Puzzle, book: Booklet) -> Bool {
  sample.hidden_lakes().size == 1 and not has_solution(book, sample.solution)
}

fn has_solution(book: Booklet, numbers: [Int]) -> Bool {
  book.puzzles.any(puzzle => puzzle.solution == numbers)
}
