// Draws one grid as SVG. Lengths are in tenths of a millimeter.
import markup
import ./chart { Chart }
import ./grid { Grid }
import ./puzzle { Puzzle }

// A grid is drawn with squares of this size, and then scaled to fit its frame.
const unit = 100

pub const ink = "#14324a"
const pencil = "#3d6f94"
const grid_line = "#9db4c4"
const water = "#e6f3fa"

// This is darker than the water, so that it stands out when printed in gray too.
const gold = "#f7bd45"

// The larger a lake, the deeper its blue. A lake of one square is gold, like an island.
const depths: List<Text> = [
  gold,
  "#d9eef7",
  "#b9dff0",
  "#96cde8",
  "#71b7dc",
  "#4f9fcd",
  "#3686ba",
  "#266ca1",
  "#1c5484",
]

pub data Frame { x: Int, y: Int, width: Int, height: Int }

pub fn clues(puzzle: Puzzle, frame: Frame) -> Html {
  grid = puzzle.clues.grid
  framed(grid, frame, [grid_lines(grid), clue_digits(puzzle)])
}

pub fn key(puzzle: Puzzle, frame: Frame) -> Html {
  grid = puzzle.clues.grid
  hidden = puzzle.hidden_lakes().flat_map(lake => lake)
  answers = grid.squares()
    .filter(square => puzzle.clues.is_blank(square))
    .map(square => digit_at(grid, square, puzzle.solution[square]))
  framed(grid, frame, [
    paint(grid, grid.squares(), water),
    paint(grid, hidden, gold),
    grid_lines(grid),
    shores(grid, puzzle.solution),
    clue_digits(puzzle),
    "<g fill='{pencil}'>{answers}</g>\n",
  ])
}

// Shows a solution by color alone.
pub fn map(grid: Grid, numbers: [Int], frame: Frame) -> Html {
  var layers = List<Html>()
  for at, color in depths {
    layers.push(paint(grid, grid.squares().filter(square => numbers[square] == at + 1), color))
  }

  framed(grid, frame, layers + [shores(grid, numbers)])
}

fn framed(grid: Grid, frame: Frame, layers: [Html]) -> Html {
  (width, height) = (grid.width * unit, grid.height * unit)
  """
    <svg x='{frame.x}' y='{frame.y}' width='{frame.width}' height='{frame.height}'
      viewBox='0 0 {width} {height}' overflow='visible' font-size='58' text-anchor='middle'>
    {layers}<rect width='{width}' height='{height}' fill='none' stroke='{ink}' stroke-width='8'/>
    </svg>

    """
}

fn corner(grid: Grid, square: Int) -> (Int, Int) {
  (square % grid.width * unit, square / grid.width * unit)
}

fn clue_digits(puzzle: Puzzle) -> Html {
  board = puzzle.clues
  digits = board.grid.squares()
    .filter_map(square => board.cells[square].map(digit => digit_at(board.grid, square, digit)))
  "<g font-weight='bold'>{digits}</g>\n"
}

fn digit_at(grid: Grid, square: Int, digit: Int) -> Html {
  (x, y) = corner(grid, square)
  "<text x='{x + unit / 2}' y='{y + unit * 7 / 10}'>{digit}</text>"
}

fn paint(grid: Grid, squares: [Int], color: Str) -> Html {
  var path = ""
  for square in squares {
    (x, y) = corner(grid, square)
    path.add("M{x} {y}h{unit}v{unit}h-{unit}z")
  }

  "<path fill='{color}' d='{path}'/>\n"
}

fn grid_lines(grid: Grid) -> Html {
  path = sides(grid, (_, _) => true)
  "<path stroke='{grid_line}' stroke-width='2' d='{path}'/>\n"
}

// Equal lakes never touch, so there's a shore just where two numbers differ.
fn shores(grid: Grid, numbers: [Int]) -> Html {
  path = sides(grid, (a, b) => numbers[a] != numbers[b])
  "<path stroke='{ink}' stroke-width='7' stroke-linecap='round' d='{path}'/>\n"
}

// Returns a path along the sides between the neighbors that `is_drawn` accepts.
fn sides(grid: Grid, is_drawn: fn(Int, Int) -> Bool) -> Text {
  var path = ""
  for square, neighbors in grid.neighbors {
    (x, y) = corner(grid, square)
    for other in neighbors {
      if other > square or not is_drawn(square, other) { continue }
      direction = if other == square - grid.width { "h" } else { "v" }
      path.add("M{x} {y}{direction}{unit}")
    }
  }

  path
}
