// Sets a booklet as one SVG picture, with A4 pages one below the other.
import markup
import ./booklet { Booklet }
import ./cover
import ./drawing { Frame, ink }
import ./grade { Grade }
import ./layout { body, page_height, page_width }
import ./lettering
import ./puzzle { Puzzle }

// A4 in whole pixels. A browser cuts a picture into sheets at whole pixels, so pages of exactly
// 297 mm would slip a little further off each sheet.
const sheet_width = 794
const sheet_height = 1123

const footer = page_height - 110
const footer_size = 30

// A footer leaves this much for its page's number, which is enough for seven digits and a gap.
const number_room = 150

// A puzzle's squares have to be large enough to write in, and a key's only to read.
table View | min_square: Int {
  clues    | 90
  key      | 40
}

// A puzzle with its number in the booklet.
data NumberedPuzzle { number: Int, puzzle: Puzzle }

table heading(grade: Grade) -> Str {
  :easy   => "Easy"
  :medium => "Medium"
  :hard   => "Hard"
}

table advice(grade: Grade) -> Str {
  :easy   => "Look for a lake with only one way to grow, and for small gaps that are shut in."
  :medium => "Count the room that a lake needs. Is there a square that it can’t do without?"
  :hard   => "When nothing is forced, suppose a number, and follow it until something breaks."
}

const key_advice = "Gold marks the hidden lakes, which had no clue at all. The clues are in bold."

pub fn render(book: Booklet) -> Text {
  items = List.filled_by(book.puzzles.size, at => NumberedPuzzle {
    number: at + 1,
    puzzle: book.puzzles[at],
  })

  var pages: List<Html> = [cover.page(book)]
  for group in items.chunks_by(item => item.puzzle.grade) {
    grade = group[0].puzzle.grade
    pages += section(heading(grade), advice(grade), group, :clues)
  }

  pages += section("Keys", key_advice, items, :key)
  bind(pages, book)
}

// Returns as many pages as the puzzles need.
fn section(name: Str, note: Str, items: [NumberedPuzzle], view: View) -> List<Html> {
  sizes = items.map(item => (item.puzzle.clues.grid.width, item.puzzle.clues.grid.height))
  layout.plan_pages(sizes, view.min_square).map(plan => {
    var page: Html = """
      <text x='{body.x}' y='220' font-size='90' font-family='Georgia, serif'>{name}</text>
      <text x='{body.x}' y='295' font-size='38'>{note}</text>

      """
    for position, item in items[plan.first..][..plan.count] {
      grid = item.puzzle.clues.grid
      page.add(figure(item, view, plan.layout.frame(position, grid.width, grid.height)))
    }

    page
  })
}

fn figure(item: NumberedPuzzle, view: View, frame: Frame) -> Html {
  (caption, picture) = match view {
    :clues => ("Puzzle {item.number}", drawing.clues(item.puzzle, frame))
    :key => ("Key {item.number}", drawing.key(item.puzzle, frame))
  }

  """
    <text x='{frame.x}' y='{frame.y - 25}' font-size='40' font-weight='bold'>{caption}</text>
    {picture}
    """
}

// The style makes a browser print one page to a sheet. Html allows none in an SVG, so this is Text.
fn bind(pages: [Html], book: Booklet) -> Text {
  tab: Html = "<title>{book.title}</title>"
  label = footer_label(book.label())
  sheets = List.filled_by(pages.size, at => sheet(pages[at], at, label))
  height = pages.size * sheet_height
  """
    <svg xmlns='http://www.w3.org/2000/svg' width='{sheet_width}' height='{height}'
      viewBox='0 0 {sheet_width} {height}' font-family='Helvetica, Arial, sans-serif' fill='{ink}'>
    {tab.xml()}
    <style>@page \{ size: {sheet_width}px {sheet_height}px; margin: 0 }</style>
    {Html.join(sheets).xml()}</svg>

    """
}

fn footer_label(label: Str) -> Html {
  size = lettering.size_to_fit(label, body.width - number_room, footer_size)
  spacing = lettering.spacing(label)
  "<text x='{body.x}' y='{footer}' font-size='{size}' xml:space='{spacing}'>{label}</text>"
}

fn sheet(page: Html, index: Int, label: Html) -> Html {
  """
    <svg y='{index * sheet_height}' width='{sheet_width}' height='{sheet_height}'
      viewBox='0 0 {page_width} {page_height}' preserveAspectRatio='none'>
    <rect width='{page_width}' height='{page_height}' fill='white'/>
    {page}{label}
    <text x='{body.x + body.width}' y='{footer}' font-size='{footer_size}' text-anchor='end'>{index + 1}</text>
    </svg>

    """
}
