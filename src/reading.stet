// Reads puzzles from text, in the form that plain_text.stet writes.
import ./board { Board }
import ./grid { Grid, Side }
import ./rules { Digit }

const byte_order_mark = "\u{feff}"
const spaces = ascii_set(" \t")

// A heading is a line that starts with one of these words. The usual title starts with "Lakes", so
// it ends a grid even where it doesn't stand alone, as when one booklet is joined to another.
table Heading | word: Str {
  usual_title | "Lakes"
  puzzle      | "Puzzle"
  key         | "Key"
}

const first_puzzle: Text = "{Heading.puzzle.word} 1,"
const first_key: Text = "{Heading.key.word} 1"

// Some rows with no empty line or heading between them. `start` is the index of the first.
data Block { start: Int, rows: [[u8]] }

type Role = puzzle | key | title

// Some clues, and the line of their first row. Lines count from 1.
pub data Listing { line: Int, clues: Board }

pub table Mistake | message: Str {
  bad_square      | "a square has to be . or one digit from 1 to 9"
  uneven          | "this row isn't as long as its grid's first"
  too_large       | "a grid's side can't be over 30 squares"
  blank_in_key    | "this grid was taken for a key, since it's under a Key heading, but has a blank"
}

pub data BadRow { line: Int, mistake: Mistake }

// Returns every grid that isn't a key, or fails at the first bad row.
pub fn puzzles(text: [u8]) -> List<Listing> {
  lines = (text.strip_prefix(byte_order_mark) else text).lines()
  var listings = List<Listing>()
  for block in blocks(lines) {
    match role_of(block, lines) {
      :puzzle => listings.push(listing(block))
      :key => check_key(block)
      :title => {}
    }
  }

  listings
}

fn blocks(lines: [[u8]]) -> List<Block> {
  var found = List<Block>(), start = 0
  for run in lines.chunks_by(line => is_row(line)) {
    if is_row(run[0]) { found.push(Block { start, rows: run }) }
    start += run.size
  }

  found
}

fn Block.line_number(self, row: Int) -> Int { @start + row + 1 }

fn role_of(block: Block, lines: [[u8]]) -> Role {
  at = block.start
  if at > 0 and Heading.key.starts(lines[at - 1]) { return :key }
  if (at == 0 and is_whole_booklet(lines)) or stands_as_title(lines, at) { :title } else { :puzzle }
}

// A whole booklet's first line is its title, even if that's "3 . .".
fn is_whole_booklet(lines: [[u8]]) -> Bool {
  heading_at = 2  // After the title and one empty line.
  heading = lines.get(heading_at) else return false

  // A title can look like this heading, as "Puzzle 1, hard" does. If it's one, a booklet only
  // starts there, and the first line may be a puzzle of one row.
  is_empty_line(lines[heading_at - 1])
    and heading.starts_with(first_puzzle)
    and not stands_as_title(lines, heading_at)
    and lines.any(line => line.trim_chars(spaces) == first_key)
}

// Anywhere else, a title stands alone before a Puzzle heading. A line with a blank square may be a
// puzzle, so it mustn't be skipped.
fn stands_as_title(lines: [[u8]], at: Int) -> Bool {
  below = lines[at + 1..]
  gap = below.find_where(line => not is_empty_line(line)) else return false
  (at == 0 or is_empty_line(lines[at - 1]))
    and gap > 0
    and Heading.puzzle.starts(below[gap])
    and not has_blank_square(lines[at])
}

fn Heading.starts(self, line: [u8]) -> Bool { line.starts_with(@word) }

// Spaces and tabs don't count.
fn is_empty_line(line: [u8]) -> Bool { line.trim_chars(spaces).is_empty() }

fn has_blank_square(line: [u8]) -> Bool { squares(line).any(word => word == ".") }

fn is_row(line: [u8]) -> Bool {
  not is_empty_line(line) and not Heading.all.any(heading => heading.starts(line))
}

// A key's numbers aren't read. Keys have no blank squares, so one is a sign of a lost puzzle.
fn check_key(block: Block) {
  if block.rows.find_where(row => has_blank_square(row)) is some(at) {
    fail BadRow { line: block.line_number(at), mistake: :blank_in_key }
  }
}

fn listing(block: Block) -> Listing {
  (rows, first_line) = (block.rows, block.line_number(0))
  width = Side.of(squares(rows[0]).size) else fail BadRow { line: first_line, mistake: :too_large }
  var cells = List<Digit?>()
  for at, row in rows {
    line = block.line_number(at)
    words = squares(row)
    if at >= grid.max_side { fail BadRow { line, mistake: :too_large } }
    if words.size != width { fail BadRow { line, mistake: :uneven } }
    for word in words {
      cells.push(match word {
        ['.'] => none
        [byte] if byte is '1'..='9' => Digit(byte - '0')
        else => fail BadRow { line, mistake: :bad_square }
      })
    }
  }

  Listing { line: first_line, clues: Board(Grid(width, rows.size), cells) }
}

fn squares(row: [u8]) -> List<[u8]> { row.split_in(spaces).filter(word => not word.is_empty()) }
