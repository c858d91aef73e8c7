// Reads puzzles from text, in the form that plain_text.stet writes.
import ./board { Board }
import ./grid { Grid, Side }
import ./rules { Digit }

const byte_order_mark = "\u{feff}"
const spaces = ascii_set(" \t")
const headings: List<Text> = ["Lakes", "Puzzle", "Key"]

// Some clues, and the line of their first row. Lines count from 1.
pub data Listing { line: Int, clues: Board }

pub table Mistake | message: Str {
  bad_square      | "a square has to be . or one digit from 1 to 9"
  uneven          | "this row isn't as long as its grid's first"
  too_large       | "a grid's side can't be over 30 squares"
  blank_in_key    | "this grid was taken for a key, since it's under a Key heading, but has a blank"
}

pub data BadRow { line: Int, mistake: Mistake }

// Returns every grid that isn't a key, or fails at the first bad row.
pub fn puzzles(text: [u8]) -> List<Listing> {
  lines = (text.strip_prefix(byte_order_mark) else text).lines()
  var listings = List<Listing>(), start = 0
  for run in lines.chunks_by(line => is_row(line)) {
    is_key = start > 0 and lines[start - 1].starts_with("Key")
    is_title = (start == 0 and is_whole_booklet(lines)) or stands_as_title(lines, start)
    if is_key {
      if run.find_where(row => has_blank_square(row)) is some(at) {
        fail BadRow { line: start + 1 + at, mistake: :blank_in_key }
      }
    } else if is_row(run[0]) and not is_title {
      listings.push(listing(run, start + 1))
    }

    start += run.size
  }

  listings
}

// A whole booklet's first line is its title, even if that's "3 . .".
fn is_whole_booklet(lines: [[u8]]) -> Bool {
  lines is [_, gap, heading, ..]
    and is_blank(gap)
    and heading.starts_with("Puzzle 1,")
    and not stands_as_title(lines, 2)
    and lines.any(line => line.trim_chars(spaces) == "Key 1")
}

// Anywhere else, a line with a blank square may be a puzzle, and mustn't be skipped.
fn stands_as_title(lines: [[u8]], at: Int) -> Bool {
  below = lines[at + 1..]
  gap = below.find_where(line => not is_blank(line)) else return false
  (at == 0 or is_blank(lines[at - 1]))
    and gap > 0
    and below[gap].starts_with("Puzzle")
    and not has_blank_square(lines[at])
}

fn is_blank(line: [u8]) -> Bool { line.trim_chars(spaces).is_empty() }

fn has_blank_square(line: [u8]) -> Bool { squares(line).any(word => word == ".") }

fn is_row(line: [u8]) -> Bool {
  not is_blank(line) and not headings.any(word => line.starts_with(word))
}

fn listing(rows: [[u8]], first_line: Int) -> Listing {
  width = Side.of(squares(rows[0]).size) else fail BadRow { line: first_line, mistake: :too_large }
  var cells = List<Digit?>()
  for at, row in rows {
    line = first_line + at
    words = squares(row)
    if at >= grid.max_side { fail BadRow { line, mistake: :too_large } }
    if words.size != width { fail BadRow { line, mistake: :uneven } }
    for word in words {
      cells.push(match word {
        ['.'] => none
        [byte] if byte is '1'..='9' => Digit(byte - '0')
        else => fail BadRow { line, mistake: :bad_square }
      })
    }
  }

  Listing { line: first_line, clues: Board(Grid(width, rows.size), cells) }
}

fn squares(row: [u8]) -> List<[u8]> { row.split_in(spaces).filter(word => not word.is_empty()) }
