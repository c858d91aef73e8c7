// Boards for tests, written as rows of digits with a dot for a blank.
import ./board { Board }
import ./grid { Grid }
import ./puzzle { Puzzle }
import ./rules { Digit }

pub fn board(rows: Str) -> Board {
  lines = rows.words().list()
  cells = lines.join("").bytes.map(byte => Digit.of(Int(byte) - Int('0')))
  Board(Grid(lines[0].size, lines.size), cells)
}

pub fn puzzle(rows: Str) -> Puzzle { Puzzle.of(board(rows)) else panic("that's no puzzle") }
