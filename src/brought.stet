// Loads the puzzles in the files that --from names.
import cli
import io
import system
import ./board { Board }
import ./reading { BadRow }

// `place` is FILE:LINE, of the first row.
pub data Entry { place: Text, clues: Board }

pub data BadFile { place: Text, problem: Text }

pub BadFile is Shown {
  fn text(self) -> LogLine { system.unquoted_line("{@place}: {@problem}") }
}

// Fails at the first file that can't be read, has a bad row or has no puzzle.
pub fn read(files: [cli.FileOrDash]) -> List<Entry> {
  var entries = List<Entry>()
  for file in files {
    name = file.text()
    text = if file.path() is some(path) { io.reader(path).read_all() } else { io.read_stdin() }
    listings = reading.puzzles(text) catch BadRow { line, mistake } {
      fail BadFile { place: "{name}:{line}", problem: mistake.message }
    }

    if listings.is_empty() { fail BadFile { place: name, problem: "it has no puzzle" } }
    for listing in take listings {
      entries.push(Entry { place: "{name}:{listing.line}", clues: listing.clues })
    }
  }

  entries
}
