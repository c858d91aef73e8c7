// Loads the puzzles in the files that --from names.
import cli
import io
import system
import ./board { Board }
import ./reading { BadRow }

// Some clues that were brought. `place` is FILE:LINE, of their first row.
pub data Submission { place: Text, clues: Board }

pub data BadFile { place: Text, problem: Text }

pub BadFile is Shown {
  fn text(self) -> LogLine { system.unquoted_line("{@place}: {@problem}") }
}

// Fails at the first file that can't be read, has a bad row or has no puzzle.
pub fn read(files: [cli.FileOrDash]) -> List<Submission> {
  var submissions = List<Submission>()
  for file in files {
    name = file.text()
    text = if file.path() is some(path) { io.reader(path).read_all() } else { io.read_stdin() }
    listings = reading.puzzles(text) catch BadRow { line, mistake } {
      fail BadFile { place: "{name}:{line}", problem: mistake.message }
    }

    if listings.is_empty() { fail BadFile { place: name, problem: "it has no puzzle" } }
    for listing in take listings {
      submissions.push(Submission { place: "{name}:{listing.line}", clues: listing.clues })
    }
  }

  submissions
}
