import cli
import io
import ./booklet { Plan }
import ./grid { Side }
import ./pages
import ./plain_text
import ./solver { Grade }

// Makes a booklet of lake puzzles (Fillomino), each with exactly one solution, and their keys.
data Options {
  out: cli.File?,       // save the booklet here, in place of printing it
  grades: List<Grade>,  // only this grade
  count: Count = 4,     // puzzles of each grade
  width: Side?,         // squares across (default 7, 9 or 11, by grade)
  height: Side?,        // squares down (default the same as the width)
  seed: Int?,           // with the same options, makes that booklet again (default a new one)
  text: Bool,           // write plain text, in place of SVG
}

Options is cli.Cli {
  out as "-o --out FILE", grades as "-g --grade", count as "-n --count", seed as "-s --seed"
}

type Count = Int where it >= 1

table usual_width(grade: Grade) -> Side {
  :easy   => 7
  :medium => 9
  :hard   => 11
}

fn Options.plans(self) -> List<Plan> {
  grades = Grade.all.filter(grade => @grades.is_empty() or @grades.has(grade))
  grades.flat_map(grade => {
    width = @width else usual_width(grade)
    List.filled(@count, Plan { grade, width, height: @height else width })
  })
}

fn main() -> u8 {
  options = cli.read<Options>("lakes") catch e { return cli.report(e) }
  seed = options.seed else Random.below(1_000_000_000)
  book = booklet.make(options.plans(), seed) catch e { return io.report(1, "lakes: {e}") }
  output = if options.text { plain_text.render(book) } else { pages.render(book) }
  io.save_or_print(options.out?.path(), add => add(output)) catch e {
    return io.report(1, "lakes: {e}")
  }

  0
}
