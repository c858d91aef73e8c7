import cli
import cores
import io
import system
import ./booklet { Booklet, Plan }
import ./brought
import ./grade { Grade }
import ./grid { Side }
import ./pages
import ./plain_text
import ./puzzle { Puzzle }
import ./title { Title, usual_title }
import ./verdict { Verdict }

// Makes a booklet of lake puzzles (Fillomino), each with exactly one solution, and their keys.
data Options {
  out: cli.File?,  // save the booklet here, in place of printing it
  grades: List<Grade>,  // only this grade
  count: Count?,  // puzzles of each grade (default 4)
  width: Side?,  // squares across (default 7, 9 or 11, by grade)
  height: Side?,  // squares down (default the same as the width)
  seed: Int?,  // with the same options, makes that booklet again (default a new one)
  title: cli.AnyText?,  // call the booklet this, in 1 to 40 characters
  text: Bool,  // write plain text, in place of SVG
  from: List<cli.FileOrDash>,  // use this file's puzzles, in --text's form
  check: Bool,  // print a verdict on each of them, in place of a booklet
}
  where from.is_empty()
      or (grades.is_empty()
        and count is none
        and width is none
        and height is none
        and seed is none),
    "--from can't be used with --grade, --count, --width, --height or --seed",
    not check or title is none, "--check can't be used with --title",
    not check or not from.is_empty(), "--check needs --from",
    not check or (not text and out is none), "--check can't be used with --text or --out"

Options is cli.Cli {
  out as "-o --out FILE",
  grades as "-g --grade",
  count as "-n --count",
  seed as "-s --seed",
  title as "--title TEXT"
}

type Count = Int where it >= 1

const usual_count = 4

table usual_width(grade: Grade) -> Side {
  :easy   => 7
  :medium => 9
  :hard   => 11
}

fn Options.plans(self) -> List<Plan> {
  grades = Grade.all.filter(grade => @grades.is_empty() or @grades.has(grade))
  grades.flat_map(grade => {
    width = @width else usual_width(grade)
    List.filled(@count else usual_count, Plan { grade, width, height: @height else width })
  })
}

fn Options.read_title(self) -> Title {
  typed = @title else return usual_title
  title.read(system.raw_name_bytes(typed.text()))
}

fn main() -> u8 {
  options = cli.read<Options>("lakes") catch e { return cli.report(e) }
  title = options.read_title() catch e { return cli.report(cli.invalid("lakes", e.message)) }
  if not options.from.is_empty() { return check_or_set(options, title) }

  seed = options.seed else Random.below(1_000_000_000)
  book = booklet.make(options.plans(), seed) catch e { return io.report(1, "lakes: {e}") }
  publish(book, title, options)
}

fn check_or_set(options: Options, title: Title) -> u8 {
  entries = brought.read(options.from) catch e { return io.report(2, "lakes: {e}") }
  verdicts = cores.map(entries, entry => Verdict.of(entry.clues))
  warn_of_same_solutions(entries, verdicts)

  var puzzles = List<Puzzle>(), report = ""
  for at, verdict in verdicts {
    if verdict is :fit(fit) { puzzles.push(fit) }
    if options.check or verdict is not :fit(_) {
      report.add("{entries[at].place}: {plain_text.describe(verdict, entries[at].clues)}")
    }
  }

  are_all_fit = puzzles.size == entries.size
  if options.check {
    io.with_stdout(add => add(system.raw_name_bytes(report))) catch e {
      return io.report(1, "lakes: {e}")
    }

    return if are_all_fit { 0 } else { 1 }
  }

  if are_all_fit { return publish(Booklet.of(puzzles), title, options) }
  io.print_error(report.trim_end())
  1
}

// One such puzzle gives the other away.
fn warn_of_same_solutions(entries: [brought.Entry], verdicts: [Verdict]) {
  var earliest = Map<(Side, List<Int>), Int>()  // By width and solution, which settle the height.
  for at, verdict in verdicts {
    :fit(fit) = verdict else continue
    first = earliest.get_or_insert((fit.clues.grid.width, fit.solution), at)
    if first != at {
      io.print_error("{entries[at].place}: same solution as {entries[first].place}")
    }
  }
}

spec fn is_retitled(shown: Booklet, made: Booklet, title: Title) -> Bool {
  shown.title == title and shown.seed == made.seed and shown.puzzles == made.puzzles
}

// The title is added last, so that it has no say in the puzzles.
fn publish(made: Booklet, title: Title, options: Options) -> u8 {
  claim before plain_text.render(shown) { is_retitled(shown, made, title) }
  claim before pages.render(shown) { is_retitled(shown, made, title) }

  book = Booklet { ..made, title }
  output = if options.text { plain_text.render(book) } else { pages.render(book) }
  io.save_or_print(options.out?.path(), add => add(output)) catch e {
    return io.report(1, "lakes: {e}")
  }

  0
}
