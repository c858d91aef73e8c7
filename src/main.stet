import cli
import io
import system
import ./booklet { Booklet, Plan }
import ./brought
import ./grade { Grade }
import ./grid { Side }
import ./judging { Judged }
import ./pages
import ./plain_text
import ./title { Title, usual_title }

// Makes a booklet of lake puzzles (Fillomino), each with exactly one solution, and their keys.
data Options {
  out: cli.File?,  // save the booklet here, in place of printing it
  grades: List<Grade>,  // only this grade
  count: Count?,  // puzzles of each grade (default 4)
  width: Side?,  // squares across (default 7, 9 or 11, by grade)
  height: Side?,  // squares down (default the same as the width)
  seed: Int?,  // with the same options, makes that booklet again (default a new one)
  title: cli.AnyText?,  // call the booklet this, in 1 to 40 characters
  text: Bool,  // write plain text, in place of SVG
  from: List<cli.FileOrDash>,  // use this file's puzzles, in --text's form
  check: Bool,  // print a verdict on each of them, in place of a booklet
}
  where from.is_empty()
      or (grades.is_empty()
        and count is none
        and width is none
        and height is none
        and seed is none),
    "--from can't be used with --grade, --count, --width, --height or --seed",
    not check or title is none, "--check can't be used with --title",
    not check or not from.is_empty(), "--check needs --from",
    not check or (not text and out is none), "--check can't be used with --text or --out"

Options is cli.Cli {
  out as "-o --out FILE",
  grades as "-g --grade",
  count as "-n --count",
  seed as "-s --seed",
  title as "--title TEXT"
}

type Count = Int where it >= 1

const usual_count = 4

table usual_width(grade: Grade) -> Side {
  :easy   => 7
  :medium => 9
  :hard   => 11
}

fn Options.plans(self) -> List<Plan> {
  grades = Grade.all.filter(grade => @grades.is_empty() or @grades.has(grade))
  grades.flat_map(grade => {
    width = @width else usual_width(grade)
    List.filled(@count else usual_count, Plan { grade, width, height: @height else width })
  })
}

fn Options.read_title(self) -> Title {
  typed = @title else return usual_title
  title.read(system.raw_name_bytes(typed.text()))
}

fn main() -> u8 {
  options = cli.read<Options>("lakes") catch e { return cli.report(e) }
  title = options.read_title() catch e { return cli.report(cli.invalid("lakes", e.message)) }
  if not options.from.is_empty() { return run_on_brought(options, title) }

  seed = options.seed else Random.below(1_000_000_000)
  book = booklet.make(options.plans(), seed) catch e { return io.report(1, "lakes: {e}") }
  publish(book, title, options)
}

fn run_on_brought(options: Options, title: Title) -> u8 {
  submissions = brought.read(options.from) catch e { return io.report(2, "lakes: {e}") }
  judged = judging.judge(submissions)
  for warning in judging.same_solution_warnings(judged) { io.print_error(warning) }
  if options.check { print_verdicts(judged) } else { publish_if_fit(judged, title, options) }
}

fn print_verdicts(judged: [Judged]) -> u8 {
  // A file's name needn't be UTF-8. In text, its odd bytes are escaped, and this puts them back.
  report = system.raw_name_bytes(judging.report(judged))
  io.with_stdout(add => add(report)) catch e { return io.report(1, "lakes: {e}") }
  if judged.all(item => item.is_fit()) { 0 } else { 1 }
}

fn publish_if_fit(judged: [Judged], title: Title, options: Options) -> u8 {
  unfit = judged.filter(item => not item.is_fit())
  if not unfit.is_empty() {
    io.print_error(judging.report(unfit).trim_end())
    return 1
  }

  publish(Booklet.of(judging.fit_puzzles(judged)), title, options)
}

spec fn is_retitled(shown: Booklet, made: Booklet, title: Title) -> Bool {
  shown.title == title and shown.seed == made.seed and shown.puzzles == made.puzzles
}

// The title is added last, so that it has no say in the puzzles.
fn publish(made: Booklet, title: Title, options: Options) -> u8 {
  claim before plain_text.render(shown) { is_retitled(shown, made, title) }
  claim before pages.render(shown) { is_retitled(shown, made, title) }

  book = Booklet { ..made, title }
  output = if options.text { plain_text.render(book) } else { pages.render(book) }
  io.save_or_print(options.out?.path(), add => add(output)) catch e {
    return io.report(1, "lakes: {e}")
  }

  0
}
