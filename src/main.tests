// The command's options, its seeds and saving. The other main_*.tests have a subject each, and
// share these helpers.
import server/scenarios { CommandResult, read_file, run_command, write_file }

pub fn with_tool(scene: fn()) {
  scenarios.run(main, autostart: false, files: [("old", "an earlier booklet")], scene)
}

pub fn printed(arguments: Str) -> Text {
  outcome = run_command(arguments)
  expect outcome.exit_code == 0 and outcome.stderr == ""
  outcome.stdout
}

pub const seed_3 = "--text --seed 3 --width 4 --height 3 --count 1"

// What those options print, below the title.
pub const seed_3_puzzles = """
  Puzzle 1, easy
  .  5  4  4
  .  .  .  4
  1  .  .  5

  Puzzle 2, medium
  .  2  4  .
  4  .  .  2
  1  .  .  1

  Puzzle 3, hard
  7  1  .  7
  .  .  .  .
  .  .  7  2

  Key 1
  2* 5  4  4
  2* 5  4  4
  1  5  5  5

  Key 2
  2  2  4  2
  4  4  4  2
  1  2* 2* 1

  Key 3
  7  1  7  7
  7  7  7  2
  2* 2* 7  2

  """

fn headings(text: Str) -> Text {
  text.lines().filter(line => line.starts_with("Puzzle")).join("; ")
}

fn no_options() -> Options {
  Options {
    out: none,
    grades: [],
    count: none,
    width: none,
    height: none,
    seed: none,
    title: none,
    text: false,
    from: [],
    check: false,
  }
}

fn sizes(options: Options) -> List<(Int, Int)> {
  options.plans().map(plan => (Int(plan.width), Int(plan.height)))
}

test "the chosen grades come once each, easiest first" with scenarios {
  with_tool(() => {
    expect headings(printed("--text -s 1 -n 1 --width 4"))
      == "Puzzle 1, easy; Puzzle 2, medium; Puzzle 3, hard"
    expect headings(printed("--text -s 1 -n 2 --width 4 -g hard -g easy -g hard"))
      == "Puzzle 1, easy; Puzzle 2, easy; Puzzle 3, hard; Puzzle 4, hard"
  })
}

test "a grade has its usual width, and a grid is square, unless the options say otherwise" {
  options = Options { ..no_options(), count: 1 }
  expect sizes(options) == [(7, 7), (9, 9), (11, 11)]
  expect sizes(Options { ..options, width: 5 }) == [(5, 5), (5, 5), (5, 5)]
  expect sizes(Options { ..options, height: 5 }) == [(7, 5), (9, 5), (11, 5)]
}

test "each chosen grade gets --count plans of the chosen size" (
  grades: List<Grade>,
  count: u16,
  width: Side,
  height: Side,
) {
  options = Options { ..no_options(), grades, count: Int(count) + 1, width, height }
  plans = options.plans()
  for grade in Grade.all {
    wanted = if grades.is_empty() or grades.has(grade) { Int(count) + 1 } else { 0 }
    expect plans.count(plan => plan.grade == grade) == wanted
  }

  expect plans.all(plan => plan.width == width and plan.height == height)
}

test "options that are out of range are refused" with scenarios {
  arguments = each("--width 0", "--height 31", "-n 0", "-g tricky", "-s x")
  with_tool(() => {
    outcome = run_command(arguments)
    expect outcome.exit_code == 2 and outcome.stdout == ""
  })
}

test "options that don't go with --from or --check are refused" with scenarios {
  arguments = each(
    "--from one -g easy",
    "--from one --count 4 --text",
    "--from one --width 3",
    "--from one --height 1",
    "--from one --check -s 0",
    "--check",
    "--from one --check --text",
    "--from one --check -o new",
  )
  with_tool(() => {
    write_file("one", "3 . .\n")
    outcome = run_command(arguments)
    expect outcome.exit_code == 2 and outcome.stdout == ""
  })
}

test "the seed on a booklet makes it again" with scenarios {
  with_tool(() => {
    first = printed("--text -n 1 --width 4")
    seed = first.lines()[0].words().last() else panic("the title ends with the seed")
    expect printed("--text -n 1 --width 4 -s {seed}") == first
    expect printed("--text -n 1 --width 4 -s -1").lines()[1..] != first.lines()[1..]
  })
}

// Readers keep seeds, so a change that alters this also alters the booklets that they've printed.
test "a seed makes the puzzles that it always has" with scenarios {
  with_tool(() => {
    expect printed("--text -s 1 -n 1 --width 6 --height 3") == """
      Lakes of the Right Size, seed 1

      Puzzle 1, easy
      3  .  .  .  .  2
      .  .  1  .  .  7
      .  .  .  .  .  3

      Puzzle 2, medium
      4  2  .  .  .  .
      .  .  4  5  4  5
      1  .  .  5  .  .

      Puzzle 3, hard
      .  1  .  .  .  3
      .  .  .  .  2  6
      1  .  .  .  .  .

      Key 1
      3  7  7  7  2  2
      3  7  1  7  7  7
      3  2* 2* 3  3  3

      Key 2
      4  2  2  4  4  4
      4  4  4  5  4  5
      1  2* 2* 5  5  5

      Key 3
      5* 1  5* 3  3  3
      5* 5* 5* 2  2  6
      1  6  6  6  6  6

      """
  })
}

test "a negative seed makes the puzzles that it always has, however the grades are given"
    with scenarios {
  with_tool(() => {
    expect printed(
      "--text --seed -4 --count 1 --width 5 --height 4 --grade hard --grade easy --grade hard"
    ) == """
      Lakes of the Right Size, seed -4

      Puzzle 1, easy
      .  2  8  .  .
      6  8  .  .  .
      .  8  3  .  8
      .  .  .  .  .

      Puzzle 2, hard
      9  .  .  .  3
      .  1  .  .  .
      3  .  .  .  9
      3  3  .  .  9

      Key 1
      2  2  8  8  8
      6  8  8  3  8
      6  8  3  3  8
      6  6  6  6  1*

      Key 2
      9  9  9  3  3
      9  1  9  9  3
      3  4* 4* 9  9
      3  3  4* 4* 9

      """
  })
}

test "--out saves what would have been printed" with scenarios {
  with_tool(() => {
    expect printed("-s 1 -n 1 --width 4 -o old") == ""
    expect read_file("old") == printed("-s 1 -n 1 --width 4")
  })
}

test "a grid that's too small for its grade is an error, and leaves the file alone" with scenarios {
  with_tool(() => {
    stderr = "lakes: found no hard puzzle of size 1x1, so try a larger grid\n"
    expect run_command("-g hard -n 1 --width 1 -o old") == CommandResult { exit_code: 1, stderr }
    expect read_file("old") == "an earlier booklet"
  })
}

test "the first grade that a grid is too small for is the one that's named" with scenarios {
  with_tool(() => {
    stderr = "lakes: found no medium puzzle of size 2x2, so try a larger grid\n"
    expect run_command("--text --seed 1 --count 1 --width 2")
      == CommandResult { exit_code: 1, stderr }
  })
}

test "a file that can't be saved is an error" with scenarios {
  with_tool(() => {
    stderr = "lakes: \"missing/new\": no such file or folder\n"
    expect run_command("-s 1 -n 1 --width 4 -o missing/new")
      == CommandResult { exit_code: 1, stderr }
  })
}
