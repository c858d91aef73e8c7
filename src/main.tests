import server/scenarios { CommandResult, read_file, run_command, write_file }

fn with_tool(scene: fn()) {
  scenarios.run(main, autostart: false, files: [("old", "an earlier booklet")], scene)
}

fn printed(arguments: Str) -> Text {
  outcome = run_command(arguments)
  expect outcome.exit_code == 0 and outcome.stderr == ""
  outcome.stdout
}

pub const seed_3 = "--text --seed 3 --width 4 --height 3 --count 1"

// What those options print, below the title.
pub const seed_3_puzzles = """
  Puzzle 1, easy
  .  5  4  4
  .  .  .  4
  1  .  .  5

  Puzzle 2, medium
  .  2  4  .
  4  .  .  2
  1  .  .  1

  Puzzle 3, hard
  7  1  .  7
  .  .  .  .
  .  .  7  2

  Key 1
  2* 5  4  4
  2* 5  4  4
  1  5  5  5

  Key 2
  2  2  4  2
  4  4  4  2
  1  2* 2* 1

  Key 3
  7  1  7  7
  7  7  7  2
  2* 2* 7  2

  """

fn headings(text: Str) -> Text {
  text.lines().filter(line => line.starts_with("Puzzle")).join("; ")
}

fn no_options() -> Options {
  Options {
    out: none,
    grades: [],
    count: none,
    width: none,
    height: none,
    seed: none,
    title: none,
    text: false,
    from: [],
    check: false,
  }
}

fn sizes(options: Options) -> List<(Int, Int)> {
  options.plans().map(plan => (Int(plan.width), Int(plan.height)))
}

test "the chosen grades come once each, easiest first" with scenarios {
  with_tool(() => {
    expect headings(printed("--text -s 1 -n 1 --width 4"))
      == "Puzzle 1, easy; Puzzle 2, medium; Puzzle 3, hard"
    expect headings(printed("--text -s 1 -n 2 --width 4 -g hard -g easy -g hard"))
      == "Puzzle 1, easy; Puzzle 2, easy; Puzzle 3, hard; Puzzle 4, hard"
  })
}

test "the seed on a booklet makes it again" with scenarios {
  with_tool(() => {
    first = printed("--text -n 1 --width 4")
    seed = first.lines()[0].words().last() else panic("the title ends with the seed")
    expect printed("--text -n 1 --width 4 -s {seed}") == first
    expect printed("--text -n 1 --width 4 -s -1").lines()[1..] != first.lines()[1..]
  })
}

// Readers keep seeds, so a change that alters this also alters the booklets that they've printed.
test "a seed makes the puzzles that it always has" with scenarios {
  with_tool(() => {
    expect printed("--text -s 1 -n 1 --width 6 --height 3") == """
      Lakes of the Right Size, seed 1

      Puzzle 1, easy
      3  .  .  .  .  2
      .  .  1  .  .  7
      .  .  .  .  .  3

      Puzzle 2, medium
      4  2  .  .  .  .
      .  .  4  5  4  5
      1  .  .  5  .  .

      Puzzle 3, hard
      .  1  .  .  .  3
      .  .  .  .  2  6
      1  .  .  .  .  .

      Key 1
      3  7  7  7  2  2
      3  7  1  7  7  7
      3  2* 2* 3  3  3

      Key 2
      4  2  2  4  4  4
      4  4  4  5  4  5
      1  2* 2* 5  5  5

      Key 3
      5* 1  5* 3  3  3
      5* 5* 5* 2  2  6
      1  6  6  6  6  6

      """
  })
}

test "--out saves what would have been printed" with scenarios {
  with_tool(() => {
    expect printed("-s 1 -n 1 --width 4 -o old") == ""
    expect read_file("old") == printed("-s 1 -n 1 --width 4")
  })
}

test "a grid that's too small for its grade is an error, and leaves the file alone" with scenarios {
  with_tool(() => {
    stderr = "lakes: found no hard puzzle of size 1x1, so try a larger grid\n"
    expect run_command("-g hard -n 1 --width 1 -o old") == CommandResult { exit_code: 1, stderr }
    expect read_file("old") == "an earlier booklet"
  })
}

test "a file that can't be saved is an error" with scenarios {
  with_tool(() => {
    stderr = "lakes: \"missing/new\": no such file or folder\n"
    expect run_command("-s 1 -n 1 --width 4 -o missing/new")
      == CommandResult { exit_code: 1, stderr }
  })
}

test "a grade has its usual width, and a grid is square, unless the options say otherwise" {
  options = Options { ..no_options(), count: 1 }
  expect sizes(options) == [(7, 7), (9, 9), (11, 11)]
  expect sizes(Options { ..options, width: 5 }) == [(5, 5), (5, 5), (5, 5)]
  expect sizes(Options { ..options, height: 5 }) == [(7, 5), (9, 5), (11, 5)]
}

test "each chosen grade gets --count plans of the chosen size" (
  grades: List<Grade>,
  count: u16,
  width: Side,
  height: Side,
) {
  options = Options { ..no_options(), grades, count: Int(count) + 1, width, height }
  plans = options.plans()
  for grade in Grade.all {
    wanted = if grades.is_empty() or grades.has(grade) { Int(count) + 1 } else { 0 }
    expect plans.count(plan => plan.grade == grade) == wanted
  }

  expect plans.all(plan => plan.width == width and plan.height == height)
}

test "options that are out of range are refused" with scenarios {
  arguments = each("--width 0", "--height 31", "-n 0", "-g tricky", "-s x")
  with_tool(() => {
    outcome = run_command(arguments)
    expect outcome.exit_code == 2 and outcome.stdout == ""
  })
}

test "--check grades the puzzles of an earlier run" with scenarios {
  with_tool(() => {
    write_file("run.txt", "Lakes of the Right Size, seed 3\n\n{seed_3_puzzles}")
    expect printed(seed_3) == read_file("run.txt")
    expect printed("--check --from run.txt")
      == "run.txt:4: easy, 1 hidden\nrun.txt:9: medium, 1 hidden\nrun.txt:14: hard, 1 hidden\n"
  })
}

test "--check shows why a puzzle is unfit" with scenarios {
  with_tool(() => {
    input = "2 . 2\n\n. . . 4\n. . . 5\n. 1 . 4\n. . . 4\nPuzzle 9, easy\n3 . 2 .\n1 . . .\n6 . . 6\n. . 6 6\n\n\n3 . ."
    stdout = """
      -:1: no solution
      -:3: more than one solution
      4  4  4  4
      5  5  5  5
      2* 1  5  4
      2* 4  4  4
      or
      4  4  4  4
      5  5  5  5
      5  1  4  4
      2* 2* 4  4
      -:8: too hard
      3  3  2  2
      1  3  4* 4*
      6  4* 4* 6
      6  6  6  6
      -:14: easy, 0 hidden

      """
    expect run_command("--check --from -", input) == CommandResult { exit_code: 1, stdout }
  })
}

test "--check allows for a clueless lake of ten" with scenarios {
  with_tool(() => {
    write_file("canal.txt", "1 3 3 3 2 2 3 3 3 1\n. . . . . . . . . .\n2 2 1 4 4 4 4 1 2 2\n")
    stdout = "canal.txt:1: too hard\n1   3   3   3   2   2   3   3   3   1\n10* 10* 10* 10* 10* 10* 10* 10* 10* 10*\n2   2   1   4   4   4   4   1   2   2\n"
    expect run_command("--from canal.txt --check") == CommandResult { exit_code: 1, stdout }
  })
}

test "a file that's given twice has the same solutions as itself" with scenarios {
  with_tool(() => {
    write_file("one", "3 . .\n")
    stdout = "one:1: easy, 0 hidden\n".repeat(2)
    expect run_command("--check --from one --from one")
      == CommandResult { exit_code: 0, stdout, stderr: "one:1: same solution as one:1\n" }
  })
}

test "--from sets puzzles by their true grades, with new keys" with scenarios {
  with_tool(() => {
    write_file(
      "a.txt",
      """
        Lakes of the Right Size, seed 3

        Puzzle 3, easy
        7  1  .  7
        .  .  .  .
        .  .  7  2

        Puzzle 1, hard
        .  5  4  4
        .  .  .  4
        1  .  .  5

        Key 1
        9* 9* x
        1

        """,
    )
    write_file("b.txt", ".\t2\t4\t.\r\n4\t.\t.\t2\r\n1\t.\t.\t1\r\n\r\n3\t.\t.\r\n")
    expect printed("--from a.txt --from b.txt --text") == """
      Lakes of the Right Size

      Puzzle 1, easy
      .  5  4  4
      .  .  .  4
      1  .  .  5

      Puzzle 2, easy
      3  .  .

      Puzzle 3, medium
      .  2  4  .
      4  .  .  2
      1  .  .  1

      Puzzle 4, hard
      7  1  .  7
      .  .  .  .
      .  .  7  2

      Key 1
      2* 5  4  4
      2* 5  4  4
      1  5  5  5

      Key 2
      3  3  3

      Key 3
      2  2  4  2
      4  4  4  2
      1  2* 2* 1

      Key 4
      7  1  7  7
      7  7  7  2
      2* 2* 7  2

      """
  })
}

test "an unfit puzzle stops the booklet" with scenarios {
  with_tool(() => {
    write_file("mine.txt", "3 . .\n\nPuzzle 2, easy\n. .\n. .\n")
    outcome = run_command("--from mine.txt")
    expect outcome.exit_code == 1 and outcome.stdout == ""
    expect outcome.stderr.contains("mine.txt:4:")
  })
}

test "a bad row is named by its file and line" with scenarios {
  with_tool(() => {
    write_file("typo.txt", "3 . .\n\n. 5 4 4\n. . 4\n1 . 0 5\n")
    outcome = run_command("--check --from typo.txt")
    expect outcome.exit_code == 2 and outcome.stdout == ""
    expect outcome.stderr.contains("typo.txt:4")
  })
}

test "each unfit puzzle is reported, and nothing is saved" with scenarios {
  with_tool(() => {
    write_file("my own", "1 1\n\n3 . .\n")
    stderr = "my own:1: no solution\n-:2: more than one solution\n1* 2  2\nor\n2  2  1*\n"
    expect run_command("--from 'my own' --from - -o old", input: "\n. 2 .")
      == CommandResult { exit_code: 1, stderr }
    expect read_file("old") == "an earlier booklet"
  })
}

test "a file that's unreadable, empty or wrong stops everything, even after an unfit one"
    with scenarios {
  (name, problem) = each(
    ("missing", "\"missing\": no such file or folder"),
    ("keys", "keys: it has no puzzle"),
    ("-", "-: it has no puzzle"),
    ("old", "old:1: a square has to be . or one digit from 1 to 9"),
  )
  rest = each("--check", "-o new")
  with_tool(() => {
    write_file("keys", "Key 1\n1\n")
    expect run_command("--from - --from {name} {rest}", input: "1\n\n2\n")
      == CommandResult { exit_code: 2, stderr: "lakes: {problem}\n" }
    expect read_file("new") is none
  })
}

test "a booklet's text sets the same booklet again, even in its own file" with scenarios {
  with_tool(() => {
    made = printed("--text -s 1 -n 2 --width 4")
    write_file("run", made)
    svg = printed("--from run")
    expect printed("--from run --text -o run") == ""
    expect read_file("run") == made.replace(", seed 1", "")
    expect printed("--from run") == svg
  })
}

test "options that don't go with --from or --check are refused" with scenarios {
  arguments = each(
    "--from one -g easy",
    "--from one --count 4 --text",
    "--from one --width 3",
    "--from one --height 1",
    "--from one --check -s 0",
    "--check",
    "--from one --check --text",
    "--from one --check -o new",
  )
  with_tool(() => {
    write_file("one", "3 . .\n")
    outcome = run_command(arguments)
    expect outcome.exit_code == 2 and outcome.stdout == ""
  })
}

test "--title heads a seed's booklet" with scenarios {
  with_tool(() => {
    expect printed("{seed_3} --title 'Puzzles for June'")
      == "Puzzles for June, seed 3\n\n{seed_3_puzzles}"
  })
}

test "--title heads brought puzzles, as typed but for the spaces at its ends" with scenarios {
  with_tool(() => {
    write_file("mine.txt", ". 2 4 .\n4 . . 2\n1 . . 1\n\n3 . .\n")
    expect printed(`--from mine.txt --text --title '  Lakes & <Ponds>, "Vol. 2" '`) == """
      Lakes & <Ponds>, "Vol. 2"

      Puzzle 1, easy
      3  .  .

      Puzzle 2, medium
      .  2  4  .
      4  .  .  2
      1  .  .  1

      Key 1
      3  3  3

      Key 2
      2  2  4  2
      4  4  4  2
      1  2* 2* 1

      """
  })
}

test "a title may have forty characters, or start with a dash" with scenarios {
  typed = each("Lakes of Åland, Öland and Småland, no. 7", "-June-", "\u{10fe80}")
  with_tool(() => {
    stdout = "{typed}\n\nPuzzle 1, easy\n3  .  .\n\nKey 1\n3  3  3\n"
    argument = system.decode_file_name(typed)
    expect run_command("--from - --text --title '{argument}'", input: "3 . .\n")
      == CommandResult { exit_code: 0, stdout }
  })
}

test "a bad title is refused, and nothing is printed or saved" with scenarios {
  typed = each(
    "Lakes of Åland, Öland and Småland, no. 70",
    "   ",
    "",
    "Puzzles\tfor June",
    "June\n",
    system.decode_file_name([0xc5]),
  )
  rest = each("--from one.txt --text", "--from one.txt", "--from one.txt -o old", "-s 1 -o old")
  with_tool(() => {
    write_file("one.txt", "3 . .\n")
    outcome = run_command("{rest} --title '{typed}'")
    expect outcome.exit_code == 2 and outcome.stdout == "" and outcome.stderr.contains("--title")
    expect read_file("old") == "an earlier booklet"
  })
}

test "--title doesn't go with --check" with scenarios {
  rest = each("--from one.txt", "--from one.txt --text", "")
  with_tool(() => {
    write_file("one.txt", "3 . .\n")
    outcome = run_command("--check {rest} --title 'Puzzles for June'")
    expect outcome.exit_code == 2 and outcome.stdout == "" and outcome.stderr.contains("--title")
  })
}

test "a titled booklet is saved, and reads back as the same puzzles" with scenarios {
  typed = each("Ada is 7", "1 2 3")
  with_tool(() => {
    write_file("usual", printed("--text -s 1 -n 1 --width 4"))
    expect printed("--text -s 1 -n 1 --width 4 --title '{typed}' -o made") == ""
    expect printed("--from made --text --title '{typed}' -o brought") == ""
    expect read_file("brought")?.lines().first() == typed
    expect printed("--from brought") == printed("--from usual")
  })
}

test "a hard puzzle is still hard with its rows reversed, or with a true clue added"
    with scenarios {
  with_tool(() => {
    write_file(
      "turned.txt",
      """
        1 . . .
        . 4 . 1
        4 4 . .

        4 4 . .
        . 4 . 1
        1 . . .

        . 1 3 .
        2 . . 5
        . . . .
        1 5 5 .

        . . . .
        . . 2 4
        . 4 . .
        . . . 7

        """,
    )
    expect printed("--check --from turned.txt") == """
      turned.txt:1: hard, 1 hidden
      turned.txt:5: hard, 1 hidden
      turned.txt:9: hard, 1 hidden
      turned.txt:14: hard, 1 hidden

      """
  })
}

test "a puzzle that needs eight forced moves is hard, and one that needs nine is too hard"
    with scenarios {
  with_tool(() => {
    write_file("eight.txt", ". 3 . 3 1\n. . . . .\n. 5 . 1 .\n. 6 . . 5\n")
    write_file("nine.txt", ". . 8 5 1\n. 1 . . .\n. 5 . . .\n. . . 1 .\n")
    stdout = """
      eight.txt:1: hard, 1 hidden
      nine.txt:1: too hard
      8  8  8  5  1
      8  1  5  5  4*
      8  5  5  4* 4*
      8  8  8  1  4*

      """
    expect run_command("--check --from eight.txt --from nine.txt")
      == CommandResult { exit_code: 1, stdout }
  })
}

test "a puzzle that's joined to a booklet's last key is refused, and not lost" with scenarios {
  with_tool(() => {
    write_file("joined.txt", printed(seed_3) + "1 2 2\n. . .\n")
    outcome = run_command("--text --from joined.txt")
    expect outcome.exit_code == 2 and outcome.stdout == ""
    expect outcome.stderr.contains("joined.txt:33:") and outcome.stderr.contains("taken for a key")
  })
}

test "a puzzle under a heading that starts with Key is refused, and not lost" with scenarios {
  with_tool(() => {
    write_file("mine.txt", "2 .\n\nKey West special\n3 . .\n")
    outcome = run_command("--check --from mine.txt")
    expect outcome.exit_code == 2 and outcome.stdout == ""
    expect outcome.stderr.contains("mine.txt:4:") and outcome.stderr.contains("taken for a key")
  })
}

test "puzzles can be picked from a titled booklet" with scenarios {
  with_tool(() => {
    write_file(
      "picked.txt",
      """
        3 . .

        June, Vol. 2, seed 3


        Puzzle 2, medium
        .  2  4  .
        4  .  .  2
        1  .  .  1

        Puzzle 3, hard
        7  1  .  7
        .  .  .  .
        .  .  7  2

        """,
    )
    expect printed("--from picked.txt --text") == """
      Lakes of the Right Size

      Puzzle 1, easy
      3  .  .

      Puzzle 2, medium
      .  2  4  .
      4  .  .  2
      1  .  .  1

      Puzzle 3, hard
      7  1  .  7
      .  .  .  .
      .  .  7  2

      Key 1
      3  3  3

      Key 2
      2  2  4  2
      4  4  4  2
      1  2* 2* 1

      Key 3
      7  1  7  7
      7  7  7  2
      2* 2* 7  2

      """
  })
}

test "a title that looks like a row is skipped, and puzzles of one row aren't" with scenarios {
  with_tool(() => {
    write_file(
      "rows.txt",
      "1 2 2\n\nPuzzle 1, easy\n1\n\nPuzzle 2, easy\n2 .\n\n3 . .\n\nPuzzle 4, easy\n4 . . .\n\n2 2 1\n",
    )
    expect printed("--check --from rows.txt")
      == [4, 7, 9, 12, 14].map(line => "rows.txt:{line}: easy, 0 hidden\n").join("")
  })
}

test "puzzles from two runs that share a solution are pointed out" with scenarios {
  with_tool(() => {
    write_file(
      "easy.txt",
      """
        Lakes of the Right Size, seed 5

        Puzzle 1, easy
        7  7  .  7  9  .  .  3  .
        7  7  7  .  .  .  .  .  .
        .  .  1  .  .  .  .  3  .
        6  .  6  5  2  .  3  .  .
        6  3  .  3  9  .  4  .  1
        .  .  .  5  5  1  .  4  .
        6  .  1  .  .  .  5  .  .
        .  .  3  .  4  .  .  .  1
        4  1  .  3  2  .  4  6  .

        Key 1
        7  7  7  7  9  9  9  3  3
        7  7  7  5  5  5  9  1* 3
        2* 2* 1  5  2  9  9  3  2*
        6  6  6  5  2  9  3  3  2*
        6  3  3  3  9  9  4  4  1
        6  2* 2* 5  5  1  4  4  6
        6  4  1  2* 5  5  5  6  6
        4  4  3  2* 4  4  4  6  1
        4  1  3  3  2  2  4  6  6

        """,
    )
    write_file(
      "hard.txt",
      """
        Lakes of the Right Size, seed 5

        Puzzle 1, hard
        .  .  .  .  9  .  .  .  .
        .  .  7  5  5  5  .  1  .
        2  2  1  .  .  .  .  .  .
        .  .  .  5  .  .  3  3  2
        .  3  .  3  9  9  .  .  1
        .  .  2  5  .  1  .  .  6
        .  .  1  2  .  .  .  .  .
        .  4  .  .  4  .  .  .  1
        4  1  .  .  2  .  .  6  .

        Key 1
        7  7  7  7  9  9  9  3* 3*
        7  7  7  5  5  5  9  1  3*
        2  2  1  5  2* 9  9  3  2
        6* 6* 6* 5  2* 9  3  3  2
        6* 3  3  3  9  9  4* 4* 1
        6* 2  2  5  5  1  4* 4* 6
        6* 4  1  2  5  5  5  6  6
        4  4  3* 2  4  4  4  6  1
        4  1  3* 3* 2  2  4  6  6

        """,
    )
    stdout = "easy.txt:4: easy, 5 hidden\nhard.txt:4: hard, 5 hidden\n"
    stderr = "hard.txt:4: same solution as easy.txt:4\n"
    expect run_command("--check --from easy.txt --from hard.txt")
      == CommandResult { exit_code: 0, stdout, stderr }
  })
}

test "puzzles that share a solution stay in the booklet" with scenarios {
  with_tool(() => {
    stdout = """
      Lakes of the Right Size

      Puzzle 1, easy
      3
      .
      .

      Puzzle 2, easy
      3  .  .

      Puzzle 3, easy
      .  .  3

      Puzzle 4, medium
      .  3  .

      Key 1
      3
      3
      3

      Key 2
      3  3  3

      Key 3
      3  3  3

      Key 4
      3  3  3

      """
    stderr = "-:7: same solution as -:1\n-:9: same solution as -:1\n"
    expect run_command("--from - --text", input: ". 3 .\n\n3\n.\n.\n\n3 . .\n\n. . 3\n")
      == CommandResult { exit_code: 0, stdout, stderr }
  })
}

// `answer` is a fit puzzle's solution, written so that its shape shows.
table Brought | rows: Str  | answer: Str? {
  left        | "3 . ."    | "333"
  middle      | ". 3 ."    | "333"
  column      | "3\n.\n."  | "3/3/3"
  other       | "1 2 ."    | "122"
  row         | "4 . . ."  | "4444"
  square      | "4 .\n. 4" | "44/44"
  unfit       | ". 2 ."    | none
}

test "each fit puzzle names the earliest with its solution, whatever else is brought" (
  brought: List<Brought>,
  check: Bool,
) with scenarios {
  var input = "1\n\n", lines = List<Int>(), expected = List<Text>()
  for at, grid in brought {
    lines.push(input.count("\n") + 1)
    input.add("{grid.rows}\n\n")
    first = brought[..at].find_where(other => other.answer == grid.answer) else continue
    if grid.answer is not none {
      expected.push("-:{lines[at]}: same solution as -:{lines[first]}")
    }
  }

  with_tool(() => {
    outcome = run_command("--from - {if check { "--check" } else { "--text" }}", input)
    expect outcome.stderr.lines().filter(line => line.contains("same")).map(line => "{line}")
      == expected
    expect outcome.exit_code == if brought.has(:unfit) { 1 } else { 0 }
    expect not outcome.stdout.contains("same")
  })
}
