// The warning about brought puzzles that have the same solution.
import server/scenarios { CommandResult, run_command, write_file }
import ./main { with_tool }

test "puzzles from two runs that share a solution are pointed out" with scenarios {
  with_tool(() => {
    write_file(
      "easy.txt",
      """
        Lakes of the Right Size, seed 5

        Puzzle 1, easy
        7  7  .  7  9  .  .  3  .
        7  7  7  .  .  .  .  .  .
        .  .  1  .  .  .  .  3  .
        6  .  6  5  2  .  3  .  .
        6  3  .  3  9  .  4  .  1
        .  .  .  5  5  1  .  4  .
        6  .  1  .  .  .  5  .  .
        .  .  3  .  4  .  .  .  1
        4  1  .  3  2  .  4  6  .

        Key 1
        7  7  7  7  9  9  9  3  3
        7  7  7  5  5  5  9  1* 3
        2* 2* 1  5  2  9  9  3  2*
        6  6  6  5  2  9  3  3  2*
        6  3  3  3  9  9  4  4  1
        6  2* 2* 5  5  1  4  4  6
        6  4  1  2* 5  5  5  6  6
        4  4  3  2* 4  4  4  6  1
        4  1  3  3  2  2  4  6  6

        """,
    )
    write_file(
      "hard.txt",
      """
        Lakes of the Right Size, seed 5

        Puzzle 1, hard
        .  .  .  .  9  .  .  .  .
        .  .  7  5  5  5  .  1  .
        2  2  1  .  .  .  .  .  .
        .  .  .  5  .  .  3  3  2
        .  3  .  3  9  9  .  .  1
        .  .  2  5  .  1  .  .  6
        .  .  1  2  .  .  .  .  .
        .  4  .  .  4  .  .  .  1
        4  1  .  .  2  .  .  6  .

        Key 1
        7  7  7  7  9  9  9  3* 3*
        7  7  7  5  5  5  9  1  3*
        2  2  1  5  2* 9  9  3  2
        6* 6* 6* 5  2* 9  3  3  2
        6* 3  3  3  9  9  4* 4* 1
        6* 2  2  5  5  1  4* 4* 6
        6* 4  1  2  5  5  5  6  6
        4  4  3* 2  4  4  4  6  1
        4  1  3* 3* 2  2  4  6  6

        """,
    )
    stdout = "easy.txt:4: easy, 5 hidden\nhard.txt:4: hard, 5 hidden\n"
    stderr = "hard.txt:4: same solution as easy.txt:4\n"
    expect run_command("--check --from easy.txt --from hard.txt")
      == CommandResult { exit_code: 0, stdout, stderr }
  })
}

test "puzzles that share a solution stay in the booklet" with scenarios {
  with_tool(() => {
    stdout = """
      Lakes of the Right Size

      Puzzle 1, easy
      3
      .
      .

      Puzzle 2, easy
      3  .  .

      Puzzle 3, easy
      .  .  3

      Puzzle 4, medium
      .  3  .

      Key 1
      3
      3
      3

      Key 2
      3  3  3

      Key 3
      3  3  3

      Key 4
      3  3  3

      """
    stderr = "-:7: same solution as -:1\n-:9: same solution as -:1\n"
    expect run_command("--from - --text", input: ". 3 .\n\n3\n.\n.\n\n3 . .\n\n. . 3\n")
      == CommandResult { exit_code: 0, stdout, stderr }
  })
}

test "the warnings come before the verdicts that stop a booklet" with scenarios {
  with_tool(() => {
    stderr = "-:5: same solution as -:3\n-:1: no solution\n"
    expect run_command("--from - --text", input: "2 . 2\n\n3 . .\n\n. . 3\n")
      == CommandResult { exit_code: 1, stderr }
  })
}

test "a file that's given twice has the same solutions as itself" with scenarios {
  with_tool(() => {
    write_file("one", "3 . .\n")
    stdout = "one:1: easy, 0 hidden\n".repeat(2)
    expect run_command("--check --from one --from one")
      == CommandResult { exit_code: 0, stdout, stderr: "one:1: same solution as one:1\n" }
  })
}

// `answer` is a fit puzzle's solution, written so that its shape shows.
table Brought | rows: Str  | answer: Str? {
  left        | "3 . ."    | "333"
  middle      | ". 3 ."    | "333"
  column      | "3\n.\n."  | "3/3/3"
  other       | "1 2 ."    | "122"
  row         | "4 . . ."  | "4444"
  square      | "4 .\n. 4" | "44/44"
  unfit       | ". 2 ."    | none
}

test "each fit puzzle names the earliest with its solution, whatever else is brought" (
  brought: List<Brought>,
  check: Bool,
) with scenarios {
  var input = "1\n\n", lines = List<Int>(), expected = List<Text>()
  for at, grid in brought {
    lines.push(input.count("\n") + 1)
    input.add("{grid.rows}\n\n")
    first = brought[..at].find_where(other => other.answer == grid.answer) else continue
    if grid.answer is not none {
      expected.push("-:{lines[at]}: same solution as -:{lines[first]}")
    }
  }

  with_tool(() => {
    outcome = run_command("--from - {if check { "--check" } else { "--text" }}", input)
    expect outcome.stderr.lines().filter(line => line.contains("same")).map(line => "{line}")
      == expected
    expect outcome.exit_code == if brought.has(:unfit) { 1 } else { 0 }
    expect not outcome.stdout.contains("same")
  })
}
