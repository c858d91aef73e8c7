// What the command reads of a file, what it skips and what it refuses.
import server/scenarios { CommandResult, read_file, run_command, write_file }
import ./main { printed, seed_3, with_tool }

test "a bad row is named by its file and line" with scenarios {
  with_tool(() => {
    write_file("typo.txt", "3 . .\n\n. 5 4 4\n. . 4\n1 . 0 5\n")
    outcome = run_command("--check --from typo.txt")
    expect outcome.exit_code == 2 and outcome.stdout == ""
    expect outcome.stderr.contains("typo.txt:4")
  })
}

test "a file that's unreadable, empty or wrong stops everything, even after an unfit one"
    with scenarios {
  (name, problem) = each(
    ("missing", "\"missing\": no such file or folder"),
    ("keys", "keys: it has no puzzle"),
    ("-", "-: it has no puzzle"),
    ("old", "old:1: a square has to be . or one digit from 1 to 9"),
  )
  rest = each("--check", "-o new")
  with_tool(() => {
    write_file("keys", "Key 1\n1\n")
    expect run_command("--from - --from {name} {rest}", input: "1\n\n2\n")
      == CommandResult { exit_code: 2, stderr: "lakes: {problem}\n" }
    expect read_file("new") is none
  })
}

test "a puzzle that's joined to a booklet's last key is refused, and not lost" with scenarios {
  with_tool(() => {
    write_file("joined.txt", printed(seed_3) + "1 2 2\n. . .\n")
    outcome = run_command("--text --from joined.txt")
    expect outcome.exit_code == 2 and outcome.stdout == ""
    expect outcome.stderr.contains("joined.txt:33:") and outcome.stderr.contains("taken for a key")
  })
}

test "a puzzle under a heading that starts with Key is refused, and not lost" with scenarios {
  with_tool(() => {
    write_file("mine.txt", "2 .\n\nKey West special\n3 . .\n")
    outcome = run_command("--check --from mine.txt")
    expect outcome.exit_code == 2 and outcome.stdout == ""
    expect outcome.stderr.contains("mine.txt:4:") and outcome.stderr.contains("taken for a key")
  })
}

test "puzzles can be picked from a titled booklet" with scenarios {
  with_tool(() => {
    write_file(
      "picked.txt",
      """
        3 . .

        June, Vol. 2, seed 3


        Puzzle 2, medium
        .  2  4  .
        4  .  .  2
        1  .  .  1

        Puzzle 3, hard
        7  1  .  7
        .  .  .  .
        .  .  7  2

        """,
    )
    expect printed("--from picked.txt --text") == """
      Lakes of the Right Size

      Puzzle 1, easy
      3  .  .

      Puzzle 2, medium
      .  2  4  .
      4  .  .  2
      1  .  .  1

      Puzzle 3, hard
      7  1  .  7
      .  .  .  .
      .  .  7  2

      Key 1
      3  3  3

      Key 2
      2  2  4  2
      4  4  4  2
      1  2* 2* 1

      Key 3
      7  1  7  7
      7  7  7  2
      2* 2* 7  2

      """
  })
}

test "a title that looks like a row is skipped, and puzzles of one row aren't" with scenarios {
  with_tool(() => {
    write_file(
      "rows.txt",
      "1 2 2\n\nPuzzle 1, easy\n1\n\nPuzzle 2, easy\n2 .\n\n3 . .\n\nPuzzle 4, easy\n4 . . .\n\n2 2 1\n",
    )
    expect printed("--check --from rows.txt")
      == [4, 7, 9, 12, 14].map(line => "rows.txt:{line}: easy, 0 hidden\n").join("")
  })
}

test "a whole booklet's title is skipped, even if it has a blank square" with scenarios {
  with_tool(() => {
    write_file(
      "whole.txt",
      "3 . .\n\nPuzzle 1, easy\n4 4 . .\n. 4 . 1\n1 . . .\n\nPuzzle 2, easy\n2 .\n\nKey 1\n1\n",
    )
    expect printed("--from whole.txt --text") == """
      Lakes of the Right Size

      Puzzle 1, easy
      2  .

      Puzzle 2, hard
      4  4  .  .
      .  4  .  1
      1  .  .  .

      Key 1
      2  2

      Key 2
      4  4  6* 6*
      4  4  6* 1
      1  6* 6* 6*

      """
  })
}

test "a row before a title, under an empty key or after a Lakes heading is a puzzle"
    with scenarios {
  with_tool(() => {
    write_file("first.txt", "3 . .\n\nPuzzle 1, hard\n\nPuzzle 1, easy\n2  .\n\nKey 1\n2  2\n")
    write_file("gap.txt", "\u{feff}Key 1\n \t\n1 2 .\nKey 2\n9* x\nLakes\n. 3 .\n")
    stdout = """
      first.txt:1: easy, 0 hidden
      first.txt:6: easy, 0 hidden
      gap.txt:3: easy, 0 hidden
      gap.txt:7: medium, 0 hidden

      """
    stderr = "gap.txt:7: same solution as first.txt:1\n"
    expect run_command("--check --from first.txt --from gap.txt")
      == CommandResult { exit_code: 0, stdout, stderr }
  })
}

test "standard input has no puzzle the second time" with scenarios {
  with_tool(() => {
    expect run_command("--check --from - --from -", input: "2 . 2\n")
      == CommandResult { exit_code: 2, stderr: "lakes: -: it has no puzzle\n" }
  })
}

test "a grid that's too tall is refused at its 31st row" with scenarios {
  with_tool(() => {
    write_file("tall.txt", "Puzzle 1\n{".\n".repeat(32)}")
    stderr = "lakes: tall.txt:32: a grid's side can't be over 30 squares\n"
    expect run_command("--check --from tall.txt") == CommandResult { exit_code: 2, stderr }
  })
}
