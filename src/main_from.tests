// The booklets that --from sets, and the unfit puzzles that stop one.
import server/scenarios { CommandResult, read_file, run_command, write_file }
import ./main { printed, with_tool }

test "--from sets puzzles by their true grades, with new keys" with scenarios {
  with_tool(() => {
    write_file(
      "a.txt",
      """
        Lakes of the Right Size, seed 3

        Puzzle 3, easy
        7  1  .  7
        .  .  .  .
        .  .  7  2

        Puzzle 1, hard
        .  5  4  4
        .  .  .  4
        1  .  .  5

        Key 1
        9* 9* x
        1

        """,
    )
    write_file("b.txt", ".\t2\t4\t.\r\n4\t.\t.\t2\r\n1\t.\t.\t1\r\n\r\n3\t.\t.\r\n")
    expect printed("--from a.txt --from b.txt --text") == """
      Lakes of the Right Size

      Puzzle 1, easy
      .  5  4  4
      .  .  .  4
      1  .  .  5

      Puzzle 2, easy
      3  .  .

      Puzzle 3, medium
      .  2  4  .
      4  .  .  2
      1  .  .  1

      Puzzle 4, hard
      7  1  .  7
      .  .  .  .
      .  .  7  2

      Key 1
      2* 5  4  4
      2* 5  4  4
      1  5  5  5

      Key 2
      3  3  3

      Key 3
      2  2  4  2
      4  4  4  2
      1  2* 2* 1

      Key 4
      7  1  7  7
      7  7  7  2
      2* 2* 7  2

      """
  })
}

test "a booklet's text sets the same booklet again, even in its own file" with scenarios {
  with_tool(() => {
    made = printed("--text -s 1 -n 2 --width 4")
    write_file("run", made)
    svg = printed("--from run")
    expect printed("--from run --text -o run") == ""
    expect read_file("run") == made.replace(", seed 1", "")
    expect printed("--from run") == svg
  })
}

test "an unfit puzzle stops the booklet" with scenarios {
  with_tool(() => {
    write_file("mine.txt", "3 . .\n\nPuzzle 2, easy\n. .\n. .\n")
    outcome = run_command("--from mine.txt")
    expect outcome.exit_code == 1 and outcome.stdout == ""
    expect outcome.stderr.contains("mine.txt:4:")
  })
}

test "each unfit puzzle is reported, and nothing is saved" with scenarios {
  with_tool(() => {
    write_file("my own", "1 1\n\n3 . .\n")
    stderr = "my own:1: no solution\n-:2: more than one solution\n1* 2  2\nor\n2  2  1*\n"
    expect run_command("--from 'my own' --from - -o old", input: "\n. 2 .")
      == CommandResult { exit_code: 1, stderr }
    expect read_file("old") == "an earlier booklet"
  })
}
