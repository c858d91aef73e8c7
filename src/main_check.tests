// The verdicts that --check prints.
import server/scenarios { CommandResult, read_file, run_command, write_file }
import ./main { printed, seed_3, seed_3_puzzles, with_tool }

test "--check grades the puzzles of an earlier run" with scenarios {
  with_tool(() => {
    write_file("run.txt", "Lakes of the Right Size, seed 3\n\n{seed_3_puzzles}")
    expect printed(seed_3) == read_file("run.txt")
    expect printed("--check --from run.txt")
      == "run.txt:4: easy, 1 hidden\nrun.txt:9: medium, 1 hidden\nrun.txt:14: hard, 1 hidden\n"
  })
}

test "--check shows why a puzzle is unfit" with scenarios {
  with_tool(() => {
    input = "2 . 2\n\n. . . 4\n. . . 5\n. 1 . 4\n. . . 4\nPuzzle 9, easy\n3 . 2 .\n1 . . .\n6 . . 6\n. . 6 6\n\n\n3 . ."
    stdout = """
      -:1: no solution
      -:3: more than one solution
      4  4  4  4
      5  5  5  5
      2* 1  5  4
      2* 4  4  4
      or
      4  4  4  4
      5  5  5  5
      5  1  4  4
      2* 2* 4  4
      -:8: too hard
      3  3  2  2
      1  3  4* 4*
      6  4* 4* 6
      6  6  6  6
      -:14: easy, 0 hidden

      """
    expect run_command("--check --from -", input) == CommandResult { exit_code: 1, stdout }
  })
}

test "--check allows for a clueless lake of ten" with scenarios {
  with_tool(() => {
    write_file("canal.txt", "1 3 3 3 2 2 3 3 3 1\n. . . . . . . . . .\n2 2 1 4 4 4 4 1 2 2\n")
    stdout = "canal.txt:1: too hard\n1   3   3   3   2   2   3   3   3   1\n10* 10* 10* 10* 10* 10* 10* 10* 10* 10*\n2   2   1   4   4   4   4   1   2   2\n"
    expect run_command("--from canal.txt --check") == CommandResult { exit_code: 1, stdout }
  })
}

test "a hard puzzle is still hard with its rows reversed, or with a true clue added"
    with scenarios {
  with_tool(() => {
    write_file(
      "turned.txt",
      """
        1 . . .
        . 4 . 1
        4 4 . .

        4 4 . .
        . 4 . 1
        1 . . .

        . 1 3 .
        2 . . 5
        . . . .
        1 5 5 .

        . . . .
        . . 2 4
        . 4 . .
        . . . 7

        """,
    )
    expect printed("--check --from turned.txt") == """
      turned.txt:1: hard, 1 hidden
      turned.txt:5: hard, 1 hidden
      turned.txt:9: hard, 1 hidden
      turned.txt:14: hard, 1 hidden

      """
  })
}

test "a puzzle that needs eight forced moves is hard, and one that needs nine is too hard"
    with scenarios {
  with_tool(() => {
    write_file("eight.txt", ". 3 . 3 1\n. . . . .\n. 5 . 1 .\n. 6 . . 5\n")
    write_file("nine.txt", ". . 8 5 1\n. 1 . . .\n. 5 . . .\n. . . 1 .\n")
    stdout = """
      eight.txt:1: hard, 1 hidden
      nine.txt:1: too hard
      8  8  8  5  1
      8  1  5  5  4*
      8  5  5  4* 4*
      8  8  8  1  4*

      """
    expect run_command("--check --from eight.txt --from nine.txt")
      == CommandResult { exit_code: 1, stdout }
  })
}

test "a puzzle that the search gives up on is undecided, and the rest are still judged"
    with scenarios {
  set_time_limit(120s)
  with_tool(() => {
    write_file(
      "sparse.txt",
      ". . 6 . . .\n. . . . 5 .\n. 7 . . 8 .\n. 9 . . . .\n. . . . . .\n. . . 4 . .\n\n1\n",
    )
    stdout = "sparse.txt:1: undecided\nsparse.txt:8: easy, 0 hidden\n"
    expect run_command("--check --from sparse.txt") == CommandResult { exit_code: 1, stdout }
  })
}
