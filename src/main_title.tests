// What --title does, and which titles it refuses.
import system
import server/scenarios { CommandResult, read_file, run_command, write_file }
import ./main { printed, seed_3, seed_3_puzzles, with_tool }

test "--title heads a seed's booklet" with scenarios {
  with_tool(() => {
    expect printed("{seed_3} --title 'Puzzles for June'")
      == "Puzzles for June, seed 3\n\n{seed_3_puzzles}"
  })
}

test "--title heads brought puzzles, as typed but for the spaces at its ends" with scenarios {
  with_tool(() => {
    write_file("mine.txt", ". 2 4 .\n4 . . 2\n1 . . 1\n\n3 . .\n")
    expect printed(`--from mine.txt --text --title '  Lakes & <Ponds>, "Vol. 2" '`) == """
      Lakes & <Ponds>, "Vol. 2"

      Puzzle 1, easy
      3  .  .

      Puzzle 2, medium
      .  2  4  .
      4  .  .  2
      1  .  .  1

      Key 1
      3  3  3

      Key 2
      2  2  4  2
      4  4  4  2
      1  2* 2* 1

      """
  })
}

test "a title may have forty characters, or start with a dash" with scenarios {
  typed = each("Lakes of Åland, Öland and Småland, no. 7", "-June-", "\u{10fe80}")
  with_tool(() => {
    stdout = "{typed}\n\nPuzzle 1, easy\n3  .  .\n\nKey 1\n3  3  3\n"
    argument = system.decode_file_name(typed)
    expect run_command("--from - --text --title '{argument}'", input: "3 . .\n")
      == CommandResult { exit_code: 0, stdout }
  })
}

test "a titled booklet is saved, and reads back as the same puzzles" with scenarios {
  typed = each("Ada is 7", "1 2 3")
  with_tool(() => {
    write_file("usual", printed("--text -s 1 -n 1 --width 4"))
    expect printed("--text -s 1 -n 1 --width 4 --title '{typed}' -o made") == ""
    expect printed("--from made --text --title '{typed}' -o brought") == ""
    expect read_file("brought")?.lines().first() == typed
    expect printed("--from brought") == printed("--from usual")
  })
}

test "a bad title is refused, and nothing is printed or saved" with scenarios {
  typed = each(
    "Lakes of Åland, Öland and Småland, no. 70",
    "   ",
    "",
    "Puzzles\tfor June",
    "June\n",
    system.decode_file_name([0xc5]),
  )
  rest = each("--from one.txt --text", "--from one.txt", "--from one.txt -o old", "-s 1 -o old")
  with_tool(() => {
    write_file("one.txt", "3 . .\n")
    outcome = run_command("{rest} --title '{typed}'")
    expect outcome.exit_code == 2 and outcome.stdout == "" and outcome.stderr.contains("--title")
    expect read_file("old") == "an earlier booklet"
  })
}

test "--title doesn't go with --check" with scenarios {
  rest = each("--from one.txt", "--from one.txt --text", "")
  with_tool(() => {
    write_file("one.txt", "3 . .\n")
    outcome = run_command("--check {rest} --title 'Puzzles for June'")
    expect outcome.exit_code == 2 and outcome.stdout == "" and outcome.stderr.contains("--title")
  })
}
