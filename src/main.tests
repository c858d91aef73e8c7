import server/scenarios { CommandResult, read_file, run_command }

fn with_tool(scene: fn()) {
  scenarios.run(main, autostart: false, files: [("old", "an earlier booklet")], scene)
}

fn printed(arguments: Str) -> Text {
  outcome = run_command(arguments)
  expect outcome.exit_code == 0 and outcome.stderr == ""
  outcome.stdout
}

fn headings(text: Str) -> Text {
  text.lines().filter(line => line.starts_with("Puzzle")).join("; ")
}

test "the chosen grades come once each, easiest first" with scenarios {
  with_tool(() => {
    expect headings(printed("--text -s 1 -n 1 --width 4"))
      == "Puzzle 1, easy; Puzzle 2, medium; Puzzle 3, hard"
    expect headings(printed("--text -s 1 -n 2 --width 4 -g hard -g easy -g hard"))
      == "Puzzle 1, easy; Puzzle 2, easy; Puzzle 3, hard; Puzzle 4, hard"
  })
}

test "the seed on a booklet makes it again" with scenarios {
  with_tool(() => {
    first = printed("--text -n 1 --width 4")
    seed = first.lines()[0].words().last() else panic("the title ends with the seed")
    expect printed("--text -n 1 --width 4 -s {seed}") == first
    expect printed("--text -n 1 --width 4 -s -1").lines()[1..] != first.lines()[1..]
  })
}

test "--out saves what would have been printed" with scenarios {
  with_tool(() => {
    expect printed("-s 1 -n 1 --width 4 -o old") == ""
    expect read_file("old") == printed("-s 1 -n 1 --width 4")
  })
}

test "a grid that's too small for its grade is an error, and leaves the file alone" with scenarios {
  with_tool(() => {
    stderr = "lakes: found no hard puzzle of size 1x1, so try a larger grid\n"
    expect run_command("-g hard -n 1 --width 1 -o old") == CommandResult { exit_code: 1, stderr }
    expect read_file("old") == "an earlier booklet"
  })
}

test "options that are out of range are refused" with scenarios {
  arguments = each("--width 0", "--height 31", "-n 0", "-g tricky", "-s x")
  with_tool(() => {
    outcome = run_command(arguments)
    expect outcome.exit_code == 2 and outcome.stdout == ""
  })
}
