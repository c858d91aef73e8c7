import ./samples

test "the puzzles come before the keys, which star the hidden lakes" {
  book = Booklet { seed: 7, puzzles: [samples.puzzle("3....1"), samples.puzzle("1. ..")] }
  expect render(book) == """
    Lakes of the Right Size, seed 7

    Puzzle 1, easy
    3  .  .  .  .  1

    Puzzle 2, hard
    1  .
    .  .

    Key 1
    3  3  3  2* 2* 1

    Key 2
    1  3*
    3* 3*

    """
}
