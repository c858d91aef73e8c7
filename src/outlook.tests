import random
import ./chart { Chart }
import ./grade_model
import ./grid { Grid, Side }
import ./samples

fn forced_by_table(board: Board) -> Set<Move>? {
  lists = grade_model.sheet_of(board).all_choices()
  if lists.has([]) { none } else { Set.of(lists.filter(moves => moves.size == 1).join([])) }
}

test "an outlook has just the moves that a reader would find, whatever is written on it" {
  (width, height): (Side, Side) = each((6, 6), (14, 3), (30, 1), (9, 8))
  var rng = random.new(1), budget = Budget(Grid(width, height))
  for seed in 0..25 {
    (clues, solution) = samples.thinned(Grid(width, height), seed)
    var outlook = Outlook.of(clues, edit budget) else panic("it has a solution")
    expect Set.of(outlook.forced) == forced_by_table(clues)

    // Most moves are true, so that the board fills up.
    for _ in 0..2 * solution.size {
      square = rng.below(solution.size)
      move = Move {
        square,
        number: if rng.chance(0.6) { solution[square] } else { rng.below(9) + 1 },
      }

      if not outlook.board.is_blank(square) or not outlook.board.fits(move) { continue }

      var board = copy outlook.board
      board.write(move)
      next = outlook.after([move], edit budget)
      expect next.map(found => Set.of(found.forced)) == forced_by_table(board)
      if next is some(found) { outlook = found }
    }
  }
}

test "a move is felt as far away as a lake reaches" {
  row = samples.board("........9........")
  var budget = Budget(row.grid)
  lake = Outlook.of(row, edit budget) else panic("it has room")
  expect lake.forced.is_empty()
  expect lake.after([Move { square: 16, number: 1 }], edit budget)?.forced
    == [Move { square: 7, number: 9 }]
}

test "moves that clash are a dead end" {
  row = samples.board("............")
  var budget = Budget(row.grid)
  outlook = Outlook.of(row, edit budget) else panic("it's blank")
  first = Move { square: 5, number: 1 }
  second = each(Move { ..first, number: 2 }, Move { ..first, square: 6 })
  expect outlook.after([first, second], edit budget) is none
}
