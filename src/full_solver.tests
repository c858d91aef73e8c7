import ./grade_model
import ./grid { Grid, Side }
import ./quick_solver
import ./samples

fn fails_in_eight(board: Board, move: Move) -> Bool {
  var budget = Budget(board.grid)
  outlook = Outlook.of(board, edit budget) else panic("it has a solution")
  var supposer = FullSupposer { outlook, budget }
  supposer.is_dead_end(move)
}

test "a supposition fails just when a reader could find a way to a dead end" {
  (width, height): (Side, Side) = each((4, 4), (5, 4), (10, 2), (24, 1))
  for seed in 0..20 {
    (clues, solution) = samples.thinned(Grid(width, height), seed)
    stuck = quick_solver.solve(clues, :medium)
    sheet = grade_model.sheet_of(stuck)
    for move in Set.of(sheet.all_choices().join([])) {
      if move.number != solution[move.square] {
        expect fails_in_eight(stuck, move) == sheet.is_dead_end(move)
      }
    }
  }
}

test "it fills in just what a reader of the table would" {
  (width, height): (Side, Side) = each((4, 4), (6, 3), (5, 5))
  for seed in 100..130 {
    (clues, solution) = samples.thinned(Grid(width, height), seed)
    progress = solve(clues)
    expect progress.is_complete
    expect grade_model.sheet_of(progress.board) == grade_model.sheet_of(clues).supposed(solution)
  }
}

test "it gives up when its work is spent, but never on 25 squares" {
  row = "1...1221221221221221221221"
  small = solve(samples.board(row[..25]), work_limit: 0)
  expect small.is_complete and not small.board.cells.has(none)

  large = samples.board(row)
  expect solve(large, work_limit: 0) == Progress { board: large, is_complete: false }
  expect not solve(large).board.cells.has(none)
}
