import ./grade { Grade }
import ./grade_model
import ./grid { Grid, Side }
import ./move { Move }
import ./samples

fn verdict_on(rows: Str) -> Verdict { Verdict.of(samples.board(rows)) }

test "each kind of puzzle gets its verdict" {
  expect verdict_on("3..") == :fit(samples.puzzle("3.."))
  expect verdict_on(each("2.2", "11", "2", "9. ..")) is :no_solution
  expect verdict_on(".2.") == :several([1, 2, 2], [2, 2, 1])
  expect verdict_on("3.2. 1... 6..6 ..66")
    == :too_hard([3, 3, 2, 2, 1, 3, 4, 4, 6, 4, 4, 6, 6, 6, 6, 6])
}

test "a second solution counts even if it needs a lake of ten" {
  // A 3 that isn't finished can take the canal's last square, or leave it.
  :several(first, second) =
    verdict_on("13332233312 ..........2 22144441.33") else panic("it has two")
  expect first < second and max(first[11], second[11]) >= 10
}

test "the verdict is the model's" {
  (width, height): (Side, Side) = each((3, 3), (2, 5), (12, 1))
  for case in samples.model_cases(Grid(width, height), seed: 2, count: 300, kept: 0.35, slip: 0.3) {
    expected = case.solutions
    shown: List<List<Int>> = match Verdict.of(case.clues) {
      :fit(puzzle) => [puzzle.solution]
      :no_solution => []
      :several(first, second) => [first, second]
      :too_hard(solution) => [solution]
      :undecided => panic("it gave up on a small grid")
    }

    expect shown.size == min(expected.size, 2) and shown.all(numbers => expected.has(numbers))
    if shown is [first, second] { expect first < second }
  }
}

// Of clues that have just one solution. It's none if they're too hard.
fn grade_of(clues: Board) -> Grade? {
  match Verdict.of(clues) {
    :fit(puzzle) => puzzle.grade
    :too_hard(_) => none
    else => panic("it has one solution, and is small enough to decide")
  }
}

fn grade_by_table(clues: Board, solution: [Int]) -> Grade? {
  sheet = grade_model.sheet_of(clues)
  if sheet.worked(:easy).cells == solution { return :easy }
  if sheet.worked(:medium).cells == solution { return :medium }
  if sheet.supposed(solution).cells == solution { :hard } else { none }
}

test "a puzzle gets the grade that a reader of the table would give it, or is too hard for both" {
  set_time_limit(120s)
  var grades = List<Grade?>()
  for grid in [Grid(4, 4), Grid(5, 4), Grid(3, 7), Grid(12, 2), Grid(5, 5)] {
    for seed in 0..60 {
      (clues, solution) = samples.thinned(grid, seed)
      expect grade_of(clues) == grade_by_table(clues, solution)
      grades.push(grade_of(clues))
    }
  }

  expect grades.has(:hard) and grades.has(none)
}

// Returns a board turned and mirrored in all eight ways.
fn turns(take board: Board) -> List<Board> {
  var boards = List<Board>()
  for _ in 0..4 {
    (width, height) = (board.grid.width, board.grid.height)
    flipped = board.cells.chunks(width).list().reversed().join([])
    columns = board.grid.squares().map(at => flipped[at % height * width + at / height])
    boards.push(Board(Grid(width, height), flipped))
    board = Board(Grid(height, width), columns)
    boards.push(board)
  }

  boards
}

expect Set.of(turns(samples.board("123 456")).map(board => board.cells)).size == 8

test "a puzzle keeps its grade however it's turned or mirrored" {
  set_time_limit(120s)
  (width, height): (Side, Side) = each((4, 4), (5, 5), (8, 3), (7, 6))
  for seed in 0..80 {
    (clues, _) = samples.thinned(Grid(width, height), seed)
    grade = grade_of(clues)
    for turned in turns(clues) { expect grade_of(turned) == grade }
  }
}

test "a true clue never makes a puzzle harder" {
  (width, height): (Side, Side) = each((4, 4), (5, 5), (8, 3))
  for seed in 0..100 {
    (clues, solution) = samples.thinned(Grid(width, height), seed)
    grade = grade_of(clues) else continue
    for square, number in solution {
      var more = copy clues
      more.write(Move { square, number })
      expect grade_of(more) is some(after) and Int(after) <= Int(grade)
    }
  }
}
