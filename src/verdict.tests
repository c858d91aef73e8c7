import random
import ./grid { Grid, Side }
import ./model
import ./rules { Digit }
import ./samples

fn verdict_on(rows: Str) -> Verdict { Verdict.of(samples.board(rows)) }

test "each kind of puzzle gets its verdict" {
  expect verdict_on("3..") == :fit(samples.puzzle("3.."))
  expect verdict_on(each("2.2", "11", "2", "9. ..")) is :no_solution
  expect verdict_on(".2.") == :several([1, 2, 2], [2, 2, 1])
  expect verdict_on("3.2. 1... 6..6 ..66")
    == :too_hard([3, 3, 2, 2, 1, 3, 4, 4, 6, 4, 4, 6, 6, 6, 6, 6])
}

test "a second solution counts even if it needs a lake of ten" {
  // A 3 that isn't finished can take the canal's last square, or leave it.
  :several(first, second) =
    verdict_on("13332233312 ..........2 22144441.33") else panic("it has two")
  expect first < second and max(first[11], second[11]) >= 10
}

test "the verdict is the model's" {
  (width, height): (Side, Side) = each((3, 3), (2, 5), (12, 1))
  solutions = model.all_solutions(width, height)
  var rng = random.new(2)
  for _ in 0..300 {
    clues = List.filled_by(width * height, _ => Digit.of(rng.below(24)))
    expected = solutions.filter(numbers => model.keeps(numbers, clues))
    match Verdict.of(Board(Grid(width, height), clues)) {
      :fit(puzzle) => expect expected == [puzzle.solution]
      :no_solution => expect expected.is_empty()
      :several(first, second) =>
        expect first < second and expected.has(first) and expected.has(second)
      :too_hard(solution) => expect expected == [solution]
      :undecided => panic("it gave up on a small grid")
    }
  }
}
