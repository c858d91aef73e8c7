import random
import ./grid { Grid, Side }
import ./model
import ./rules { Digit }
import ./samples

fn verdict_on(rows: Str) -> Verdict { Verdict.of(samples.board(rows)) }

test "each kind of puzzle gets its verdict" {
  expect verdict_on("3..") == :fit(samples.puzzle("3.."))
  expect verdict_on(each("2.2", "11", "2", "9. ..")) is :no_solution
  expect verdict_on(".2.") == :several([1, 2, 2], [2, 2, 1])
  expect verdict_on("3.2. 1... 6..6 ..66")
    == :too_hard([3, 3, 2, 2, 1, 3, 4, 4, 6, 4, 4, 6, 6, 6, 6, 6])
}

test "a second solution counts even if it needs a lake of ten" {
  // A 3 that isn't finished can take the canal's last square, or leave it.
  :several(first, second) =
    verdict_on("13332233312 ..........2 22144441.33") else panic("it has two")
  expect first < second and max(first[11], second[11]) >= 10
}

test "the verdict is the model's" {
  (width, height): (Side, Side) = each((3, 3), (2, 5), (12, 1))
  solutions = model.all_solutions(width, height)
  var rng = random.new(2)
  for _ in 0..300 {
    source = solutions[rng.below(solutions.size)]
    var clues = source.map(number => if rng.chance(0.35) { Digit.of(number) } else { none })
    if rng.chance(0.3) { clues[rng.below(clues.size)] = Digit(rng.below(9) + 1) }

    expected = solutions.filter(numbers => model.keeps(numbers, clues))
    shown: List<List<Int>> = match Verdict.of(Board(Grid(width, height), clues)) {
      :fit(puzzle) => [puzzle.solution]
      :no_solution => []
      :several(first, second) => [first, second]
      :too_hard(solution) => [solution]
      :undecided => panic("it gave up on a small grid")
    }

    expect shown.size == min(expected.size, 2) and shown.all(numbers => expected.has(numbers))
    if shown is [first, second] { expect first < second }
  }
}
