import random
import ./grid { Grid, Side }
import ./rules { Digit }
import ./rules_model
import ./samples

test "the search finds the model's solutions, or two of them" {
  (width, height): (Side, Side) = each((1, 1), (2, 2), (3, 3), (5, 2), (13, 1))
  solutions = rules_model.all_solutions(width, height)
  var rng = random.new(1)
  for _ in 0..300 {
    source = solutions[rng.below(solutions.size)]
    var clues = source.map(number => if rng.chance(0.4) { Digit.of(number) } else { none })
    if rng.chance(0.5) { clues[rng.below(clues.size)] = Digit(rng.below(9) + 1) }

    expected = solutions.filter(numbers => rules_model.keeps(numbers, clues))
    findings = run(Board(Grid(width, height), clues))
    expect Set.of(findings.solutions).size == findings.solutions.size == min(expected.size, 2)
    expect findings.solutions.all(numbers => expected.has(numbers))
    expect findings.is_complete or expected.size > 1
  }
}

test "the only solution may need a lake of ten" {
  findings = run(samples.board("1333223331 .......... 2214444122"))
  expect findings.is_complete and findings.solutions.map(numbers => numbers[10]) == [10]
}

test "it gives up when its work is spent, but never on 25 squares" {
  expect run(samples.board(".".repeat(26)), work_limit: 0)
    == Findings { solutions: [], is_complete: false }
  expect run(samples.board(".".repeat(25)), work_limit: 0).solutions.size == 2
}
