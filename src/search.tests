import ./grid { Grid, Side }
import ./samples

test "the search finds the model's solutions, or two of them" {
  (width, height): (Side, Side) = each((1, 1), (2, 2), (3, 3), (5, 2), (13, 1))
  for case in samples.model_cases(Grid(width, height), seed: 1, count: 300, kept: 0.4, slip: 0.5) {
    (findings, expected) = (run(case.clues), case.solutions)
    expect Set.of(findings.solutions).size == findings.solutions.size == min(expected.size, 2)
    expect findings.solutions.all(numbers => expected.has(numbers))
    expect findings.is_complete or expected.size > 1
  }
}

test "the only solution may need a lake of ten" {
  findings = run(samples.board("1333223331 .......... 2214444122"))
  expect findings.is_complete and findings.solutions.map(numbers => numbers[10]) == [10]
}

test "it gives up when its work is spent, but never on 25 squares" {
  expect run(samples.board(".".repeat(26)), work_limit: 0)
    == Findings { solutions: [], is_complete: false }
  expect run(samples.board(".".repeat(25)), work_limit: 0).solutions.size == 2
}
