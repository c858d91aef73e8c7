import ./samples

const easy = Plan { grade: :easy, width: 6, height: 5 }
const medium = Plan { grade: :medium, width: 5, height: 6 }

fn solutions(plans: [Plan], seed: Int) -> List<List<Int>> {
  make(plans, seed).puzzles.map(puzzle => puzzle.solution)
}

test "no solution comes up twice, in one booklet or in those of nearby seeds" {
  var seen = Set<List<Int>>()
  for seed in -1..=2 { seen.extend(solutions(List.filled(6, easy), seed)) }
  expect seen.size == 24
}

test "a puzzle is the same whatever comes before and after it" {
  expect solutions([easy, easy], 1)[1] == solutions([medium, easy, medium], 1)[1]
}

test "one plan that has no puzzle fails the whole booklet" {
  impossible = Plan { grade: :hard, width: 1, height: 1 }
  expect make([easy, impossible, easy], 1) fails NotFound { plan: Plan { grade: :hard, .. } }
}

test "brought puzzles come easiest first, and otherwise as they were given, with their repeats" {
  given = ["1...1", "3..", ".4..", "1. ..", "1", "3.."].map(rows => samples.puzzle(rows))
  expect Booklet.of(given).puzzles == [1, 4, 5, 2, 0, 3].map(at => given[at])
}
