// A set of puzzles that one seed makes, or that someone brought.
import cores
import random
import ./grade { Grade }
import ./grid { Grid, Side }
import ./maker
import ./puzzle { Puzzle }
import ./title { Title, usual_title }

// What one puzzle should be like.
pub data Plan { grade: Grade, width: Side, height: Side }

pub spec fn Plan.is_met_by(self, puzzle: Puzzle) -> Bool {
  puzzle.grade == @grade
    and puzzle.clues.grid.width == @width
    and puzzle.clues.grid.height == @height
}

// A booklet of brought puzzles has no seed.
pub data Booklet { title: Title = usual_title, seed: Int?, puzzles: List<Puzzle> }

pub fn Booklet.of(puzzles: [Puzzle]) -> Booklet {
  claim result.seed is none and is_permutation(result.puzzles, puzzles)
  claim every at in 1..result.puzzles.size {
    Int(result.puzzles[at - 1].grade) <= Int(result.puzzles[at].grade)
  }

  Booklet { seed: none, puzzles: puzzles.sorted_by(puzzle => Int(puzzle.grade)) }
}

pub fn Booklet.label(self) -> Text {
  if @seed is some(seed) { "{@title}, seed {seed}" } else { @title }
}

pub data NotFound { plan: Plan }

pub NotFound is Shown {
  fn text(self) -> LogLine {
    "found no {@plan.grade} puzzle of size {@plan.width}x{@plan.height}, so try a larger grid"
  }
}

pub fn make(plans: [Plan], seed: Int) -> Booklet {
  claim if succeeds {
    result.seed == seed
      and result.puzzles.size == plans.size
      and every at, puzzle in result.puzzles { plans[at].is_met_by(puzzle) }
  }

  puzzles = cores.map(List.filled_by(plans.size, at => at), at => {
    // Each puzzle has its own random numbers, so it doesn't matter which core makes it, or when.
    var rng = random.stream(seed, at)
    plan = plans[at]
    maker.make(Grid(plan.width, plan.height), plan.grade, edit rng) else fail NotFound { plan }
  })

  Booklet { seed, puzzles }
}
