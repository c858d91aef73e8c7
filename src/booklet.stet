// A set of puzzles that one seed makes.
import cores
import random
import ./grid { Grid, Side }
import ./maker
import ./puzzle { Puzzle }
import ./solver { Grade }

pub const title = "Lakes of the Right Size"

// What one puzzle should be like.
pub data Plan { grade: Grade, width: Side, height: Side }

pub spec fn Plan.is_met_by(self, puzzle: Puzzle) -> Bool {
  puzzle.grade == @grade
    and puzzle.clues.grid.width == @width
    and puzzle.clues.grid.height == @height
}

pub data Booklet { seed: Int, puzzles: List<Puzzle> }

pub data NotFound { plan: Plan }

pub NotFound is Shown {
  fn text(self) -> LogLine {
    "found no {@plan.grade} puzzle of size {@plan.width}x{@plan.height}, so try a larger grid"
  }
}

pub fn make(plans: [Plan], seed: Int) -> Booklet {
  claim if succeeds {
    result.seed == seed
      and result.puzzles.size == plans.size
      and every at, puzzle in result.puzzles { plans[at].is_met_by(puzzle) }
  }

  puzzles = cores.map(List.filled_by(plans.size, at => at), at => {
    // Each puzzle has its own random numbers, so it doesn't matter which core makes it, or when.
    var rng = random.stream(seed, at)
    plan = plans[at]
    maker.make(Grid(plan.width, plan.height), plan.grade, edit rng) else fail NotFound { plan }
  })

  Booklet { seed, puzzles }
}
