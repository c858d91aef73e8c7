// Divides a whole grid into lakes at random, which makes the solution of a puzzle.
import random { Rng }
import ./grid { Grid }
import ./rules { Digit }

// A new lake aims at one of these areas. Lakes that run out of room supply the ones.
const target_areas: List<Digit> = [2, 2, 3, 3, 3, 4, 4, 4, 5, 5, 5, 6, 6, 7, 7, 8, 9]

// Returns the number in each square.
pub fn into_lakes(grid: Grid, edit rng: Rng) -> List<Int> {
  claim rules.is_solution(grid, result)

  var numbers = List.filled(grid.area(), 0)
  draw_lakes(grid, edit numbers, grid.squares(), edit rng)
  while not rules.follows_rules(grid, numbers) { try_repair(grid, edit numbers, edit rng) }
  numbers
}

// Covers the dry squares with lakes, and writes each lake's area in it. Equal lakes may meet.
fn draw_lakes(grid: Grid, edit numbers: [Int], take dry: List<Int>, edit rng: Rng) {
  while rng.choice(dry) is some(spring) {
    target = target_areas[rng.below(target_areas.size)]
    var lake: List<Int> = [spring]
    while lake.size < target {
      next = rng.choice(outlets(grid, lake, dry)) else break
      lake.push(next)
    }

    for square in lake { numbers[square] = lake.size }
    dry.retain(square => not lake.has(square))
  }
}

// Returns the squares that a new lake may grow into. It winds on from its newest square if it can,
// since a round lake needs a clue in nearly every square to fix its shape.
fn outlets(grid: Grid, lake: [Int], dry: [Int]) -> List<Int> {
  open = grid.shore(lake).filter(square => dry.has(square))
  onward = open.filter(
    square => grid.neighbors[square].filter(other => lake.has(other)) == lake.last_items(1)
  )
  if onward.is_empty() { open } else { onward }
}

// Returns the squares of the lakes that meet an equal one.
fn clashes(grid: Grid, numbers: [Int]) -> List<Int> {
  grid.squares().filter(square => rules.lake_at(grid, numbers, square).size != numbers[square])
}

// Drains one place where equal lakes meet and draws it again, unless that makes matters worse.
fn try_repair(grid: Grid, edit numbers: List<Int>, edit rng: Rng) {
  clashing = clashes(grid, numbers)
  var drained = rules.lake_at(grid, numbers, clashing[rng.below(clashing.size)])

  // Any number of the lakes around it may go too, so no arrangement is a dead end.
  while rng.chance(0.5) and rng.choice(grid.shore(drained)) is some(square) {
    drained += rules.lake_at(grid, numbers, square)
  }

  var redrawn = copy numbers
  draw_lakes(grid, edit redrawn, drained, edit rng)
  if clashes(grid, redrawn).size <= clashing.size { numbers = redrawn }
}
