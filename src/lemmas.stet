// Facts about lakes that follow from the rules. They're why the solver never loses a solution.
import ./grid { Grid }
import ./rules { is_lake, is_solution }

// Equal numbers that are joined together are no more than their lake holds.
pub proof fn pond_is_within_lake(grid: Grid, numbers: [Int], start: Int, pond: [Int]) {
  require is_solution(grid, numbers), 0 <= start < numbers.size, grid.is_region(start, pond)
  require every square in pond { numbers.get(square) == numbers[start] }
  claim pond.size <= numbers[start]

  // The rules put `start` in a lake.
  prove any lake: List<Int> { is_lake(grid, numbers, start, lake) }
  prove every lake: List<Int> {
    if is_lake(grid, numbers, start, lake) { pond.size <= numbers[start] }
  } by {
    region_is_enclosed(grid, start, pond, lake)
  }
}

pub spec fn spills_out(grid: Grid, numbers: [Int], number: Int, squares: [Int]) -> Bool {
  any a in squares {
    grid.has(a) and any b in grid.neighbors[a] { not squares.has(b) and numbers.get(b) == number }
  }
}

// A lake that starts among too few squares goes on into one beside them.
pub proof fn lake_spills_out(grid: Grid, numbers: [Int], start: Int, squares: [Int]) {
  require is_solution(grid, numbers), 0 <= start < numbers.size
  require squares.has(start), squares.size < numbers[start]
  claim spills_out(grid, numbers, numbers[start], squares)

  // The rules put `start` in a lake.
  prove any lake: List<Int> { is_lake(grid, numbers, start, lake) }

  if not spills_out(grid, numbers, numbers[start], squares) {
    prove every lake: List<Int> {
      if is_lake(grid, numbers, start, lake) { lake.size <= squares.size }
    } by {
      region_is_enclosed(grid, start, lake, squares)
    }
  }
}

// A lake has the same squares, whichever of them it starts from.
pub proof fn lake_is_the_same_from_within(
  grid: Grid,
  numbers: [Int],
  start: Int,
  lake: [Int],
  inside: Int,
  other: [Int],
) {
  require is_lake(grid, numbers, start, lake),
    lake.has(inside),
    is_lake(grid, numbers, inside, other)
  claim every square in other { lake.has(square) }
  claim every square in lake { other.has(square) }

  region_is_enclosed(grid, inside, other, lake)
  pigeonhole(other, square => square, lake)
}

// A region that starts in an enclosure, and never steps out of it, is no larger than the enclosure.
proof fn region_is_enclosed(grid: Grid, start: Int, region: [Int], enclosure: [Int]) {
  require grid.is_region(start, region), enclosure.has(start)
  require every a in enclosure {
    every b in region {
      if grid.touches(a, b) { enclosure.has(b) }
    }
  }

  claim every square in region { enclosure.has(square) }
  claim region.size <= enclosure.size

  if region.size > 1 {
    region_is_enclosed(grid, start, region[..region.size - 1], enclosure)
  }

  pigeonhole(region, square => square, enclosure)
}
