// The rules of the puzzle. The claims about puzzles all rest on `is_solution`.
import ./grid { Grid }
import ./lemmas

// The area of a lake that this program draws. The rules themselves allow any area.
pub const max_digit = 9

pub type Digit = Int where 1 <= it <= max_digit

// Every square of a lake shows the lake's area, and no square on its shore shows the same number.
pub spec fn is_lake(grid: Grid, numbers: [Int], start: Int, lake: [Int]) -> Bool {
  grid.is_region(start, lake) and every a in lake {
    grid.has(a)
      and numbers.get(a) == lake.size
      and every b in grid.neighbors[a] { lake.has(b) or numbers.get(b) != lake.size }
  }
}

// Every square belongs to a lake.
pub spec fn is_solution(grid: Grid, numbers: [Int]) -> Bool {
  opaque
  numbers.size == grid.area() and every square in 0..numbers.size {
    any lake: List<Int> { is_lake(grid, numbers, square, lake) }
  }
}

// Returns the squares that are joined to `start` by equal numbers.
pub fn lake_at(grid: Grid, numbers: [Int], start: Int) -> List<Int> {
  require 0 <= start < numbers.size
  claim if result.size == numbers[start] { is_lake(grid, numbers, start, result) }
  claim if is_solution(grid, numbers) { result.size == numbers[start] }

  lake = grid.flood(start, Int.max_value(), square => numbers.get(square) == numbers[start])
  prove if is_solution(grid, numbers) { lake.size == numbers[start] } by {
    lemmas.pond_is_within_lake(grid, numbers, start, lake)
    if lake.size < numbers[start] { lemmas.lake_spills_out(grid, numbers, start, lake) }
  }

  lake
}

pub fn follows_rules(grid: Grid, numbers: [Int]) -> Bool {
  claim result == is_solution(grid, numbers)

  if numbers.size != grid.area() { return false }
  for square, number in numbers {
    if lake_at(grid, numbers, square).size != number { return false }
  }

  true
}

// Returns each lake's squares, in the reading order of their first squares.
pub fn lakes(grid: Grid, numbers: [Int]) -> List<List<Int>> {
  claim if is_solution(grid, numbers) {
    every lake in result { lake.size > 0 and is_lake(grid, numbers, lake[0], lake) }
  }

  claim if is_solution(grid, numbers) {
    every square in 0..grid.area() {
      any lake in result { lake.has(square) }
    }
  }

  around = grid.squares().map(square => lake_at(grid, numbers, square))
  listed = around.filter(lake => lake.min() == lake[0])

  prove every square in 0..grid.area() {
    if is_solution(grid, numbers) {
      any lake in listed { lake.has(square) }
    }
  } by {
    if around[square].min() is some(first) {
      lemmas.lake_is_the_same_from_within(
        grid,
        numbers,
        square,
        around[square],
        first,
        around[first],
      )

      // So the lake gets through the filter, as seen from its first square.
      prove listed.has(around[first])
    }
  }

  listed
}
