// The shape of a puzzle: which squares there are, and which of them share a side.

// With more squares to a side, they would be too small to write in on an A4 page.
pub const max_side = 30

pub type Side = Int where 1 <= it <= max_side

// Squares are numbered from 0, row by row.
pub type Grid {
  pub readonly width: Side,
  pub readonly height: Side,
  pub readonly neighbors: List<List<Int>>,
}
  claim every around in @neighbors {
    every square in around { 0 <= square < @neighbors.size }
  }
  claim @neighbors.size == @width * @height
  claim every a, around in @neighbors {
    every b in 0..@neighbors.size { around.has(b) == share_a_side(@width, a, b) }
  }

// Two squares are side by side in one row, or one above the other in a column.
spec fn share_a_side(width: Int, a: Int, b: Int) -> Bool {
  (row_a, column_a, row_b, column_b) = (a / width, a % width, b / width, b % width)
  (row_a == row_b and (column_b == column_a + 1 or column_b == column_a - 1))
    or (column_a == column_b and (row_b == row_a + 1 or row_b == row_a - 1))
}

pub fn Grid.new(width: Side, height: Side) -> Grid {
  claim result.width == width and result.height == height and result.area() == width * height
  claim every a in 0..result.area() {
    every b: Int {
      result.touches(a, b) == (result.has(b) and distance(width, a, b) == 1)
    }
  }

  squares = List.filled_by(width * height, square => Int(square))
  neighbors = squares.map(a => squares.filter(b => distance(width, a, b) == 1))
  Grid { width, height, neighbors }
}

// Counts the steps between two squares, along rows and columns.
fn distance(width: Side, a: Int, b: Int) -> Int {
  (a / width - b / width).abs() + (a % width - b % width).abs()
}

pub fn Grid.area(self) -> Size { @neighbors.size }

pub fn Grid.squares(self) -> List<Int> { List.filled_by(@area(), square => Int(square)) }

pub spec fn Grid.has(self, square: Int) -> Bool { 0 <= square < @neighbors.size }

pub spec fn Grid.touches(self, a: Int, b: Int) -> Bool { @has(a) and @neighbors[a].has(b) }

// A region is all in one piece: it lists different squares, beginning with `start`, and each of the
// others touches an earlier one.
pub spec fn Grid.is_region(self, start: Int, region: [Int]) -> Bool {
  region.size > 0
    and region[0] == start
    and region.all_distinct(square => square)
    and every i in 1..region.size {
      any j in 0..i { @touches(region[j], region[i]) }
    }
}

// Returns the region that spreads from `start` over the squares that `is_open` accepts. It stops
// early once it has `limit` squares.
pub inline fn Grid.flood(self, start: Int, limit: Int, is_open: fn(Int) -> Bool) -> List<Int> {
  require 0 <= start < @area()
  claim @is_region(start, result)
  claim every square in result { @has(square) and (square == start or is_open(square)) }
  claim result.size >= limit or every a in result {
    every b in @neighbors[a] { result.has(b) or not is_open(b) }
  }

  var region: List<Int> = [start], done = 0
  while done < region.size {
    invariant done <= region.size and @is_region(start, region)
    invariant every square in region { @has(square) and (square == start or is_open(square)) }
    invariant every i in 0..done {
      every b in @neighbors[region[i]] { region.has(b) or not is_open(b) }
    }

    from = region[done]
    for at, next in @neighbors[from] {
      invariant done < region.size and region[done] == from and @is_region(start, region)
      invariant every square in region { @has(square) and (square == start or is_open(square)) }
      invariant every i in 0..done {
        every b in @neighbors[region[i]] { region.has(b) or not is_open(b) }
      }

      invariant every b in @neighbors[from][..at] { region.has(b) or not is_open(b) }

      if region.size >= limit { return region }
      if not region.has(next) and is_open(next) { region.push(next) }
    }

    done += 1
  }

  region
}

// Returns the squares just outside a region.
pub fn Grid.shore(self, region: [Int]) -> List<Int> {
  claim every square in result { @has(square) }
  claim every a in region {
    @has(a) and every b in @neighbors[a] { region.has(b) or result.has(b) }
  }

  var shore = List<Int>()
  for square in region.flat_map(inside => @neighbors[inside]) {
    if not region.has(square) { shore.push_unique(square) }
  }

  shore
}
