// A slow model of the puzzle, written from the spec. It calls none of the program's code.
import ./rules { Digit }

// Returns every way to number a small grid. It tries each set of walls between the squares, writes
// each lake's area in it, and keeps the grids in which no wall stands between equal numbers.
pub fn all_solutions(width: Int, height: Int) -> List<List<Int>> {
  area = width * height
  var sides = List<(Int, Int)>()
  for square in 0..area {
    if (square + 1) % width != 0 { sides.push((square, square + 1)) }
    if square + width < area { sides.push((square, square + width)) }
  }

  var solutions = List<List<Int>>()
  for walls in 0..(1 << sides.size) {
    var lake_of = List.filled_by(area, square => Int(square)), walled = List<(Int, Int)>()
    for at, (a, b) in sides {
      if (walls >> at) & 1 == 1 {
        walled.push((a, b))
      } else {
        lake_of = lake_of.map(lake => if lake == lake_of[b] { lake_of[a] } else { lake })
      }
    }

    numbers = lake_of.map(lake => Int(lake_of.count(other => other == lake)))
    if walled.all(((a, b)) => numbers[a] != numbers[b]) { solutions.push(numbers) }
  }

  solutions
}

pub fn keeps(numbers: [Int], clues: [Digit?]) -> Bool {
  for square, clue in clues {
    if clue is some(digit) and numbers[square] != digit { return false }
  }

  true
}

expect all_solutions(3, 1) == [[3, 3, 3], [1, 2, 2], [2, 2, 1]]
expect all_solutions(2, 2).size == 5
