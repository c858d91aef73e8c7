// A slow model of someone who reasons as README.md's table of grades says. It calls none of the
// program's code, and has the table's limits written out again.
import ./board { Board }
import ./grade { Grade }
import ./move { Move }

// A blank square holds 0.
pub data Sheet { width: Int, cells: List<Int> }

pub fn sheet_of(board: Board) -> Sheet {
  Sheet { width: board.grid.width, cells: board.cells.map(cell => Int(cell else 0)) }
}

// Writes forced moves until there are none. This supposes nothing, whatever the grade.
pub fn Sheet.worked(take self, grade: Grade) -> Sheet {
  loop {
    before = copy @cells
    for square in 0..@cells.size {
      for choices in @choices(square, grade) {
        if choices is [move] { @cells[move.square] = move.number }
      }
    }

    if @cells == before { return self }
  }
}

// Writes all that hard reasoning can. The solution only saves time, since its numbers never fail.
pub fn Sheet.supposed(take self, solution: [Int]) -> Sheet {
  loop {
    self = @worked(:medium)
    ways = @all_choices().first_where(moves => {
      moves.all(move => move.number == solution[move.square] or @is_dead_end(move))
        and moves.count(move => move.number == solution[move.square]) == 1
    }) else return self

    for move in ways {
      if move.number == solution[move.square] { @cells[move.square] = move.number }
    }
  }
}

// Tries every way to make up to eight forced moves after a supposed one.
pub fn Sheet.is_dead_end(self, supposed: Move) -> Bool {
  var reached = Set.of([@after(supposed)])
  for _ in 0..=8 {
    var next = Set<Sheet>()
    for sheet in reached {
      for choices in sheet.all_choices() {
        if choices.is_empty() { return true }
        if choices is [move] { next.add(sheet.after(move)) }
      }
    }

    reached = next
  }

  false
}

fn Sheet.after(take self, move: Move) -> Sheet {
  @cells[move.square] = move.number
  self
}

pub fn Sheet.all_choices(self) -> List<List<Move>> {
  List.filled_by(@cells.size, square => @choices(square, :medium)).join([])
}

// Returns lists of moves, from looking at one square. A solution has a move from each list.
pub fn Sheet.choices(self, square: Int, grade: Grade) -> List<List<Move>> {
  digit = @cells[square]
  if digit == 0 {
    gap = @spread(square, other => @cells[other] == 0)
    if gap.size > if grade is :easy { 2 } else { 9 } { return [] }
    numbers = List.filled_by(9, at => Move { square, number: at + 1 })
    return [numbers.filter(move => @fits(move) and @room(move, none).size >= move.number)]
  }

  known = Move { square, number: digit }
  pond = @pond(known)
  if pond.size == digit { return [] }

  room = @room(known, none)
  blanks =
    room.filter(other => @cells[other] == 0).map(other => Move { square: other, number: digit })
  ways_to_grow = blanks.filter(move => @beside(move.square).any(other => pond.has(other)))
  if grade is :easy { return [ways_to_grow] }
  if room.size < digit { return [[]] }

  needed = blanks.filter(move => @room(known, move.square).size < digit)
  var lists: List<List<Move>> = [ways_to_grow]
  for move in needed { lists.push([move]) }
  lists
}

// After the supposed move, at most eight forced ones lead to a square that has no choices.
pub fn Sheet.is_refuted(take self, supposed: Move, forced: [Move]) -> Bool {
  @cells[supposed.square] = supposed.number
  for move in forced {
    if not @all_choices().has([move]) { return false }
    @cells[move.square] = move.number
  }

  forced.size <= 8 and @all_choices().has([])
}

fn Sheet.pond(self, move: Move) -> List<Int> {
  @spread(move.square, other => @cells[other] == move.number)
}

fn Sheet.fits(self, move: Move) -> Bool {
  @cells[move.square] == move.number
    or (@cells[move.square] == 0 and @pond(move).size <= move.number)
}

fn Sheet.room(self, move: Move, without: Int?) -> List<Int> {
  @spread(move.square, square => square != without and @fits(Move { ..move, square }))
}

fn Sheet.spread(self, start: Int, is_open: fn(Int) -> Bool) -> List<Int> {
  var reached: List<Int> = [start], waiting: List<Int> = [start]
  while waiting.pop() is some(square) {
    for next in @beside(square) {
      if not reached.has(next) and is_open(next) {
        reached.push(next)
        waiting.push(next)
      }
    }
  }

  reached
}

fn Sheet.beside(self, square: Int) -> List<Int> {
  var squares = List<Int>()
  if square >= @width { squares.push(square - @width) }
  if square % @width > 0 { squares.push(square - 1) }
  if square % @width < @width - 1 { squares.push(square + 1) }
  if square + @width < @cells.size { squares.push(square + @width) }
  squares
}
