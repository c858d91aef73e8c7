import ./samples

fn sketch(rows: Str) -> Sketch { Sketch.of(samples.board(rows)) }

fn pairs(moves: List<Move>?) -> List<(Int, Int)>? {
  (try moves).map(move => (move.square, move.number))
}

test "a finished lake overflows at its whole shore, and two ponds where they'd merge too far" {
  expect pairs(sketch(".22. ..1.").overflows(1)) == [(0, 2), (5, 2), (3, 2)]
  expect pairs(sketch(".33.3").overflows(1)) == [(3, 3)]
  expect sketch("3.3").overflows(0).is_empty()
}

test "a barred square is no room for a lake" {
  var row = sketch("..3..")
  expect row.choices(2) is none
  row.bar(Move { square: 4, number: 3 })
  expect pairs(row.choices(2)) == [(1, 3)]
  row.bar(Move { square: 1, number: 3 })
  expect row.choices(2)?.size == 0
}

test "a pond that's too large has no choices" { expect sketch("222").choices(0)?.size == 0 }

test "a pocket may hold a new lake, or one from outside" {
  expect pairs(sketch("44..").choices(3)) == [(3, 1), (3, 2), (3, 4)]
}

test "a number of ten or more can be forced, once enough others are barred" {
  var canal = sketch("...........")
  for number in 1..=10 {
    expect canal.choices(0) is none
    canal.bar(Move { square: 0, number })
  }

  canal.bar(Move { square: 0, number: 12 })
  expect pairs(canal.choices(0)) == [(0, 11)]
  canal.write(Move { square: 0, number: 11 })
  expect pairs(canal.choices(0)) == [(1, 11)]
}
