import ./samples

const frame = Frame { x: 0, y: 0, width: 600, height: 100 }

test "a puzzle shows its clues, and gives nothing else away" {
  svg = clues(samples.puzzle("3....1"), frame).xml()
  expect svg.contains("<text x='50' y='70'>3</text><text x='550' y='70'>1</text>")
  expect svg.count("<text") == 2 and svg.count("<path") == 1
}

test "a key has every number, and paints just the hidden lake gold" {
  svg = key(samples.puzzle("3....1"), frame).xml()
  expect svg.count("<text") == 6
  expect svg.contains("<path fill='{gold}' d='M300 0h100v100h-100zM400 0h100v100h-100z'/>")
}

test "shores run between different numbers" {
  expect shores(Grid(2, 2), [1, 3, 3, 3]).xml().contains(" d='M100 0v100M0 100h100'")
  expect shores(Grid(1, 3), [1, 2, 2]).xml().contains(" d='M0 100h100'")
}
