test "the example has the one gold lake that its caption speaks of" {
  expect example().hidden_lakes().map(lake => lake.size) == [2]
}
