test "a budget is spent once its limit is passed, but never on 25 squares" {
  var large = Budget(Grid(13, 2), limit: 10), small = Budget(Grid(5, 5), limit: 10)
  large.spend(10)
  expect not large.is_spent()
  large.spend(1)
  small.spend(11)
  expect large.is_spent() and not small.is_spent()
}
