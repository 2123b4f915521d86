test "an amount of 0 gets nothing, even when the remainder has come within the allowance of a half" {
  var carry = Carry.new()
  expect carry.round(0.5 - 1e-9, 0.0) == 0
  expect carry.round(1.0 - 1e-12, 1e-7) == 1
  expect carry.round(0.0, 0.0) == 0
}
