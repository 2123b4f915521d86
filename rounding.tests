test "an amount of 0 gets nothing, even when the remainder has come within the allowance of a half" {
  var carry = Carry.new()
  expect carry.round(0.5 - 1e-9, 0.0) == 0
  expect carry.round(1.0 - 1e-12, 1e-7) == 1
  expect carry.round(0.0, 0.0) == 0
}

test "a half that floats hold exactly goes up, even past the allowance for rounding" {
  tally = (1 << 51) + 2
  expect lost_events(tally, 0.25) == (1 << 49) + 1
  expect lost_events(tally - 1, 0.25) == 1 << 49
}
