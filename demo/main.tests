import system { FakeLog, FakeStdout }

test "the demo prints its corrections and its two refusals" {
  var stdout = FakeStdout.new()
  code = with Console = edit stdout, Log = FakeLog.new() { main() }
  expect code == 0
  expect stdout.out.utf8_lossy().lines() == [
    "tube: 2543 ± 15 per second",
    "tallies: [12, 0, 344, 783]",
    "the tally at index 1 was refused: no true rate gives this reading: the model's maximum is 4670.284575486181",
    "scintillator: a paralyzable detector gives the same reading at two true rates",
    "with a weak source: 259171 per second",
  ]
}
