import system { FakeLog, FakeStdout }

test "the demo prints its corrections, its refusals, a run and a line" {
  var stdout = FakeStdout.new()
  code = with Console = edit stdout, Log = FakeLog.new() { main() }
  expect code == 0
  expect stdout.out.utf8_lossy().lines() == [
    "tube: 2543 ± 15 per second",
    "tallies: [12, 0, 344, 783]",
    "the tally at index 1 was refused: no true rate gives this reading: the model's maximum rate is 4670.284575486181 counts per unit of time",
    "scintillator: a paralyzable detector gives the same reading at two true rates",
    "with a weak source: 259171 per second",
    "2543 at 2543 ± 60",
    "refused: no true rate gives this reading: the model's maximum rate is 4670.284575486181 counts per unit of time",
    "3558 at 1779 ± 34",
    "6101 at 2034 ± 31, with 1 left out",
    "dead_time=0.0001 uncertainty=0.000002 fraction=0.3 gives 2543",
    `"dead_time=100us" isn't a name, = and a decimal number with no unit`,
  ]
}
