const not_amounts: List<F64> = [-1e-300, -1.0, F64.infinity(), -F64.infinity(), F64.nan()]

fn is_close(actual: F64, expected: F64, relative: F64) -> Bool {
  actual.is_near(expected, expected.abs() * relative)
}

test "a non-paralyzable detector that's dead for a fifth of the time misses a fifth" {
  expect is_close(Detector.non_paralyzable(2e-6).true_rate(100_000.0), 125_000.0, 1e-15)
}

test "a non-paralyzable detector refuses its maximum and above, and takes anything below" {
  dead_time = each(1e-9, 2e-6, 1.0, 49.0)
  detector = Detector.non_paralyzable(dead_time)
  maximum = 1.0 / dead_time
  expect detector.max_measured_rate() == maximum
  expect detector.true_rate(maximum) fails :above_maximum(_)
  expect detector.true_rate(maximum * 2.0) fails :above_maximum(_)
  expect detector.true_rate(maximum.nextafter(0.0)) > maximum * 1e15
}

test "with no dead time, nothing is lost" {
  detector = Detector.non_paralyzable(each(0.0, -0.0))
  measured = each(0.0, 12.5, F64.max_value())
  expect detector.true_rate(measured) == measured
}

test "a dead time or a rate that's negative or not finite is refused" {
  bad = each(not_amounts)
  expect Detector.non_paralyzable(bad) fails :dead_time(_)
  expect Detector.non_paralyzable(1e-6).true_rate(bad) fails :invalid_rate(_)
}

test "a true rate that overflows is refused" {
  expect Detector.non_paralyzable(9e-309).true_rate(1e308) fails :too_large
}
