// Tests how a list rounds its tallies, and the corners of rounding that no call reaches easily.
// run.tests has the tests of a whole run's rounding.
import ./deadtime { Detector }
import ./helpers { nearest }

// ## The nearest whole number

test "non-paralyzable tallies agree with whole-number arithmetic" {
  (dead_time, exponent) = (each(1, 3, 7), each(-6, 0))
  detector = Detector.non_paralyzable(F64.from_decimal(dead_time, exponent))
  for interval in 1..=150 {
    tallies = List.filled_by(interval.ceil_div(dead_time), tally => tally)  // None saturates it.
    expected = tallies.map(tally => nearest(tally * interval, interval - tally * dead_time))
    expect detector.true_tallies(tallies, F64.from_decimal(interval, exponent)) == expected
  }
}

test "a whole correction is left alone, however large it is" {
  tally = 1 << each(0..62)
  expect Detector.non_paralyzable(1.0).true_tallies([tally], 2.0 * F64(tally)) == [2 * tally]

  // This close to saturation, floats make it 0.29 too high.
  expect Detector.non_paralyzable(2.5e-6).true_tallies([119_999], 0.3) == [119_999 * 120_000]
}

test "a correction that's just short of a half goes down" {
  expect Detector.non_paralyzable(1.0 - 1e-14).true_tallies([1], 3.0) == [1]

  // This one loses 10^9 + 0.4999 events.
  tally = 1_000_000_000
  detector = Detector.non_paralyzable(1_000_000_000.4999)
  expect detector.true_tallies([tally], 2_000_000_000.4999e9) == [2 * tally]
}

// ## Halves

test "a correction of exactly a half goes up" {
  expect Detector.non_paralyzable(1.0).true_tallies([1], 3.0) == [2]
  expect Detector.non_paralyzable(0.1).true_tallies([1], 0.3) == [2]
  expect Detector.non_paralyzable(1.0).true_tallies([3], 9.0) == [5]  // 4.5 doesn't go to even.
}

// With a dead time of 2k + 1, a tally of n in an interval of n (2n + 2k + 1) has lost k + 1/2
// events.
fn expect_half_goes_up(tally: Int, whole_lost: Int, exponent: Int) {
  odd = 2 * whole_lost + 1
  detector = Detector.non_paralyzable(F64.from_decimal(odd, exponent))
  interval = F64.from_decimal(tally * (2 * tally + odd), exponent)
  expect detector.true_tallies([tally], interval) == [tally + whole_lost + 1]
}

test "every small half goes up, however its decimal times round" {
  exponent = each(-300, -9, -6, -3, -1, 0, 4, 300)
  for tally in 1..=40 {
    for whole_lost in 0..40 { expect_half_goes_up(tally, whole_lost, exponent) }
  }
}

test "a half goes up in a large tally, and close to saturation" {
  tally = each(1, 7, 1000, 65_537, 999_999_937)
  expect_half_goes_up(tally, each(0, 12, 99_999, 9_999_999), each(-12, -7, 0))
}

test "a half that floats hold exactly goes up, even past the allowance for rounding" {
  tally = (1 << 51) + 2
  expect lost_events(tally, 0.25) == (1 << 49) + 1
  expect lost_events(tally - 1, 0.25) == 1 << 49
}

// ## The carry

test "an amount of 0 gets nothing, even when the remainder has come within the allowance of a half" {
  var carry = Carry.new()
  expect carry.round(0.5 - 1e-9, 0.0) == 0
  expect carry.round(1.0 - 1e-12, 1e-7) == 1
  expect carry.round(0.0, 0.0) == 0
}
