import ./helpers { is_close, message }

const not_amounts: List<F64> = [-1e-300, -1.0, F64.infinity(), -F64.infinity(), F64.nan()]

const fractions: List<F64> = [5e-324, 1e-300, 1e-32, 1e-16, 1e-8, 0.01, 0.5, 0.99, 1.0 - 1e-16, 1.0]

// ## The model that the answers are checked against

// The model as the textbooks give it, which shares nothing with the package's own form.
fn shown_rate(rate: F64, dead_time: F64, fraction: F64) -> F64 {
  load = rate * dead_time
  rate * (-fraction * load).exp() / (1.0 + (1.0 - fraction) * load)
}

// Whether the logarithm of `shown_rate` still has a positive slope at this true rate.
fn is_rising(rate: F64, dead_time: F64, fraction: F64) -> Bool {
  load = rate * dead_time
  fraction * load * (1.0 + (1.0 - fraction) * load) < 1.0
}

// The derivative of the true rate by the dead time, from differentiating `shown_rate` by hand.
fn rate_slope(rate: F64, dead_time: F64, fraction: F64) -> F64 {
  load = rate * dead_time
  rate * rate * (1.0 + fraction * (1.0 - fraction) * load)
    / (1.0 - fraction * load * (1.0 + (1.0 - fraction) * load))
}

// Checks that a reading is either refused for a true reason, or gets the low rate that produces it.
fn expect_inverted(detector: Detector, measured: F64) {
  Estimate { rate, uncertainty } = detector.true_rate(measured) catch refusal {
    match refusal {
      :above_maximum(maximum) => {
        expect maximum == detector.max_measured_rate()
        if detector.paralyzable_fraction == 0.0 {
          expect measured >= maximum * (1.0 - 2e-15)
        } else {
          expect measured > maximum or measured * detector.dead_time >= 1.0 - 4.0 * F64.epsilon()
        }
      }
      :too_large => {
        // Even the largest rate has to be on the low branch, and read no more than this.
        (dead_time, fraction) = (detector.dead_time, detector.paralyzable_fraction)
        expect measured > 1e100
        expect is_rising(F64.max_value(), dead_time, fraction)
        expect shown_rate(F64.max_value(), dead_time, fraction) * (1.0 - 1e-14) <= measured
      }
      else => panic("{measured} was refused: {refusal}")
    }

    return
  }

  (dead_time, fraction) = (detector.dead_time, detector.paralyzable_fraction)
  expect is_close(shown_rate(rate, dead_time, fraction), measured, 1e-14)
  expect is_rising(rate * (1.0 - 1e-14), dead_time, fraction)
  expect uncertainty >= 0.0
}

// ## Making a detector

test "a hybrid detector's ends are the other two models" {
  expect Detector.hybrid(2e-6, 0.0, each(0.0, -0.0)) == Detector.non_paralyzable(2e-6)
  expect Detector.hybrid(2e-6, 0.0, 1.0) == Detector.paralyzable(2e-6)
  expect Detector.hybrid(2e-6, 0.0, 1.0).true_rate(1000.0) fails :two_valued
  expect Detector.hybrid(2e-6, 5e-8, 0.0) == Detector.non_paralyzable(2e-6, 5e-8)
  expect Detector.hybrid(2e-6, 5e-8, 1.0) == Detector.paralyzable(2e-6, 5e-8)
}

test "a dead time that's negative or not finite is refused" {
  expect Detector.non_paralyzable(each(not_amounts)) fails :dead_time(_)
}

test "an uncertainty that's negative or not finite is refused" {
  expect Detector.hybrid(1e-6, each(not_amounts), 0.5) fails :dead_time_uncertainty(_)
}

test "a paralyzable fraction outside 0 to 1 is refused" {
  expect Detector.hybrid(1e-6, 0.0, each(not_amounts + [1.0 + 1e-15])) fails :paralyzable_fraction(
    _
  )
}

// ## The low branch

test "a paralyzable detector refuses every reading, even that of no events" {
  expect Detector.paralyzable(1e-6).true_rate(each(0.0, 1.0, 3e5, 1e9)) fails :two_valued
}

test "a paralyzable detector's tallies need the low-branch call, even if there are none" {
  detector = Detector.paralyzable(1e-6)
  expect detector.true_tallies([], 1.0) fails Refusal.two_valued
  expect detector.true_tallies([200_000], 1.0) fails Refusal.two_valued
  expect detector.assume_low_branch().true_tallies([200_000], 1.0) == [259_171]
}

test "being two-valued comes before any other refusal" {
  detector = Detector.paralyzable(each(0.0, 1e-6))
  expect detector.true_rate(each(not_amounts)) fails :two_valued
  expect detector.true_tallies([-1], each(0.0, 1.0)) fails Refusal.two_valued
}

test "the low branch is the lower of the two rates that give a reading" {
  // Since 2 ln 2 exp(-2 ln 2) = ln 2 exp(-ln 2), these two rates read the same.
  (weak, strong) = (2.0.ln() * 1e6, 4.0.ln() * 1e6)
  detector = Detector.paralyzable(1e-6).assume_low_branch()
  expect is_close(detector.true_rate(shown_rate(each(weak, strong), 1e-6, 1.0)).rate, weak, 1e-14)
}

test "assuming the low branch changes nothing for the other models" {
  detector = Detector.hybrid(1e-6, 0.0, each(0.0, 0.5))
  expect detector.assume_low_branch().true_rate(2e5) == detector.true_rate(2e5)
}

test "a swamped hybrid detector gives the low rate, with no marked call" {
  expect shown_rate(5_000_000.0, 1e-6, 0.5).round() == 117_264.0
  estimate = Detector.hybrid(1e-6, 0.01e-6, 0.5).true_rate(117_264.0)
  expect (estimate.rate.to_fixed(1), estimate.uncertainty.to_fixed(1)) == ("133759.9", "199.1")
}

// ## True rates

test "a non-paralyzable detector that's dead for a fifth of the time misses a fifth" {
  expect is_close(Detector.non_paralyzable(2e-6).true_rate(100_000.0).rate, 125_000.0, 1e-15)
}

test "a rate that's negative or not finite is refused" {
  expect Detector.non_paralyzable(1e-6).true_rate(each(not_amounts)) fails :invalid_rate(_)
}

test "with no dead time, nothing is lost" {
  detector = Detector.non_paralyzable(each(0.0, -0.0))
  measured = each(0.0, 12.5, F64.max_value())
  expect detector.true_rate(measured).rate == measured
}

type Share = u16 where it < 1000

test "a hybrid detector recovers the rate that produced a reading" (percent: u8, share: Share) {
  fraction = F64(percent % 100) / 100.0
  rate = F64(share) * 1e3  // This is below 1 / dead time, and no curve peaks before that.
  measured = shown_rate(rate, 1e-6, fraction)
  expect is_close(Detector.hybrid(1e-6, 0.0, fraction).true_rate(measured).rate, rate, 1e-12)
}

test "any reading on any hybrid detector is inverted or rightly refused" (a: F64, b: F64, c: F64) {
  if not (a.is_finite() and b.is_finite() and c.is_finite()) { return }
  expect_inverted(Detector.hybrid(a.abs(), a.abs() / 10.0, b.abs() % 1.0), c.abs())
}

// Each row is a fraction, a reading, its true rate and that rate's uncertainty, for a dead time of
// 2e-6 with an uncertainty of 5e-8. They were worked out to 50 digits with Python's mpmath.
const references: List<(F64, F64, F64, F64)> = [
  (0.001, 450000.0, 4941487.208213692, 1381413.6076377798),
  (0.25, 10.0, 10.000200004875134, 5.000243760094152e-06),
  (0.25, 100000.0, 126813.14194718294, 911.0731957560088),
  (0.5, 200000.0, 471909.8959263093, 45064.47963801157),
  (0.9, 150000.0, 244148.93631314527, 5771.791629862888),
  (1.0, 180000.0, 403042.1579854088, 41884.95168062042),
]

test "rates and uncertainties match a high-precision reference" {
  (fraction, measured, rate, uncertainty) = each(references)
  estimate = Detector.hybrid(2e-6, 5e-8, fraction).assume_low_branch().true_rate(measured)
  expect is_close(estimate.rate, rate, 1e-14)
  expect is_close(estimate.uncertainty, uncertainty, 1e-13)
}

// ## The maximum

test "the maximum is the highest rate that the detector shows" {
  fraction = each(0.01, 0.2, 0.5, 0.9, 1.0)
  var highest = 0.0
  for step in 0..200_000 {
    highest = max(highest, shown_rate(F64(step) * 50.0, 2e-6, fraction))
  }

  expect is_close(Detector.hybrid(2e-6, 0.0, fraction).max_measured_rate(), highest, 1e-8)
}

// Each row is a fraction and its maximum for a dead time of 1, worked out with Python's mpmath.
const maxima: List<(F64, F64)> = [
  (5e-324, 1.0),
  (1e-16, 0.9999999800000003),
  (1e-8, 0.9998000349945841),
  (0.001, 0.9400907761833718),
  (0.25, 0.48860808476639067),
  (0.5, 0.41176171511922754),
  (0.9, 0.3696242777657785),
  (0.999999, 0.36787944117162624),
]

test "the maximum matches a high-precision reference, whatever the dead time" {
  (fraction, maximum) = each(maxima)
  dead_time = each(1e-300, 1e-12, 1.0, 3e4, 1e300)
  detector = Detector.hybrid(dead_time, dead_time / 10.0, fraction)
  expect is_close(detector.max_measured_rate(), maximum / dead_time, 1e-15)
}

test "the paralyzable maximum is 1 / (e * dead time), where the true rate is 1 / dead time" {
  detector = Detector.paralyzable(1e-6).assume_low_branch()
  expect is_close(detector.max_measured_rate(), 367_879.441_171_442_3, 1e-15)
  expect is_close(detector.true_rate(detector.max_measured_rate()).rate, 1e6, 1e-7)
  expect detector.true_rate(367_880.0) fails :above_maximum(_)
}

// Returns the maximum, or if the fraction is so tiny that that's saturated, a reading just below.
fn highest_reading(detector: Detector) -> F64 {
  min(detector.max_measured_rate(), (1.0 - 6.0 * F64.epsilon()) / detector.dead_time)
}

test "readings from zero right up to the peak are inverted, and the next one is refused" {
  detector =
    Detector.hybrid(each(1e-9, 3e-4, 1.0, 49.0, 1e200), 1e-200, each(fractions)).assume_low_branch()
  maximum = detector.max_measured_rate()
  for power in 0..=60 {
    expect_inverted(detector, maximum * 0.5.powi(power))
    expect_inverted(detector, maximum * (1.0 - 0.5.powi(power)))
  }

  expect detector.true_rate(highest_reading(detector)).rate > maximum
  expect detector.true_rate(maximum.nextafter(F64.infinity())) fails :above_maximum(_)
}

test "the solver reaches the peak without a panic, however small the fraction" {
  for power in 0..=1074 {
    detector = Detector.hybrid(1.0, 0.1, 1.0.ldexp(-power)).assume_low_branch()
    expect_inverted(detector, detector.max_measured_rate())
    expect_inverted(detector, highest_reading(detector))
  }
}

test "a refusal holds the maximum as a rate, even for a tally that's below that figure" {
  detector = Detector.non_paralyzable(0.25)
  expect detector.true_rate(6.0) fails :above_maximum(maximum) and maximum == 4.0
  expect detector.true_tallies([1, 3], 0.5) fails RefusedTally { reason, .. }
    and reason == :above_maximum(4.0)
  expect detector.true_run([Interval { tally: 3, length: 0.5 }]).entries
    == [:refused(:above_maximum(4.0))]
}

// ## Saturation

test "a non-paralyzable detector refuses its maximum and above, and takes what's just below" {
  dead_time = each(1e-9, 2e-6, 1.0, 49.0)
  detector = Detector.non_paralyzable(dead_time)
  maximum = 1.0 / dead_time
  expect detector.max_measured_rate() == maximum
  expect detector.true_rate(maximum) fails :above_maximum(_)
  expect detector.true_rate(maximum * 2.0) fails :above_maximum(_)
  expect detector.true_rate(maximum.nextafter(0.0)) fails :above_maximum(_)
  expect detector.true_rate(maximum * (1.0 - 2e-15)).rate > maximum * 4e14
}

test "a saturated interval is refused, however its decimal times round" {
  (digits, exponent, tally) = (each(1, 3, 7, 25), each(-9, -7, -6, -4), each(1, 10, 33, 1000))
  detector = Detector.non_paralyzable(F64.from_decimal(digits, exponent))
  interval = F64.from_decimal(digits * tally, exponent)
  expect detector.true_tallies([tally], interval) fails RefusedTally {
    index: 0,
    reason: :above_maximum(_),
  }

  expect detector.true_tallies([tally - 1], interval) == [tally * (tally - 1)]
}

test "a hybrid detector that's barely paralyzable refuses a saturated reading" {
  detector = Detector.hybrid(1e-6, 0.0, 1e-40)
  expect detector.true_rate(1e6) fails :above_maximum(_)
  expect detector.true_tallies([10], 1e-5) fails RefusedTally {
    index: 0,
    reason: :above_maximum(_),
  }
}

test "no model corrects a saturated reading, however its decimal times round" {
  (digits, exponent, tally) = (each(1, 3, 7, 25), each(-9, -7, -6, -4), each(1, 10, 33, 1000))
  dead_time = F64.from_decimal(digits, exponent)
  interval = F64.from_decimal(digits * tally, exponent)
  for power in 0..=1074 {
    detector = Detector.hybrid(dead_time, 0.0, 1.0.ldexp(-power)).assume_low_branch()
    expect detector.true_rate(F64(tally) / interval) fails :above_maximum(_)
    expect detector.true_tallies([tally], interval) fails RefusedTally {
      index: 0,
      reason: :above_maximum(_),
    }
  }
}

// ## The uncertainty from the dead time

test "the non-paralyzable uncertainty is the true rate squared times the dead time's" {
  estimate = Detector.non_paralyzable(2e-6, 1e-8).true_rate(100_000.0)
  expect is_close(estimate.uncertainty, 125_000.0 * 125_000.0 * 1e-8, 1e-14)
}

test "the paralyzable uncertainty is the non-paralyzable one over 1 - true rate * dead time" {
  detector = Detector.paralyzable(2e-6, 1e-8).assume_low_branch()
  estimate = detector.true_rate(shown_rate(125_000.0, 2e-6, 1.0))
  expect is_close(estimate.uncertainty, 125_000.0 * 125_000.0 * 1e-8 / 0.75, 1e-14)
}

fn low_rate(measured: F64, dead_time: F64, fraction: F64) -> F64 {
  Detector.hybrid(dead_time, 0.0, fraction).assume_low_branch().true_rate(measured).rate
}

test "the uncertainty is how far the rate moves with the dead time" (percent: u8, share: Share) {
  fraction = F64(percent % 101) / 100.0
  detector = Detector.hybrid(1e-6, 1e-12, fraction).assume_low_branch()
  measured = detector.max_measured_rate() * F64(share) / 1000.0
  spread = low_rate(measured, 1e-6 + 1e-12, fraction) - low_rate(measured, 1e-6 - 1e-12, fraction)
  expect is_close(detector.true_rate(measured).uncertainty, spread / 2.0, 1e-5)
}

test "the uncertainty matches its formula at every scale, from no reading to near the maximum" {
  (dead_time, fraction) = (each(1e-100, 1e-12, 1.0, 3e4, 1e100), each(fractions + [0.0]))
  for uncertainty in [1e-20 * dead_time, 0.02 * dead_time, 5.0 * dead_time] {
    detector = Detector.hybrid(dead_time, uncertainty, fraction).assume_low_branch()
    for share in [0.0, 1e-30, 1e-6, 0.3, 0.9, 0.9999] {
      estimate = detector.true_rate(detector.max_measured_rate() * share)
      expected = rate_slope(estimate.rate, dead_time, fraction) * uncertainty
      expect is_close(estimate.uncertainty, expected, 1e-14 / (1.0 - share))
    }
  }
}

test "a dead time of 0 loses nothing under any model, but its uncertainty carries over" {
  detector = Detector.hybrid(each(0.0, -0.0), 0.5, each(0.0, 0.5, 1.0)).assume_low_branch()
  expect detector.max_measured_rate() == F64.infinity()
  expect detector.true_rate(6.0) == Estimate { rate: 6.0, uncertainty: 18.0 }
}

test "at the peak, the uncertainty dwarfs the rate unless the dead time is exact" {
  fraction = each(0.01, 0.3, 0.5, 0.9)
  (uncertain, exact) = (Detector.hybrid(1e-6, 1e-8, fraction), Detector.hybrid(1e-6, 0.0, fraction))
  estimate = uncertain.true_rate(uncertain.max_measured_rate())
  expect estimate.uncertainty > 1e4 * estimate.rate
  expect exact.true_rate(exact.max_measured_rate()).uncertainty == 0.0
}

test "where rounding reaches the peak, the uncertainty is infinite and never small" {
  var infinite = 0
  for percent in 1..=100 {
    detector = Detector.hybrid(1e-6, 1e-8, F64(percent) / 100.0).assume_low_branch()
    estimate = detector.true_rate(detector.max_measured_rate())
    expect estimate.uncertainty > 1e4 * estimate.rate
    if estimate.uncertainty == F64.infinity() { infinite += 1 }
  }

  expect infinite > 0
}

test "an uncertainty is found even if the rate's square doesn't fit in a float" {
  dead_time = each(1e-200, 1e200)
  estimate = Detector.non_paralyzable(dead_time, dead_time / 100.0).true_rate(0.5 / dead_time)
  expect is_close(estimate.uncertainty, 0.01 / dead_time, 1e-14)
}

// ## Lists
// rounding.tests has the tests of halves.

test "tallies are corrected in order, to the nearest whole number" {
  // The exact corrections are 111.1, 0, 1000, 1.001, 428.6 and 111.1.
  corrected = Detector.non_paralyzable(1e-4).true_tallies([100, 0, 500, 1, 300, 100], 0.1)
  expect corrected == [111, 0, 1000, 1, 429, 111]
  expect Detector.non_paralyzable(1e-4).true_tallies([], 0.1).is_empty()
}

test "each corrected tally is its true rate times the interval" (percent: u8, tallies: List<u16>) {
  fraction = F64(percent % 101) / 100.0
  detector = Detector.hybrid(1e-6, 0.0, fraction).assume_low_branch()
  corrected = detector.true_tallies(tallies.map(tally => Int(tally)), 0.2)
  expect corrected.size == tallies.size
  for i, tally in tallies {
    exact = detector.true_rate(F64(tally) / 0.2).rate * 0.2
    expect F64(corrected[i]).is_near(exact, 0.5 + 1e-9)
  }
}

test "a tally that no float can hold keeps every count" {
  tallies: List<Int> = [(1 << 53) + 1, Int.max_value()]
  detector = Detector.hybrid(each(0.0, 1e-40), 0.0, each(0.0, 0.5))
  expect detector.true_tallies(tallies, 1.0) == tallies
}

test "the first tally that's refused fails the list, and is named" {
  detector = Detector.hybrid(1e-3, 1e-5, 0.5)
  expect detector.true_tallies([5, 411, 412, -1], 1.0) fails RefusedTally {
    index: 2,
    reason: :above_maximum(_),
  }

  expect detector.true_tallies([5, -1, 412], 1.0) fails RefusedTally {
    index: 1,
    reason: :negative_tally(-1),
  }
}

test "an interval that isn't finite and above 0 is refused" {
  interval = each(not_amounts + [0.0, -0.0])
  expect Detector.non_paralyzable(1e-6).true_tallies([1], interval) fails Refusal.invalid_interval(
    _
  )
}

// ## Results that are too large

test "a true rate that overflows is refused" {
  expect Detector.non_paralyzable(9e-309).true_rate(1e308) fails :too_large
}

test "a true rate is refused as too large only if it doesn't fit" {
  detector = Detector.hybrid(each(0.0, 1e-320, 1e-310, 4e-309), 0.0, each(0.0, 0.5, 1.0))
  for step in 0..=100 {
    expect_inverted(detector.assume_low_branch(), F64.max_value() * (F64(step) / 100.0))
  }
}

test "a tally whose rate or correction overflows is refused" {
  (dead_time, interval) = each((1e-20, 1.0), (1e-19, 1.0), (0.0, 1e-300))
  expect Detector.non_paralyzable(dead_time)
    .true_tallies([Int.max_value()], interval) fails RefusedTally { index: 0, reason: :too_large }
}

test "a corrected tally is accepted right up to the largest Int" {
  // Each of these loses 3 events, since a tiny loss is about tally * dead time / interval.
  largest = Int.max_value()
  detector = Detector.hybrid(3.0 / F64(largest), 0.0, each(0.0, 0.5))
  expect detector.true_tallies([largest - 3], F64(largest)) == [largest]
  expect detector.true_tallies([largest - 2], F64(largest)) fails RefusedTally {
    index: 0,
    reason: :too_large,
  }
}

// ## Messages

test "each model names the argument that's impossible, with its value" {
  bad_time = "the dead time must be finite and not negative, but is -2"
  expect message(() => Detector.non_paralyzable(-2.0, 1.0)) == bad_time
  expect message(() => Detector.paralyzable(-2.0, 1.0)) == bad_time
  expect message(() => Detector.hybrid(-2.0, 1.0, 0.5)) == bad_time

  bad_uncertainty = "the dead time's uncertainty must be finite and not negative, but is -3"
  expect message(() => Detector.non_paralyzable(1.0, -3.0)) == bad_uncertainty
  expect message(() => Detector.paralyzable(1.0, -3.0)) == bad_uncertainty
  expect message(() => Detector.hybrid(1.0, -3.0, 0.5)) == bad_uncertainty

  bad_fraction = "the paralyzable fraction must be from 0 to 1, but is 4"
  expect message(() => Detector.hybrid(1.0, 0.0, 4.0)) == bad_fraction
}

test "a refusal for the maximum gives the real one as a rate, even for a saturated reading" {
  detector = Detector.non_paralyzable(0.25)
  refusal = "no true rate gives this reading: the model's maximum rate is 4 counts per unit of time"
  expect message(() => detector.true_rate(each(4.0.nextafter(0.0), 4.0, 5.0, 6.0))) == refusal

  (first, second, length) = each((0, 8, 2.0), (0, 9, 2.0), (1, 3, 0.5))
  expect message(() => detector.true_tallies([first, second], length))
    == "the tally at index 1 was refused: {refusal}"
}

// Returns the figure that a message gives as the maximum, in counts per unit of time.
fn stated_maximum_rate(text: Str) -> F64? {
  rest = try text.cut_text("maximum rate is ").1
  (try rest.strip_suffix(" counts per unit of time")).to_float()
}

test "any refusal for the maximum states a rate that the reading reached" (
  percent: u8,
  extra: u16,
) {
  detector =
    Detector.hybrid(each(1e-7, 1e-4, 3.0), 0.0, F64(percent % 101) / 100.0).assume_low_branch()
  length = each(1e-6, 0.1, 60.0)
  most = (detector.max_measured_rate() * length).ceil().to_int() else panic("the tally is small")
  tally = most + 1 + extra
  measured = F64(tally) / length

  [:refused(reason)] =
    detector.true_run([Interval { tally, length }]).entries else panic("the interval was corrected")
  text = each(
    message(() => detector.true_rate(measured)),
    message(() => detector.true_tallies([0, tally], length)),
    "{reason}",
  )

  expect stated_maximum_rate(text) is some(rate)
    and rate == detector.max_measured_rate()
    and rate < measured
}

test "the other refusals say what was wrong" {
  detector = Detector.non_paralyzable(0.0)
  expect message(() => detector.true_rate(-2.0))
    == "a measured rate must be finite and not negative, but is -2"
  expect message(() => detector.true_tallies([1], -3.0))
    == "the interval must be finite and above 0, but is -3"
  expect message(() => detector.true_tallies([-4], 1.0))
    == "the tally at index 0 was refused: a tally can't be negative, but is -4"
  expect message(() => detector.true_tallies([9], 1e-308))
    == "the tally at index 0 was refused: the result is too large to represent"
}
