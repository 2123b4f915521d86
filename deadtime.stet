// Recovers the true rate of events from the lower rate that a counting detector shows.
//
// Times are in seconds and rates in events per second, or in any other unit and its inverse.

pub module

part run

import math { ExactSum }
import ./curve
import ./rounding {
  Carry, extreme_excess, is_rounding_error, parts_in, parts_in_whole, strain_of, usual_excess,
  usual_strain,
}

must only panic explicitly

// The solver has one caller, which can't be given a detector that's still two-valued.
claim never uses curve.low_branch_loss except [Detector.loss_at_reading]

// A reading of 1 is saturated: it leaves no live time, so no true rate gives it. But 10 counts in
// 1e-5 with a dead time of 1e-6 come to just under 1 in floats, and would be corrected to 9e16.
const saturated_reading = 1.0 - rounding.reading_error

// The argument that can't describe a detector, with the value that was given.
pub type InvalidDetector = dead_time(F64) | dead_time_uncertainty(F64) | paralyzable_fraction(F64)

InvalidDetector is Shown {
  fn text(self) -> Text {
    match self {
      :dead_time(value) => "the dead time must be finite and not negative, but is {value}"
      :dead_time_uncertainty(value) =>
        "the dead time's uncertainty must be finite and not negative, but is {value}"
      :paralyzable_fraction(value) => "the paralyzable fraction must be from 0 to 1, but is {value}"
    }
  }
}

// Why a reading wasn't corrected.
pub type Refusal =
  | two_valued
  | invalid_rate(F64)
  | invalid_interval(F64)
  | negative_tally(Int)
  | above_maximum(F64)  // This holds the detector's maximum.
  | too_large

Refusal is Shown {
  fn text(self) -> Text {
    match self {
      :two_valued => "a paralyzable detector gives the same reading at two true rates"
      :invalid_rate(rate) => "a measured rate must be finite and not negative, but is {rate}"
      :invalid_interval(interval) => "the interval must be finite and above 0, but is {interval}"
      :negative_tally(tally) => "a tally can't be negative, but is {tally}"
      :above_maximum(maximum) => "no true rate gives this reading: "
        + "the model's maximum rate is {maximum} counts per unit of time"
      :too_large => "the result is too large to represent"
    }
  }
}

// The first tally in a list that couldn't be corrected. The index starts at 0.
pub data RefusedTally { index: Size, reason: Refusal }

RefusedTally is Shown {
  fn text(self) -> Text { "the tally at index {@index} was refused: {@reason}" }
}

// A true rate, and the uncertainty that it carries over from the dead time's, to first order. That
// leaves out counting statistics. It grows without bound toward the maximum, and may be infinite.
pub data Estimate { rate: F64, uncertainty: F64 }

pub type Detector {
  pub readonly dead_time: F64,
  pub readonly dead_time_uncertainty: F64,  // This is a time, and not a share of the dead time.
  pub readonly paralyzable_fraction: F64,   // 0 is non-paralyzable, and 1 is paralyzable.
  pub readonly is_low_branch_assumed: Bool,
}
  claim is_amount(@dead_time) and is_amount(@dead_time_uncertainty)
  claim 0.0 <= @paralyzable_fraction <= 1.0

// A detector that ignores the events that arrive while it's dead.
pub fn Detector.non_paralyzable(dead_time: F64, dead_time_uncertainty: F64 = 0.0) -> Detector
    fails InvalidDetector uses nothing {
  claim succeeds == is_possible(dead_time, dead_time_uncertainty, 0.0)
  claim if succeeds { result.is_as_given(dead_time, dead_time_uncertainty, 0.0) }

  checked_detector(dead_time, dead_time_uncertainty, 0.0)
}

// A detector whose dead time starts again with every event. It refuses to correct any reading
// unless the caller uses `assume_low_branch`.
pub fn Detector.paralyzable(dead_time: F64, dead_time_uncertainty: F64 = 0.0) -> Detector
    fails InvalidDetector uses nothing {
  claim succeeds == is_possible(dead_time, dead_time_uncertainty, 1.0)
  claim if succeeds { result.is_as_given(dead_time, dead_time_uncertainty, 1.0) }

  // This follows from `is_as_given`. It's restated so that a slip in `is_two_valued` can't hide.
  claim if succeeds { result.is_two_valued() }

  checked_detector(dead_time, dead_time_uncertainty, 1.0)
}

// A detector with a dead time of which only a fraction is paralyzable. Its readings also peak and
// then fall, and the true rate that it gives is the one below that peak. A fraction of 1 is the
// paralyzable model, and is refused like it.
pub fn Detector.hybrid(
  dead_time: F64,
  dead_time_uncertainty: F64,
  paralyzable_fraction: F64,
) -> Detector fails InvalidDetector uses nothing {
  claim succeeds == is_possible(dead_time, dead_time_uncertainty, paralyzable_fraction)
  claim if succeeds {
    result.is_as_given(dead_time, dead_time_uncertainty, paralyzable_fraction)
  }

  // This is restated on purpose, as it is in `paralyzable`.
  claim if succeeds and paralyzable_fraction == 1.0 { result.is_two_valued() }

  checked_detector(dead_time, dead_time_uncertainty, paralyzable_fraction)
}

fn checked_detector(
  dead_time: F64,
  dead_time_uncertainty: F64,
  paralyzable_fraction: F64,
) -> Detector fails InvalidDetector {
  claim succeeds == is_possible(dead_time, dead_time_uncertainty, paralyzable_fraction)

  if not is_amount(dead_time) { fail :dead_time(dead_time) }
  if not is_amount(dead_time_uncertainty) { fail :dead_time_uncertainty(dead_time_uncertainty) }
  if not (0.0 <= paralyzable_fraction <= 1.0) { fail :paralyzable_fraction(paralyzable_fraction) }
  Detector { dead_time, dead_time_uncertainty, paralyzable_fraction, is_low_branch_assumed: false }
}

spec fn is_possible(dead_time: F64, uncertainty: F64, fraction: F64) -> Bool {
  0.0 <= dead_time < F64.infinity()
    and 0.0 <= uncertainty < F64.infinity()
    and 0.0 <= fraction <= 1.0
}

// Whether the detector has just these values, and assumes nothing about the source.
spec fn Detector.is_as_given(self, dead_time: F64, uncertainty: F64, fraction: F64) -> Bool {
  @dead_time == dead_time
    and @dead_time_uncertainty == uncertainty
    and @paralyzable_fraction == fraction
    and not @is_low_branch_assumed
}

// Returns this detector, set to take the lower of the two true rates that give a paralyzable
// reading. That's right only if the true rate is at most 1 / dead time. It makes no difference to
// the other models.
pub restricted fn Detector.assume_low_branch(self) -> Detector uses nothing {
  weakens "A source strong enough to paralyze the detector is reported as a weak one."
  claim identical(result, Detector { ..self, is_low_branch_assumed: true })

  Detector { ..self, is_low_branch_assumed: true }
}

// Whether the detector is paralyzable, and nobody has chosen between its two true rates.
pub spec fn Detector.is_two_valued(self) -> Bool {
  @paralyzable_fraction == 1.0 and not @is_low_branch_assumed
}

// Returns the rate that no reading can exceed. A non-paralyzable detector only approaches it.
pub fn Detector.max_measured_rate(self) -> F64 uses nothing {
  claim if @paralyzable_fraction == 0.0 and @dead_time > 0.0 { result == 1.0 / @dead_time }
  claim if @dead_time == 0.0 { result == F64.infinity() }

  // Dividing by -0.0 would give a negative maximum.
  if @dead_time == 0.0 { return F64.infinity() }
  curve.max_reading(@paralyzable_fraction) / @dead_time
}

// Whether no true rate gives this reading, or rounding can't tell it from a saturated one.
spec fn Detector.cannot_show(self, measured: F64) -> Bool {
  not (measured <= @max_measured_rate()) or measured * @dead_time >= 1.0 - 4.0 * F64.epsilon()
}

// Whether this is a non-paralyzable detector with a realistic dead time, reading up to 99% of its
// maximum. Accuracy is only proved there.
spec fn Detector.is_in_working_range(self, measured: F64) -> Bool {
  @paralyzable_fraction == 0.0 and 1e-15 <= @dead_time <= 1e3 and measured * @dead_time <= 0.99
}

// Returns the true rate at which this detector shows `measured`.
pub fn Detector.true_rate(self, measured: F64) -> Estimate fails Refusal uses nothing {
  claim @is_two_valued() == (fails Refusal.two_valued)
  claim if not @is_two_valued() {
    if not (0.0 <= measured < F64.infinity()) {
      fails Refusal.invalid_rate(_)
    } else if @cannot_show(measured) {
      fails Refusal.above_maximum(_)
    } else {
      succeeds or fails Refusal.too_large
    }
  }

  claim if fails Refusal.above_maximum(maximum) { identical(maximum, @max_measured_rate()) }
  claim if succeeds { result.rate.is_finite() and result.rate >= measured }
  claim if succeeds and @dead_time_uncertainty == 0.0 { result.uncertainty == 0.0 }

  // These two restate the refusal on purpose, so that a slip in `cannot_show` can't let a reading
  // through. The second doesn't trust the maximum either, and only asks for some live time.
  claim if succeeds { 0.0 <= measured <= @max_measured_rate() }
  claim if succeeds { measured * @dead_time < 1.0 }

  // In the working range, a reading is never refused, and its true rate produces it again.
  // `true_tally` has the same kind of claim for tallies.
  claim if @is_in_working_range(measured) and 1e-9 <= measured <= 1e15 {
    succeeds
      and (result.rate / (1.0 + result.rate * @dead_time) - measured).abs() <= 1e-12 * measured
  }

  @check_branch()
  if not is_amount(measured) { fail :invalid_rate(measured) }
  @estimate_at(measured, @loss_at_reading(measured))
}

fn Detector.estimate_at(self, measured: F64, loss: F64) -> Estimate fails Refusal {
  rate = measured + measured * loss
  if not rate.is_finite() { fail :too_large }
  Estimate { rate, uncertainty: @rate_uncertainty(measured, loss) }
}

// Corrects the tallies of intervals whose length is `interval`, dead time included. Each result is
// rounded to the nearest whole number. One tally that's refused fails the whole list.
pub fn Detector.true_tallies(self, tallies: [Int], interval: F64) -> List<Int>
    fails Refusal | RefusedTally uses nothing {
  claim @is_two_valued() == (fails Refusal.two_valued)
  claim if not @is_two_valued() {
    if 0.0 < interval < F64.infinity() {
      succeeds or fails RefusedTally { .. }
    } else {
      fails Refusal.invalid_interval(_)
    }
  }

  // A refusal names the first tally that can't be corrected, and the reason is true of it.
  claim if fails RefusedTally { index, reason } {
    index < tallies.size
      and not (@true_tally(tallies[index], interval) returns _)
      and @is_true_reason(reason, tallies[index], interval)
      and every tally in tallies[..index] { @true_tally(tally, interval) >= tally }
  }

  claim if succeeds { result.size == tallies.size }
  claim if succeeds {
    every i, tally in tallies { result[i] == @true_tally(tally, interval) }
  }

  // These two follow from that, and are restated so that they don't rest on what `true_tally` does.
  claim if succeeds {
    every i, tally in tallies { result[i] >= tally }
  }

  claim if succeeds {
    every tally in tallies { tally >= 0 and not @cannot_show(F64(tally) / interval) }
  }

  @check_branch()
  check_length(interval)

  var corrected = List<Int>()
  for index, tally in tallies {
    corrected.push(@true_tally(tally, interval) catch reason {
      fail RefusedTally { index, reason }
    })
  }

  corrected
}

// This says nothing of `:too_large`, except that it's never given for a negative tally.
spec fn Detector.is_true_reason(self, reason: Refusal, tally: Int, length: F64) -> Bool {
  match reason {
    :negative_tally(given) => given == tally and tally < 0
    :above_maximum(maximum) =>
      @cannot_show(F64(tally) / length) and identical(maximum, @max_measured_rate())
    :too_large => tally >= 0
    else => false
  }
}

fn Detector.true_tally(self, tally: Int, length: F64) -> Int fails Refusal {
  proved require length > 0.0, not @is_two_valued()
  claim if succeeds { result >= tally }

  // In the working range, a tally is never refused, and is within 0.52 of its exact correction.
  // `true_rate` has the same kind of claim for rates.
  spec measured = F64(tally) / length
  spec reading = measured * @dead_time
  claim if @is_in_working_range(measured)
      and 1 <= tally <= 1_000_000_000
      and 1e-6 <= length <= 1e9 {
    succeeds and (F64(result - tally) - F64(tally) * (reading / (1.0 - reading))).abs() <= 0.52
  }

  loss = @loss_at_reading(measured_rate(tally, length))
  rounding.rounded_tally(tally, loss) else fail :too_large
}

fn check_length(length: F64) fails Refusal {
  if not (length.is_finite() and length > 0.0) { fail :invalid_interval(length) }
}

fn measured_rate(tally: Int, length: F64) -> F64 fails Refusal {
  if tally < 0 { fail :negative_tally(tally) }
  measured = F64(tally) / length
  if not measured.is_finite() { fail :too_large }
  measured
}

// Returns how far the true rate moves with the dead time's uncertainty, to first order. The true
// rate is measured * (1 + loss), and the loss depends on measured * dead time, so that's measured
// squared, times the loss's slope, times the dead time's uncertainty.
fn Detector.rate_uncertainty(self, measured: F64, loss: F64) -> F64 {
  // An exact dead time carries over nothing, even where the slope is infinite.
  if @dead_time_uncertainty == 0.0 { return 0.0 }
  slope = curve.loss_slope(measured * @dead_time, loss, @paralyzable_fraction)
  if not slope.is_finite() { return slope }  // The product below could round to 0 times infinity.
  measured * (slope * (measured * @dead_time_uncertainty))
}

fn Detector.check_branch(self) fails Refusal {
  if @paralyzable_fraction == 1.0 and not @is_low_branch_assumed { fail :two_valued }
}

// Returns how many events were lost for each one that was counted.
fn Detector.loss_at_reading(self, measured: F64) -> F64 fails Refusal {
  proved require is_amount(measured), not @is_two_valued()
  claim if succeeds { result >= 0.0 }

  maximum = @max_measured_rate()
  if not (measured <= maximum) { fail :above_maximum(maximum) }
  reading = measured * @dead_time

  // A maximum can itself be saturated, if the paralyzable fraction is 0 or tiny.
  if reading >= saturated_reading { fail :above_maximum(maximum) }
  if @paralyzable_fraction > 0.0 { return curve.low_branch_loss(reading, @paralyzable_fraction) }
  reading / (1.0 - reading)
}

fn is_amount(value: F64) -> Bool { value.is_finite() and value >= 0.0 }
