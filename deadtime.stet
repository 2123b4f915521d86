// Recovers the true rate of events from the lower rate that a counting detector shows.
//
// Times are in seconds and rates in events per second, or in any other unit and its inverse.

pub module

import ./curve

must only panic explicitly

// The argument that can't describe a detector, with the value that was given.
pub type InvalidDetector = dead_time(F64) | paralyzable_fraction(F64)

InvalidDetector is Shown {
  fn text(self) -> Text {
    match self {
      :dead_time(value) => "the dead time must be finite and not negative, but is {value}"
      :paralyzable_fraction(value) => "the paralyzable fraction must be from 0 to 1, but is {value}"
    }
  }
}

// Why a reading wasn't corrected.
pub type Refusal =
  | two_valued
  | invalid_rate(F64)
  | above_maximum(F64)  // This holds the detector's maximum.
  | too_large

Refusal is Shown {
  fn text(self) -> Text {
    match self {
      :two_valued => "a paralyzable detector gives the same reading at two true rates"
      :invalid_rate(rate) => "a measured rate must be finite and not negative, but is {rate}"
      :above_maximum(maximum) => "no true rate gives this reading: the model's maximum is {maximum}"
      :too_large => "the result is too large to represent"
    }
  }
}

pub type Detector {
  pub readonly dead_time: F64,
  pub readonly paralyzable_fraction: F64,  // 0 is non-paralyzable, and 1 is paralyzable.
  pub readonly is_low_branch_assumed: Bool,
}
  claim is_amount(@dead_time) and 0.0 <= @paralyzable_fraction <= 1.0

// A detector that ignores the events that arrive while it's dead.
pub fn Detector.non_paralyzable(dead_time: F64) -> Detector fails InvalidDetector uses nothing {
  claim if succeeds {
    result.dead_time == dead_time and result.paralyzable_fraction == 0.0
  }

  checked_detector(dead_time, 0.0)
}

// A detector whose dead time starts again with every event. It refuses to correct any reading
// unless the caller uses `assume_low_branch`.
pub fn Detector.paralyzable(dead_time: F64) -> Detector fails InvalidDetector uses nothing {
  claim if succeeds { result.dead_time == dead_time and result.is_two_valued() }

  checked_detector(dead_time, 1.0)
}

// A detector with a dead time of which only a fraction is paralyzable. Its readings also peak and
// then fall, and the true rate that it gives is the one below that peak. A fraction of 1 is the
// paralyzable model, and is refused like it.
pub fn Detector.hybrid(dead_time: F64, paralyzable_fraction: F64) -> Detector fails InvalidDetector
    uses nothing {
  claim if succeeds {
    result.dead_time == dead_time and result.paralyzable_fraction == paralyzable_fraction
  }

  claim if succeeds and paralyzable_fraction == 1.0 { result.is_two_valued() }

  checked_detector(dead_time, paralyzable_fraction)
}

fn checked_detector(dead_time: F64, paralyzable_fraction: F64) -> Detector fails InvalidDetector {
  claim succeeds
    == (dead_time.is_finite() and dead_time >= 0.0 and 0.0 <= paralyzable_fraction <= 1.0)

  if not is_amount(dead_time) { fail :dead_time(dead_time) }
  if not (0.0 <= paralyzable_fraction <= 1.0) { fail :paralyzable_fraction(paralyzable_fraction) }
  Detector { dead_time, paralyzable_fraction, is_low_branch_assumed: false }
}

// Returns this detector, set to take the lower of the two true rates that give a paralyzable
// reading. That's right only if the true rate is at most 1 / dead time. It makes no difference to
// the other models.
pub restricted fn Detector.assume_low_branch(self) -> Detector uses nothing {
  weakens "A source strong enough to paralyze the detector is reported as a weak one."
  claim identical(result, Detector { ..self, is_low_branch_assumed: true })

  Detector { ..self, is_low_branch_assumed: true }
}

// Whether the detector is paralyzable, and nobody has chosen between its two true rates.
pub spec fn Detector.is_two_valued(self) -> Bool {
  @paralyzable_fraction == 1.0 and not @is_low_branch_assumed
}

// Returns the rate that no reading can exceed. A non-paralyzable detector only approaches it.
pub fn Detector.max_measured_rate(self) -> F64 uses nothing {
  // Dividing by -0.0 would give a negative maximum.
  if @dead_time == 0.0 { return F64.infinity() }
  curve.max_reading(@paralyzable_fraction) / @dead_time
}

// Returns the true rate at which this detector shows `measured`.
pub fn Detector.true_rate(self, measured: F64) -> F64 fails Refusal uses nothing {
  claim @is_two_valued() == (fails Refusal.two_valued)
  claim if succeeds { 0.0 <= measured <= @max_measured_rate() }
  claim if succeeds { result.is_finite() and result >= measured }

  @check_branch()
  if not is_amount(measured) { fail :invalid_rate(measured) }
  rate = measured + measured * @loss_at_reading(measured)
  if not rate.is_finite() { fail :too_large }
  rate
}

fn Detector.check_branch(self) fails Refusal {
  if @paralyzable_fraction == 1.0 and not @is_low_branch_assumed { fail :two_valued }
}

// Returns how many events were lost for each one that was counted.
fn Detector.loss_at_reading(self, measured: F64) -> F64 fails Refusal {
  proved require is_amount(measured), not @is_two_valued()
  claim if succeeds { result >= 0.0 }

  maximum = @max_measured_rate()
  if not (measured <= maximum) { fail :above_maximum(maximum) }
  reading = measured * @dead_time
  if @paralyzable_fraction > 0.0 { return curve.low_branch_loss(reading, @paralyzable_fraction) }

  // Here only an infinite rate would reach the maximum. The two tests can differ by a rounding.
  if measured == maximum or reading >= 1.0 { fail :above_maximum(maximum) }
  reading / (1.0 - reading)
}

fn is_amount(value: F64) -> Bool { value.is_finite() and value >= 0.0 }
