// Recovers the true rate of events from the lower rate that a counting detector shows.
//
// Times are in seconds and rates in events per second, or in any other unit and its inverse.

pub module

must only panic explicitly

// The argument that can't describe a detector, with the value that was given.
pub type InvalidDetector = dead_time(F64)

InvalidDetector is Shown {
  fn text(self) -> Text {
    match self {
      :dead_time(value) => "the dead time must be finite and not negative, but is {value}"
    }
  }
}

// Why a reading wasn't corrected.
pub type Refusal =
  | invalid_rate(F64)
  | above_maximum(F64)  // This holds the detector's maximum.
  | too_large

Refusal is Shown {
  fn text(self) -> Text {
    match self {
      :invalid_rate(rate) => "a measured rate must be finite and not negative, but is {rate}"
      :above_maximum(maximum) => "no true rate gives this reading: the model's maximum is {maximum}"
      :too_large => "the result is too large to represent"
    }
  }
}

pub type Detector { pub readonly dead_time: F64 }
  claim is_amount(@dead_time)

// A detector that ignores the events that arrive while it's dead.
pub fn Detector.non_paralyzable(dead_time: F64) -> Detector fails InvalidDetector {
  claim succeeds == (dead_time.is_finite() and dead_time >= 0.0)
  claim if succeeds { result.dead_time == dead_time }

  if not is_amount(dead_time) { fail :dead_time(dead_time) }
  Detector { dead_time }
}

// Returns the rate that no reading can exceed. A non-paralyzable detector only approaches it.
pub fn Detector.max_measured_rate(self) -> F64 uses nothing {
  // Dividing by -0.0 would give a negative maximum.
  if @dead_time == 0.0 { F64.infinity() } else { 1.0 / @dead_time }
}

// Returns the true rate at which this detector shows `measured`.
pub fn Detector.true_rate(self, measured: F64) -> F64 fails Refusal uses nothing {
  claim if succeeds { 0.0 <= measured <= @max_measured_rate() }
  claim if succeeds { result.is_finite() and result >= measured }

  if not is_amount(measured) { fail :invalid_rate(measured) }
  rate = measured + measured * @loss_at_reading(measured)
  if not rate.is_finite() { fail :too_large }
  rate
}

// Returns how many events were lost for each one that was counted.
fn Detector.loss_at_reading(self, measured: F64) -> F64 fails Refusal {
  proved require is_amount(measured)
  claim if succeeds { result >= 0.0 }

  maximum = @max_measured_rate()
  reading = measured * @dead_time

  // Only an infinite rate would reach the maximum. The two tests can differ by a rounding.
  if measured >= maximum or reading >= 1.0 { fail :above_maximum(maximum) }
  reading / (1.0 - reading)
}

fn is_amount(value: F64) -> Bool { value.is_finite() and value >= 0.0 }
