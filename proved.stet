// This file is only here for its proofs.
import ./deadtime { Detector }

// Over the range that real detectors work in, a non-paralyzable reading is never refused, and its
// true rate produces that reading again.
pub fn non_paralyzable_rate(detector: Detector, measured: F64) -> F64 {
  require detector.paralyzable_fraction == 0.0, 1e-15 <= detector.dead_time <= 1e3
  require 1e-9 <= measured <= 1e15, measured * detector.dead_time <= 0.99
  claim succeeds
  claim if succeeds {
    (result / (1.0 + result * detector.dead_time) - measured).abs() <= 1e-12 * measured
  }

  detector.true_rate(measured).rate
}
