calibration.stet
pub type InvalidLine = | malformed_part(Text) | unknown_name(Text) | repeated_name(Text) | missing_dead_time | missing_fraction
InvalidLine is Shown
pub fn to_line(detector: Detector) -> Text
pub fn from_line(line: Str) -> Detector fails InvalidLine | InvalidDetector
deadtime.stet
pub type InvalidDetector = dead_time(F64) | dead_time_uncertainty(F64) | paralyzable_fraction(F64)
InvalidDetector is Shown
pub type Refusal =
  | two_valued
  | invalid_rate(F64)
  | invalid_interval(F64)
  | negative_tally(Int)
  | above_maximum(F64)
  | too_large
Refusal is Shown
pub data RefusedTally { index: Size, reason: Refusal }
RefusedTally is Shown
pub data Estimate { rate: F64, uncertainty: F64 }
pub type Detector {
  pub readonly dead_time: F64,
  pub readonly dead_time_uncertainty: F64,
  pub readonly paralyzable_fraction: F64,
  pub readonly is_low_branch_assumed: Bool,
}
pub fn Detector.non_paralyzable(dead_time: F64, dead_time_uncertainty: F64 = 0.0) -> Detector fails InvalidDetector
pub fn Detector.paralyzable(dead_time: F64, dead_time_uncertainty: F64 = 0.0) -> Detector fails InvalidDetector
pub fn Detector.hybrid(dead_time: F64, dead_time_uncertainty: F64, paralyzable_fraction: F64) -> Detector fails InvalidDetector
pub restricted fn Detector.assume_low_branch(self) -> Detector weakens "A source strong enough to paralyze the detector is reported as a weak one."
pub fn Detector.max_measured_rate(self) -> F64
pub fn Detector.true_rate(self, measured: F64) -> Estimate fails Refusal
pub fn Detector.true_tallies(self, tallies: [Int], interval: F64) -> List<Int> fails Refusal | RefusedTally
run.stet (part of deadtime)
pub data Interval { tally: Int, length: F64 }
pub data Uncertainty { dead_time: F64, counting: F64, combined: F64 }
pub data Correction { tally: Int, rate: F64, uncertainty: Uncertainty }
pub type Entry = corrected(Correction) | refused(Refusal)
pub data Summary {
  measured_total: Int,
  corrected_total: Int,
  length: F64,
  mean_rate: F64,
  uncertainty: Uncertainty,
  left_out: Size,
}
pub data Run { entries: List<Entry>, summary: Summary? }
pub fn Detector.true_run(self, intervals: [Interval]) -> Run fails Refusal
