// Corrects a whole counting run, whose intervals can differ in length and be refused one by one.

part of deadtime

// What was counted in one interval of a run. The length is real time, dead time included.
pub data Interval { tally: Int, length: F64 }

// A rate's uncertainty from the dead time's, its uncertainty from counting statistics, and the root
// of their squares' sum. Each is to first order, and may be infinite at the maximum.
pub data Uncertainty { dead_time: F64, counting: F64, combined: F64 }

fn uncertainty_of(dead_time: F64, counting: F64) -> Uncertainty {
  Uncertainty { dead_time, counting, combined: dead_time.hypot(counting) }
}

// An interval's corrected tally, and the true rate for its measured rate.
pub data Correction { tally: Int, rate: F64, uncertainty: Uncertainty }

pub type Entry = corrected(Correction) | refused(Refusal)

// There's an entry for each interval, in the same order.
pub data Run { entries: List<Entry> }

// Corrects each interval of a run. One that can't be corrected gets a refused entry, and changes no
// other. Remainders are carried, so the corrected tallies so far always add up to the whole number
// nearest to the exact corrections so far.
pub fn Detector.true_run(self, intervals: [Interval]) -> Run fails Refusal uses nothing {
  @check_branch()

  var entries = List<Entry>(), carry = Carry.new()
  for interval in intervals {
    (loss, estimate) = @solve_interval(interval) catch reason {
      entries.push(:refused(reason))
      continue
    }

    // This tally fits by itself, so if the carry makes it overflow, the run's total does too.
    lost = F64(interval.tally) * loss
    added = carry.round(lost, half_allowance(lost, loss)) else fail :too_large
    tally = interval.tally.checked_add(added) else fail :too_large
    uncertainty = uncertainty_of(estimate.uncertainty, @counting_uncertainty(interval, loss))
    entries.push(:corrected(Correction { tally, rate: estimate.rate, uncertainty }))
  }

  Run { entries }
}

// Returns an interval's loss and true rate. It refuses what the list call would, and also a true
// rate that doesn't fit.
fn Detector.solve_interval(self, interval: Interval) -> (F64, Estimate) fails Refusal {
  proved require not @is_two_valued()
  claim if succeeds { result.0 >= 0.0 and F64(interval.tally) * result.0 >= 0.0 }

  check_interval(interval.length)
  measured = measured_rate(interval.tally, interval.length)
  loss = @loss_at_reading(measured)
  _ = rounded_tally(interval.tally, loss)
  (loss, @estimate_at(measured, loss))
}

// The measured rate's standard deviation, times the slope of the true rate against it. The true
// rate is measured * (1 + loss), and the loss depends on measured * dead time.
fn Detector.counting_uncertainty(self, interval: Interval, loss: F64) -> F64 {
  reading = F64(interval.tally) / interval.length * @dead_time
  variance = F64(interval.tally) * curve.fano_factor(reading * (1.0 + loss), @paralyzable_fraction)
  slope = 1.0 + loss + reading * curve.loss_slope(reading, loss, @paralyzable_fraction)

  // Dividing first could give 0 times infinity.
  variance.sqrt() * slope / interval.length
}
