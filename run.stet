// Corrects a whole counting run, whose intervals can differ in length and be refused one by one.
//
// `solve_interval` solves or refuses each interval, `next_entry` rounds it, and `summarize` adds up
// the entries. The terms that their claims use are at the end.

part of deadtime

// What was counted in one interval of a run. The length is real time, dead time included.
pub data Interval { tally: Int, length: F64 }

// A rate's uncertainty from the dead time's, its uncertainty from counting statistics, and the root
// of their squares' sum. Each is to first order, and may be infinite at the maximum.
pub data Uncertainty { dead_time: F64, counting: F64, combined: F64 }

// An interval's corrected tally, and the true rate for its measured rate.
pub data Correction { tally: Int, rate: F64, uncertainty: Uncertainty }

pub type Entry = corrected(Correction) | refused(Refusal)

// The totals of a run's corrected entries. They're biased low if the intervals that were left out
// were the busiest.
pub data Summary {
  measured_total: Int,
  corrected_total: Int,
  length: F64,
  mean_rate: F64,  // This comes from the exact corrections, and not from the rounded total.
  uncertainty: Uncertainty,  // This is the mean rate's.
  left_out: Size,
}

// There's an entry for each interval, in the same order, and a summary if any was corrected.
pub data Run { entries: List<Entry>, summary: Summary? }

// Corrects each interval of a run. One that can't be corrected gets a refused entry, and changes no
// other. A total that doesn't fit fails the whole run.
//
// Remainders are carried, so the corrected tallies so far add up to less than 0.5 below the
// corrections so far, as floats give them, and at most 0.5003 above. That becomes 0.751 above if an
// interval's strain, its lost events times true rate / measured rate, is over 10^11.
pub fn Detector.true_run(self, intervals: [Interval]) -> Run fails Refusal uses nothing {
  claim @is_two_valued() == (fails Refusal.two_valued)
  claim if not @is_two_valued() { succeeds or fails Refusal.too_large }
  claim if succeeds { result.entries.size == intervals.size }
  claim if succeeds {
    every i, interval in intervals { @is_entry_for(interval, result.entries[i]) }
  }

  claim if succeeds { is_summary_of(intervals, result.entries, result.summary) }

  // Rounding keeps to its bounds at every point in the run. rounding.stet gives their reasons.
  spec is_usual = every interval in intervals { not @is_extreme(interval) }
  spec excess = if is_usual { usual_excess } else { extreme_excess }
  claim if succeeds {
    every end in 0..=intervals.size {
      is_rounding_error(@parts_owed(intervals[..end], result.entries[..end]), excess)
    }
  }

  @check_branch()

  var entries = List<Entry>(), carry = Carry.new()
  for at, interval in intervals {
    invariant entries.size == at
    invariant carry.remainder == @parts_owed(intervals[..at], entries)

    // The carry keeps each new remainder in bounds, and earlier entries never change.
    invariant every end in 0..=at {
      is_rounding_error(@parts_owed(intervals[..end], entries[..end]), excess)
    }

    entries.push(@next_entry(interval, edit carry))
  }

  summary = summarize(intervals, entries, carry.owed())
  Run { entries, summary }
}

// What an interval gives by itself, before any rounding. The loss is the number of events lost for
// each one counted.
type Solution { loss: F64, estimate: Estimate }

// Refuses what the list call would, and also a true rate that doesn't fit.
fn Detector.solve_interval(self, interval: Interval) -> Solution fails Refusal {
  proved require not @is_two_valued()

  // These two are for the carry, which takes no negative amount, and keeps a tally of 0 at 0.
  claim if succeeds {
    result.loss >= 0.0 and F64(interval.tally) * result.loss >= 0.0
  }

  claim if succeeds and interval.tally == 0 { F64(interval.tally) * result.loss == 0.0 }

  // `exact_parts` takes its loss from here, and this ties that loss to the entry's true rate.
  spec shown = F64(interval.tally) / interval.length
  claim if succeeds { result.estimate.rate == shown + shown * result.loss }

  // The rest are for `next_entry`'s claim of `is_entry_for`. The first covers a refused entry, and
  // the others each give a piece of a corrected one.
  claim if fails reason { @is_entry_for(interval, :refused(reason)) }
  claim if succeeds {
    0.0 < interval.length < F64.infinity() and interval.tally >= 0
  }

  claim if succeeds { not @cannot_show(shown) }
  claim if succeeds { @true_tally(interval.tally, interval.length) returns _ }
  claim if succeeds {
    @true_rate(shown) returns estimate and identical(estimate, result.estimate)
  }

  check_length(interval.length)
  measured = measured_rate(interval.tally, interval.length)
  loss = @loss_at_reading(measured)

  // A tally that's too large by itself is refused here, so that it doesn't fail the whole run.
  if rounding.rounded_tally(interval.tally, loss) is none { fail :too_large }
  Solution { loss, estimate: @estimate_at(measured, loss) }
}

// Rounds an interval's solution with the carry, and gives it its error bars. Fails only if the
// run's total is too large.
fn Detector.next_entry(self, interval: Interval, edit carry: Carry) -> Entry fails Refusal {
  proved require not @is_two_valued()
  claim if succeeds { @is_entry_for(interval, result) } else { fails Refusal.too_large }
  claim if succeeds {
    carry.remainder == old carry.remainder + @exact_parts(interval) - parts_in_whole(result.tally())
  }

  claim if not @is_extreme(interval) and is_rounding_error(old carry.remainder, usual_excess) {
    is_rounding_error(carry.remainder, usual_excess)
  }

  Solution { loss, estimate } = @solve_interval(interval) catch reason { return :refused(reason) }

  // This tally fits by itself, so if the carry makes it overflow, the run's total does too.
  tally = carry.rounded_tally(interval.tally, loss) else fail :too_large
  uncertainty = uncertainty_of(estimate.uncertainty, @counting_uncertainty(interval, loss))
  :corrected(Correction { tally, rate: estimate.rate, uncertainty })
}

// Returns the true rate's uncertainty from counting statistics. That's the measured rate's standard
// deviation, times the slope of the true rate against it. The true rate is measured * (1 + loss),
// and the loss depends on measured * dead time.
fn Detector.counting_uncertainty(self, interval: Interval, loss: F64) -> F64 {
  reading = F64(interval.tally) / interval.length * @dead_time
  variance = F64(interval.tally) * curve.fano_factor(reading * (1.0 + loss), @paralyzable_fraction)
  slope = 1.0 + loss + reading * curve.loss_slope(reading, loss, @paralyzable_fraction)

  // Dividing first could give 0 times infinity.
  variance.sqrt() * slope / interval.length
}

fn uncertainty_of(dead_time: F64, counting: F64) -> Uncertainty {
  Uncertainty { dead_time, counting, combined: dead_time.hypot(counting) }
}

// Returns the summary of the corrected entries, or none if there aren't any. The remainder is what
// the exact corrections add up to, less the corrected tallies.
fn summarize(intervals: [Interval], entries: [Entry], remainder: F64) -> Summary? fails Refusal {
  proved require entries.size == intervals.size
  claim if succeeds { is_summary_of(intervals, entries, result) } else { fails Refusal.too_large }

  left_out = entries.count(entry => entry is :refused(_))
  if left_out == entries.size { return none }

  // The uncertainties are added in counts, whose squares fit in a float whatever the unit of time.
  var measured_total = 0, corrected_total = 0, lengths = ExactSum.new()
  var from_dead_time = 0.0, counting_variance = 0.0
  for i, interval in intervals {
    :corrected(correction) = entries[i] else continue
    measured_total = measured_total.checked_add(interval.tally) else fail :too_large
    corrected_total = corrected_total.checked_add(correction.tally) else fail :too_large
    lengths.add(interval.length)
    from_dead_time += correction.uncertainty.dead_time * interval.length
    from_counting = correction.uncertainty.counting * interval.length
    counting_variance += from_counting * from_counting
  }

  length = lengths.value()
  mean_rate = (F64(corrected_total) + remainder) / length
  if not (length.is_finite() and mean_rate.is_finite()) { fail :too_large }
  uncertainty = uncertainty_of(from_dead_time / length, counting_variance.sqrt() / length)
  Summary { measured_total, corrected_total, length, mean_rate, uncertainty, left_out }
}

// ## Terms for the claims

// Whether the entry agrees with what the list call and the rate call give for its interval alone.
spec fn Detector.is_entry_for(self, interval: Interval, entry: Entry) -> Bool {
  opaque

  Interval { tally, length } = interval
  if @is_two_valued() { return false }
  if not (0.0 < length < F64.infinity()) { return entry is :refused(:invalid_interval(_)) }
  match entry {
    :refused(reason) => @is_true_reason(reason, tally, length)
      and not (@true_tally(tally, length) returns _ and @true_rate(F64(tally) / length) returns _)
    :corrected(correction) => correction.tally >= tally >= 0
      and (tally > 0 or correction.tally == 0)
      and not @cannot_show(F64(tally) / length)
      and @true_tally(tally, length) returns _
      and @true_rate(F64(tally) / length) returns estimate
      and identical(correction.rate, estimate.rate)
      and identical(correction.uncertainty.dead_time, estimate.uncertainty)
  }
}

// An interval's exact correction, in parts of a count. It's 0 if the interval is refused.
spec fn Detector.exact_parts(self, interval: Interval) -> Int {
  opaque

  if not @is_two_valued() and @solve_interval(interval) returns Solution { loss, .. } {
    parts_in_whole(interval.tally) + parts_in(F64(interval.tally) * loss)
  } else {
    0
  }
}

// The exact corrections less the corrected tallies, in parts of a count.
spec fn Detector.parts_owed(self, intervals: [Interval], entries: [Entry]) -> Int {
  @exact_total(intervals) - parts_in_whole(entries.sum(entry => entry.tally()))
}

spec fn Detector.exact_total(self, intervals: [Interval]) -> Int {
  last = intervals.last() else return 0
  @exact_total(intervals[..intervals.size - 1]) + @exact_parts(last)
}

spec fn Detector.is_extreme(self, interval: Interval) -> Bool {
  opaque

  not @is_two_valued()
    and @solve_interval(interval) returns Solution { loss, .. }
    and strain_of(F64(interval.tally) * loss, loss) > usual_strain
}

spec fn Entry.tally(self) -> Int {
  if self is :corrected(correction) { correction.tally } else { 0 }
}

// Whether the summary's whole numbers cover just the corrected entries.
spec fn is_summary_of(intervals: [Interval], entries: [Entry], summary: Summary?) -> Bool {
  if entries.size != intervals.size { return false }
  totals = summary else return every entry in entries { entry is :refused(_) }
  totals.left_out == entries.count(entry => entry is :refused(_))
    and totals.left_out < entries.size
    and totals.corrected_total == entries.sum(entry => entry.tally())
    and totals.measured_total
      == range_list(0, entries.size)
        .sum(i => if entries[i] is :corrected(_) { intervals[i].tally } else { 0 })
    and totals.length.is_finite()
    and totals.mean_rate.is_finite()
}
