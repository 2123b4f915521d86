// Corrects a whole counting run, whose intervals can differ in length and be refused one by one.

part of deadtime

// What was counted in one interval of a run. The length is real time, dead time included.
pub data Interval { tally: Int, length: F64 }

// An interval's corrected tally, and the true rate for its measured rate.
pub data Correction { tally: Int, rate: F64 }

pub type Entry = corrected(Correction) | refused(Refusal)

// There's an entry for each interval, in the same order.
pub data Run { entries: List<Entry> }

// Corrects each interval of a run. One that can't be corrected gets a refused entry, and changes no
// other.
pub fn Detector.true_run(self, intervals: [Interval]) -> Run fails Refusal uses nothing {
  @check_branch()

  var entries = List<Entry>()
  for interval in intervals {
    correction = @correct_alone(interval) catch reason {
      entries.push(:refused(reason))
      continue
    }

    entries.push(:corrected(correction))
  }

  Run { entries }
}

// Corrects an interval as the list call would, and also refuses a true rate that doesn't fit.
fn Detector.correct_alone(self, interval: Interval) -> Correction fails Refusal {
  proved require not @is_two_valued()

  check_interval(interval.length)
  measured = measured_rate(interval.tally, interval.length)
  loss = @loss_at_reading(measured)
  Correction { tally: rounded_tally(interval.tally, loss), rate: @estimate_at(measured, loss).rate }
}
