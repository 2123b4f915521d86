// Helpers that several test files share.
import ./deadtime { Run, Summary }

// Whether the actual value is within this share of the expected one.
pub fn is_close(actual: F64, expected: F64, share: F64) -> Bool {
  actual.is_near(expected, expected.abs() * share)
}

// Returns the whole number nearest to a fraction, with halves going up.
pub fn nearest(numerator: Int, denominator: Int) -> Int {
  (2 * numerator + denominator) / (2 * denominator)
}

// Returns the message that a call fails with.
pub fn message<T, E: Shown>(call: fn() -> T fails E) -> Text {
  _ = call() catch failure { return "{failure}" }
  "the call succeeded"
}

// Returns the tallies of the entries that were corrected.
pub fn tallies_of(run: Run) -> List<Int> {
  run.entries.filter_map(entry => match entry {
    :corrected(correction) => some(correction.tally)
    :refused(_) => none
  })
}

pub fn summary_of(run: Run) -> Summary { run.summary else panic("the run has no summary") }
