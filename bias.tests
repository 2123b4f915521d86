// Checks what README.md says of how high a run's total comes out.
import random
import ./deadtime { Detector, Interval, Summary }

const readme: Str = embed "README.md"

// Returns what a detector counts in each interval, event by event, from a steady Poisson source.
fn simulated(detector: Detector, true_rate: F64, length: F64, count: Size) -> List<Interval> {
  paralyzable_time = detector.paralyzable_fraction * detector.dead_time
  fixed_time = detector.dead_time - paralyzable_time
  var rng = random.new(1), intervals = List.filled(count, Interval { tally: 0, length })
  var now = 0.0, live_from = 0.0, paralyzed_until = 0.0
  loop {
    now -= (1.0 - rng.float()).ln() / true_rate
    at = (now / length).to_int() else panic("the run is short")
    if at >= count { return intervals }

    // An event that gets past the fixed dead time starts both parts again, counted or not.
    if now < live_from { continue }
    if now >= paralyzed_until { intervals[at].tally += 1 }
    live_from = now + fixed_time
    paralyzed_until = live_from + paralyzable_time
  }
}

fn summary_of(detector: Detector, intervals: [Interval]) -> Summary {
  summary = detector.true_run(intervals).summary else panic("the run has no summary")
  expect summary.left_out == 0
  summary
}

// Returns how high the run's total is, as a share of what it would be with its intervals merged.
// Both have the same counts, so this is far less noisy than comparing with the source's rate.
fn excess(detector: Detector, intervals: [Interval]) -> F64 {
  apart = summary_of(detector, intervals)
  merged = summary_of(detector, [Interval { tally: apart.measured_total, length: apart.length }])
  apart.mean_rate / merged.mean_rate - 1.0
}

fn is_about(actual: F64, stated: F64) -> Bool { (actual / stated - 1.0).abs() <= 0.1 }

test "a busy paralyzable detector's total is as high as README.md says" {
  detector = Detector.paralyzable(1e-6).assume_low_branch()
  expect is_about(excess(detector, simulated(detector, 500_000.0, 1e-3, 3000)), 0.0039)
  expect readme.contains("about 0.39% high")
}
