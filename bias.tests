// Checks what README.md says of how high a run's total comes out.
import random
import ./deadtime { Detector, Interval, Summary }
import ./helpers { is_close, summary_of }

const readme: Str = embed "README.md"

// The columns of README.md's table of factors, which are readings as percents of the maximum.
const percents = [50, 80, 90, 95]

// Its rows, each with its paralyzable fraction.
const models = [("Non-paralyzable", 0.0), ("Hybrid, with f = 0.3", 0.3), ("Paralyzable", 1.0)]

fn stated_factor(model: Str, percent: Int) -> F64 {
  column = readme_row("Reading").find("{percent}%") else panic("README.md has no {percent}%")
  readme_row(model)[column].to_float() else panic("a factor is a number")
}

fn readme_row(title: Str) -> List<Text> {
  row = readme.lines().first_where(line => line.trim().starts_with("| {title}"))
    else panic("README.md has no row for {title}")
  row.split('|').map(cell => copy cell.trim())
}

// Returns what a detector counts in each interval, event by event, from a steady Poisson source.
fn simulated(detector: Detector, true_rate: F64, length: F64, count: Size) -> List<Interval> {
  paralyzable_time = detector.paralyzable_fraction * detector.dead_time
  fixed_time = detector.dead_time - paralyzable_time
  var rng = random.new(1), intervals = List.filled(count, Interval { tally: 0, length })
  var now = 0.0, live_from = 0.0, paralyzed_until = 0.0
  loop {
    now -= (1.0 - rng.float()).ln() / true_rate
    at = (now / length).to_int() else panic("the run is short")
    if at >= count { return intervals }

    // An event that gets past the fixed dead time starts both parts again, counted or not.
    if now < live_from { continue }
    if now >= paralyzed_until { intervals[at].tally += 1 }
    live_from = now + fixed_time
    paralyzed_until = live_from + paralyzable_time
  }
}

// Returns two intervals whose tallies have the mean and the variance that a steady source gives.
// To first order, those are all that the total depends on.
fn scattered(detector: Detector, measured: F64, length: F64) -> List<Interval> {
  deviation = measured_deviation(detector, measured, length)
  [measured - deviation, measured + deviation].map(rate => Interval {
    tally: (rate * length).round().to_int() else panic("the tally is small"),
    length,
  })
}

// This is README.md's formula for a tally's variance.
fn measured_deviation(detector: Detector, measured: F64, length: F64) -> F64 {
  f = detector.paralyzable_fraction
  load = detector.true_rate(measured).rate * detector.dead_time
  fano = 1.0
    - 2.0 * f * measured * detector.dead_time
    - (-f * load).exp() * (1.0 - 1.0 / (1.0 + (1.0 - f) * load).powi(2))
  (measured * fano / length).sqrt()
}

// Returns the summary of a run that must have no interval left out.
fn full_summary(detector: Detector, intervals: [Interval]) -> Summary {
  summary = summary_of(detector.true_run(intervals))
  expect summary.left_out == 0
  summary
}

// Returns how high the run's total is, as a share of what it would be with its intervals merged.
// Both have the same counts, so this is far less noisy than comparing with the source's rate.
fn excess(detector: Detector, intervals: [Interval]) -> F64 {
  apart = full_summary(detector, intervals)
  merged = full_summary(detector, [Interval { tally: apart.measured_total, length: apart.length }])
  apart.mean_rate / merged.mean_rate - 1.0
}

// A simulation of this many intervals finds the excess to about 3%.
const interval_count = 3000

test "a busy paralyzable detector's total is as high as README.md says" {
  detector = Detector.paralyzable(1e-6).assume_low_branch()
  intervals = simulated(detector, 500_000.0, 1e-3, interval_count)
  expect is_close(excess(detector, intervals), 0.0039, 0.1)
  expect readme.contains("about 0.39% high")
}

test "a simulated detector's total is high by README.md's factor, under every model" {
  (model, fraction) = each(models)
  percent = each(50, 80)
  detector = Detector.hybrid(1e-6, 0.0, fraction).assume_low_branch()
  source = detector.true_rate(detector.max_measured_rate() * F64(percent) / 100.0).rate
  intervals = simulated(detector, source, 1e-3, interval_count)
  expect is_close(excess(detector, intervals), stated_factor(model, percent) * 0.001, 0.1)
}

// Returns a total's excess at this reading, in units of the dead time over an interval's length.
fn factor_at(percent: Int, fraction: F64, dead_time: F64, length: F64) -> F64 {
  detector = Detector.hybrid(dead_time, 0.0, fraction).assume_low_branch()
  measured = detector.max_measured_rate() * F64(percent) / 100.0
  excess(detector, scattered(detector, measured, length)) / (dead_time / length)
}

test "every factor in README.md's table is right, whatever the times" {
  (model, fraction) = each(models)
  percent = each(percents)
  dead_time = each(1e-9, 1e-6, 0.25)
  factor = factor_at(percent, fraction, dead_time, dead_time * each(1e7, 1e9))
  expect is_close(factor, stated_factor(model, percent), 0.03)
}

test "a non-paralyzable detector's factor is 1 at any reading" {
  expect is_close(factor_at(each(1..100), 0.0, 1e-6, 1000.0), 1.0, 0.01)
}

test "any hybrid's factor is between the other two models'" (thousandths: u16) {
  percent = each(percents)
  factor = factor_at(percent, F64(thousandths % 1001) / 1000.0, 1e-6, 1000.0)
  expect 0.99 <= factor <= 1.03 * stated_factor("Paralyzable", percent)
}
