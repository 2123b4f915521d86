import ./helpers { is_close, nearest, summary_of, tallies_of }

// Corrects a run whose intervals are written as (tally, length).
fn run_of(detector: Detector, pairs: [(Int, F64)]) -> Run {
  detector.true_run(pairs.map(((tally, length)) => Interval { tally, length }))
}

fn repeated(count: Size, tally: Int, length: F64) -> List<(Int, F64)> {
  List.filled(count, (tally, length))
}

fn Entry.correction(self) -> Correction {
  :corrected(correction) = self else panic("the entry was refused")
  correction
}

// Shows a rate with its uncertainties from the dead time, from counting and combined.
fn figures(rate: F64, uncertainty: Uncertainty, places: Int) -> Text {
  parts = [uncertainty.dead_time, uncertainty.counting, uncertainty.combined]
  "{rate.round_to(places)} ({parts.map(part => "{part.round_to(places)}").join(", ")})"
}

fn Entry.figures(self, places: Int) -> Text {
  figures(@correction().rate, @correction().uncertainty, places)
}

fn Run.summary_text(self, places: Int) -> Text {
  Summary { measured_total, corrected_total, length, mean_rate, uncertainty, left_out } =
    summary_of(self)
  mean = figures(mean_rate, uncertainty, places)
  "{measured_total} to {corrected_total} in {length} at {mean}, {left_out} left out"
}

// Checks that no uncertainty is negative or NaN.
fn expect_sound(uncertainty: Uncertainty) {
  expect 0.0 <= uncertainty.dead_time <= uncertainty.combined
  expect 0.0 <= uncertainty.counting <= uncertainty.combined
}

// ## Entries and refusals

test "a run's intervals can differ in length" {
  run = run_of(Detector.non_paralyzable(100e-6, 2e-6), [(5000, 1.0), (0, 0.5), (4000, 2.0)])
  expect tallies_of(run) == [10_000, 0, 5000]
  expect run.entries.map(entry => entry.correction().rate) == [10_000.0, 0.0, 2500.0]
  expect run.entries.map(entry => entry.figures(2))
    == ["10000 (200, 141.42, 244.95)", "0 (0, 0, 0)", "2500 (12.5, 39.53, 41.46)"]
  expect run.summary_text(2) == "9000 to 15000 in 3.5 at 4285.71 (64.29, 46.29, 79.22), 0 left out"
}

test "a refused interval keeps its place, and the rest of the run is corrected" {
  run = run_of(Detector.non_paralyzable(1e-3), [
    (20, 1.0),
    (1000, 1.0),
    (-1, 1.0),
    (5, 0.0),
    (0, 1.0),
    (20, 1.0),
  ])

  expect run.entries[1..4] == [
    :refused(:above_maximum(1000.0)),
    :refused(:negative_tally(-1)),
    :refused(:invalid_interval(0.0)),
  ]
  expect tallies_of(run) == [20, 0, 21]
  expect run.summary_text(3) == "40 to 41 in 3 at 13.605 (0, 2.151, 2.151), 3 left out"
}

test "a paralyzable detector's run needs the low-branch call, whatever is in it" {
  detector = Detector.paralyzable(each(0.0, 1e-6), 0.01e-6)
  expect run_of(detector, [(200_000, 1.0), (400_000, 1.0), (150_000, 0.5)]) fails :two_valued
  expect run_of(detector, []) fails :two_valued
  expect run_of(detector, [(-1, 0.0)]) fails :two_valued
}

test "a paralyzable detector's run is corrected after the low-branch call" {
  detector = Detector.paralyzable(1e-6, 0.01e-6).assume_low_branch()
  run = run_of(detector, [(200_000, 1.0), (400_000, 1.0), (150_000, 0.5)])
  expect tallies_of(run) == [259_171, 244_701]
  expect run.entries[0].figures(1) == "259171.1 (906.7, 605.9, 1090.5)"
  expect run.entries[2].figures(1) == "489402.2 (4690.9, 1565.2, 4945.1)"
  expect run.entries[1] is :refused(:above_maximum(maximum)) and maximum.to_fixed(1) == "367879.4"
  expect run.summary_text(1)
    == "350000 to 503872 in 1.5 at 335914.8 (2168.1, 659.8, 2266.3), 1 left out"
}

// ## One interval, against the list call and the rate call

// Checks a run of one interval against the list call and the rate call.
fn expect_same_alone(detector: Detector, tally: Int, length: F64) {
  [entry] = run_of(detector, [(tally, length)]).entries else panic("there's one entry")
  tallies = detector.true_tallies([tally], length) catch refusal {
    expected = match refusal {
      Refusal(reason) => reason
      RefusedTally(refused) => refused.reason
    }

    expect entry is :refused(reason) and "{reason}" == "{expected}"  // A reason may hold NaN.
    return
  }

  estimate = detector.true_rate(F64(tally) / length) catch :too_large {
    expect entry == :refused(:too_large)
    return
  }

  expect entry.correction().tally == tallies[0]
  expect entry.correction().rate == estimate.rate
  expect entry.correction().uncertainty.dead_time == estimate.uncertainty
  expect_sound(entry.correction().uncertainty)
}

const odd_tallies: List<Int> = [
  Int.min_value(),
  -1,
  0,
  1,
  10,
  367_879,
  999_933,
  999_999,
  (1 << 53) + 1,
  Int.max_value(),
]

const odd_lengths: List<F64> = [
  F64.nan(),
  F64.infinity(),
  -1.0,
  -0.0,
  0.0,
  5e-324,
  1e-308,
  1e-5,
  0.3,
  1.0,
  1e300,
  F64.max_value(),
]

test "a run of one odd interval gets the list call's tally or its refusal" {
  dead_time = each(-0.0, 9e-309, 1e-20, 1e-6, 0.1, 1e300)
  detector = Detector.hybrid(dead_time, 1e-8, each(0.0, 1e-40, 0.5, 1.0)).assume_low_branch()
  for tally in odd_tallies {
    for length in odd_lengths { expect_same_alone(detector, tally, length) }
  }
}

test "a run of any one interval gets the list call's tally or its refusal" (
  detector: Detector,
  interval: Interval,
) {
  expect_same_alone(detector.assume_low_branch(), interval.tally, interval.length)
}

test "a run of one interval rounds a half as the list call does" {
  (tally, odd, exponent) = (each(1, 7, 999_999_937), each(1, 25, 19_999_999), each(-7, -1, 0))
  length = F64.from_decimal(tally * (2 * tally + odd), exponent)
  for shortfall in 0..40 {
    dead_time = F64.from_decimal(odd, exponent) * (1.0 - F64(shortfall) * F64.epsilon() / 2.0)
    expect_same_alone(Detector.non_paralyzable(dead_time), tally, length)
  }
}

test "an interval whose true rate doesn't fit is refused, though its tally would fit" {
  detector = Detector.non_paralyzable(9e-309)
  expect detector.true_tallies([1], 1e-308) == [10]
  expect run_of(detector, [(1, 1e-308)]).entries == [:refused(:too_large)]
}

// ## Carrying remainders

test "a run carries the remainders that a list drops" {
  detector = Detector.non_paralyzable(1e-3)
  run = run_of(detector, repeated(5, 20, 1.0))
  expect tallies_of(run) == [20, 21, 20, 21, 20]
  expect run.entries.all(entry => entry.figures(3) == "20.408 (0, 4.563, 4.563)")
  expect summary_of(run).corrected_total == 102
  expect detector.true_tallies([20, 20, 20, 20, 20], 1.0) == [20, 20, 20, 20, 20]
  expect tallies_of(run_of(Detector.non_paralyzable(1.0), repeated(4, 1, 3.0))) == [2, 1, 2, 1]
}

test "the order of a run can move a count between its entries, and leaves its summary alone" {
  (first, second, tallies) = each((20, 19, [20, 20]), (19, 20, [19, 21]))
  run = run_of(Detector.non_paralyzable(1e-3), [(first, 1.0), (second, 1.0)])
  expect tallies_of(run) == tallies
  expect summary_of(run).corrected_total == 40
  expect summary_of(run).mean_rate.to_fixed(3) == "19.888"
}

test "a hybrid detector's run carries its remainders" {
  run = run_of(Detector.hybrid(100e-6, 2e-6, 0.3), repeated(100, 2000, 1.0))
  expect tallies_of(run)[..6] == [2543, 2542, 2543, 2543, 2543, 2542]
  expect tallies_of(run).sum() == 254_273
  expect run.entries.all(entry => entry.figures(2) == "2542.73 (14.97, 58, 59.9)")
  expect run.summary_text(2) == "200000 to 254273 in 100 at 2542.73 (14.97, 5.8, 16.05), 0 left out"
}

test "a million small tallies lose nothing to rounding" {
  run = run_of(Detector.non_paralyzable(200e-6), repeated(1_000_000, 10, 0.1))
  tallies = tallies_of(run)
  expect tallies.all(tally => tally == 10 or tally == 11)
  expect tallies[..5] == [10, 10, 11, 10, 10]
  expect tallies.sum() == 10_204_082
  expect summary_of(run).corrected_total == 10_204_082
  expect summary_of(run).length == 100_000.0
  expect summary_of(run).mean_rate.is_near(100.0 / 0.98, 1e-13)
}

test "a tally that no float can hold keeps every count in a run" {
  pairs = [((1 << 53) + 1, 1.0), ((1 << 62) + 1, 1.0)]
  expect tallies_of(run_of(Detector.non_paralyzable(each(0.0, 1e-40)), pairs))
    == [(1 << 53) + 1, (1 << 62) + 1]
}

// With whole-number times, a non-paralyzable correction is exactly tally * length / live time. Each
// of these divides 5040, so the model can add corrections exactly, and they often make a half.
const live_times: List<Int> = [1, 2, 3, 4, 5, 6, 7, 10, 12, 16, 140, 720, 1008, 5040]

type Step = counted(u8, u8) | empty | saturated | negative

test "a run agrees with whole-number arithmetic" (steps: List<Step>, scale: u8) {
  (dead_time, exponent) = (1 + Int(scale % 7), -Int(scale % 10))
  pairs = steps.map(step => match step {
    :counted(tally, pick) => (Int(tally), Int(tally) * dead_time + live_times[pick % 14])
    :empty => (0, 1)
    :saturated => (3, 3 * dead_time)
    :negative => (-1, 1)
  })

  run = run_of(
    Detector.non_paralyzable(F64.from_decimal(dead_time, exponent)),
    pairs.map(((tally, length)) => (tally, F64.from_decimal(length, exponent))),
  )

  expect run.entries.size == steps.size
  var exact = 0, total = 0, strain = 0.0
  for i, (tally, length) in pairs {
    expect (run.entries[i] is :refused(_)) == (steps[i] is :saturated | :negative)
    if run.entries[i] is :corrected(correction) {
      live_time = length - tally * dead_time
      exact += tally * length * 5040 / live_time
      total += correction.tally

      // NOTES.md gives the limits that the strain puts on rounding.
      strain += F64(tally * (length - live_time) * length) / F64(live_time * live_time)
      if strain <= 1e11 { expect total == nearest(exact, 5040) }
      expect (F64(total * 5040 - exact) / 5040.0).abs() <= 0.5 + 2e-15 * strain
    }
  }
}

test "every half in a long run goes up, however small its parts and however its times round" {
  (live_time, exponent) = (each(2, 6, 1000, 14_002), each(-9, -6, -1, 0))
  detector = Detector.non_paralyzable(F64.from_decimal(1, exponent))
  run = run_of(detector, repeated(30_000, 1, F64.from_decimal(1 + live_time, exponent)))
  var total = 0
  for i, tally in tallies_of(run) {
    total += tally
    expect total == nearest((i + 1) * (1 + live_time), live_time)
  }
}

test "a half goes up in a run that's close to saturation" {
  // The exact corrections add up to 16,030,342.5, which floats make over a millionth too low.
  pairs = repeated(5, 253, 1522e-9) + repeated(159, 255, 1534e-9) + [(1, 10e-9)]
  expect summary_of(run_of(Detector.non_paralyzable(6e-9), pairs)).corrected_total == 16_030_343

  // These are 1.5 and 20,001, though floats make the second one 20,000.99999994.
  expect tallies_of(run_of(Detector.non_paralyzable(1.0), [(1, 3.0), (1, 1.00005)])) == [2, 20_001]
}

test "the allowance for halves doesn't build up over a run" {
  // Floats hold each of the first corrections exactly, but their allowances would add up to 0.19.
  // The last ones lose 0.4998 and then 0.0002.
  busy = repeated(100, 1 << 40, F64(1 << 41))
  run = run_of(Detector.non_paralyzable(1.0), busy + [(1, 1.0 + 1.0 / 0.4998), (1, 5001.0)])
  expect tallies_of(run) == List.filled(100, 1 << 41) + [1, 2]
}

test "a count that a large allowance added is given back, but not from what was measured" {
  // The exact corrections end in 134.33, and then are 0, 1.000001 and 1001.001.
  run = run_of(Detector.non_paralyzable(1e-6), [(999_933, 1.0), (0, 1.0), (1, 1.0), (1000, 1.0)])
  expect tallies_of(run) == [14_924_373_135, 0, 1, 1000]
}

// ## Uncertainties

// Each row is a fraction, a tally, a length and the counting uncertainty for a dead time of 2e-6.
// They were worked out to 80 digits with Python's mpmath, from the formula that's in README.md.
const counting_references: List<(F64, Int, F64, F64)> = [
  (0.0, 499999, 1.0, 353553037.0317069),
  (1e-12, 499000, 1.0, 353221.77828263404),
  (0.001, 45000, 0.1, 36351.754103814135),
  (0.25, 1, 0.1, 10.000200005750198),
  (0.25, 300000, 3.0, 235.44612972231104),
  (0.5, 200000, 1.0, 2613.793319767653),
  (0.9, 15, 0.0001, 77705.8492100546),
  (1.0, 180000, 1.0, 2592.270407208645),
]

test "the counting uncertainty matches a high-precision reference, in any unit of time" {
  (fraction, tally, length, expected) = each(counting_references)
  unit = 1.0.ldexp(each(-700, 0, 700))
  detector = Detector.hybrid(2e-6 * unit, 0.0, fraction).assume_low_branch()
  uncertainty = run_of(detector, [(tally, length * unit)]).entries[0].correction().uncertainty

  // The reading's own rounding counts for more as the live time runs out.
  tolerance = 1e-14 / (1.0 - F64(tally) / length / unit / detector.max_measured_rate())
  expect is_close(uncertainty.counting * unit, expected, tolerance)
  expect uncertainty.combined == uncertainty.counting
}

test "a non-paralyzable counting uncertainty is the rate over the tally's root, up to saturation" {
  length = 100.0 * (1.0 + 0.5.powi(each(0..=49)))
  correction = run_of(Detector.non_paralyzable(1.0), [(100, length)]).entries[0].correction()
  expect is_close(correction.uncertainty.counting, correction.rate / 10.0, 1e-14)
}

test "at the peak, the counting uncertainty is huge or infinite, and never NaN" {
  (dead_time, share) = (each(1e-200, 1.0, 1e200), each(0.0, 0.01))
  var infinite = 0
  for percent in 1..=100 {
    detector =
      Detector.hybrid(dead_time, dead_time * share, F64(percent) / 100.0).assume_low_branch()
    var length = 1.0 / detector.max_measured_rate()
    if 1.0 / length > detector.max_measured_rate() { length = length.nextafter(F64.infinity()) }
    correction = run_of(detector, [(1, length)]).entries[0].correction()
    expect_sound(correction.uncertainty)
    expect correction.uncertainty.counting > 1e6 * correction.rate
    if correction.uncertainty.counting == F64.infinity() { infinite += 1 }
  }

  expect infinite > 0
}

test "a dead time of 0 loses nothing in a run, but its uncertainty carries over" {
  run = run_of(Detector.non_paralyzable(0.0, 1e-3), [(100, 1.0)])
  expect tallies_of(run) == [100]
  expect run.entries[0].figures(2) == "100 (10, 10, 14.14)"
}

test "an uncertainty that overflows is infinite, and refuses nothing" {
  run = run_of(Detector.non_paralyzable(1e-6, 1e300), [(200_000, 1.0)])
  expect tallies_of(run) == [250_000]
  uncertainty = each(run.entries[0].correction().uncertainty, summary_of(run).uncertainty)
  expect uncertainty.counting.to_fixed(2) == "559.02"
  expect uncertainty.dead_time == F64.infinity() and uncertainty.combined == F64.infinity()
}

// ## The summary

test "a run with no corrected entry has no summary" {
  detector = Detector.non_paralyzable(1e-3)
  expect run_of(detector, []) == Run { entries: [], summary: none }
  expect run_of(detector, [(1000, 1.0)])
    == Run { entries: [:refused(:above_maximum(1000.0))], summary: none }
}

test "a run that counted nothing has a summary of zeros" {
  run = run_of(Detector.hybrid(100e-6, 2e-6, 0.3), [(0, 1.0), (0, 0.5)])
  expect run.summary == Summary {
    measured_total: 0,
    corrected_total: 0,
    length: 1.5,
    mean_rate: 0.0,
    uncertainty: Uncertainty { dead_time: 0.0, counting: 0.0, combined: 0.0 },
    left_out: 0,
  }
}

test "a summary is the same in any unit of time" {
  unit = 1.0.ldexp(each(-900, 900))
  pairs = [(5000, 1.0), (0, 0.5), (4000, 2.0)]
  expected = summary_of(run_of(Detector.hybrid(5e-5, 2e-6, 0.3), pairs))
  scaled_pairs = pairs.map(((tally, length)) => (tally, length * unit))
  summary = summary_of(run_of(Detector.hybrid(5e-5 * unit, 2e-6 * unit, 0.3), scaled_pairs))

  expect figures(summary.mean_rate * unit, summary.uncertainty.times(unit), 9)
    == figures(expected.mean_rate, expected.uncertainty, 9)
}

fn Uncertainty.times(self, factor: F64) -> Uncertainty {
  Uncertainty {
    dead_time: @dead_time * factor,
    counting: @counting * factor,
    combined: @combined * factor,
  }
}

test "an infinite uncertainty makes the summary's infinite, however little its interval weighs" {
  var infinite = 0
  for percent in 1..100 {
    detector = Detector.hybrid(1e-200, 1e-202, F64(percent) / 100.0)
    run = run_of(detector, [(1, 1.0 / detector.max_measured_rate()), (0, 1e300)])
    expect_sound(summary_of(run).uncertainty)
    if run.entries[0] is :corrected(first) and first.uncertainty.counting == F64.infinity() {
      infinite += 1
      expect summary_of(run).uncertainty == first.uncertainty
    }
  }

  expect infinite > 0
}

// ## Totals that are too large

test "a run whose total doesn't fit is refused whole" {
  detector = Detector.non_paralyzable(0.0)
  huge = 5_000_000_000_000_000_000
  expect tallies_of(run_of(detector, [(huge, 1.0)])) == [huge]
  expect run_of(detector, repeated(2, huge, 1.0)) fails :too_large
  expect run_of(detector, repeated(2, 1, 1e308)) fails :too_large

  // Only the corrected total overflows here.
  expect run_of(Detector.non_paralyzable(1.0), repeated(2, huge / 2, F64(huge))) fails :too_large
}

test "a run's total is accepted right up to the largest Int" {
  // The small interval loses 0.3 events, and the large one 0.1 or 0.3.
  largest = Int.max_value()
  detector = Detector.non_paralyzable(1.0)
  small = (1, 1.0 + 1.0 / 0.3)
  square = F64(largest) * F64(largest)
  expect summary_of(run_of(detector, [small, (largest - 1, square / 0.1)])).corrected_total
    == largest
  expect run_of(detector, [small, (largest - each(0, 1), square / 0.3)]) fails :too_large
}

test "an interval that's too large by itself is left out, and doesn't refuse the run" {
  run = run_of(Detector.non_paralyzable(1e-20), [(7, 1.0), (Int.max_value(), 1.0), (-1, 1e308)])
  expect run.entries[1] == :refused(:too_large)
  expect run.summary_text(2) == "7 to 7 in 1 at 7 (0, 2.65, 2.65), 2 left out"
}

// ## Any run

// Checks what has to be true of every run, and that refused intervals change nothing else.
fn expect_sound_run(detector: Detector, intervals: [Interval]) {
  run = detector.true_run(intervals) catch :too_large {
    // One of the totals has to be near its limit.
    kept = intervals.filter(interval => detector.true_run([interval]).summary is not none)
    alone = kept.map(interval => summary_of(detector.true_run([interval])))
    expect alone.sum(summary => F64(summary.corrected_total)) > 9.2e18
      or alone.sum(summary => summary.length) > 1.79e308
    return
  }

  var kept = List<Interval>(), exact = 0.0, total = 0, error = 0.0
  for i, interval in intervals {
    :corrected(correction) = run.entries[i] else continue
    kept.push(interval)
    events = correction.rate * interval.length
    exact += events

    // See NOTES.md.
    if interval.tally > 0 { error += 2e-15 * events * (events / F64(interval.tally)) }
    total += correction.tally
    expect F64(total).is_near(exact, 0.5 + min(error, 0.251) + 1e-12 * exact)
    expect_sound(correction.uncertainty)
  }

  without_refused = detector.true_run(kept)
  expect without_refused.entries == run.entries.filter(entry => entry is :corrected(_))
  expect without_refused.summary == run.summary.map(summary => Summary { ..summary, left_out: 0 })
  if run.summary is some(summary) {
    expect is_close(summary.mean_rate * summary.length, exact, 1e-12)
    expect_sound(summary.uncertainty)
  }
}

test "any run on any detector is sound" (detector: Detector, intervals: List<Interval>) {
  expect_sound_run(detector.assume_low_branch(), intervals)
}

test "a busy run under any model is sound" (percent: u8, pairs: List<(i16, u8)>) {
  expect_sound_run(
    Detector.hybrid(1e-4, 2e-6, F64(percent % 101) / 100.0).assume_low_branch(),
    pairs.map(((tally, tenths)) => Interval { tally, length: F64(tenths) / 10.0 }),
  )
}
