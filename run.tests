// Corrects a run whose intervals are written as (tally, length).
fn run_of(detector: Detector, pairs: [(Int, F64)]) -> Run {
  detector.true_run(pairs.map(((tally, length)) => Interval { tally, length }))
}

fn Entry.correction(self) -> Correction {
  :corrected(correction) = self else panic("the entry was refused")
  correction
}

// Returns the tallies of the entries that were corrected.
fn Run.tallies(self) -> List<Int> {
  @entries.filter(entry => entry is :corrected(_)).map(entry => entry.correction().tally)
}

test "a run's intervals can differ in length" {
  run = run_of(Detector.non_paralyzable(100e-6, 2e-6), [(5000, 1.0), (0, 0.5), (4000, 2.0)])
  expect run.tallies() == [10_000, 0, 5000]
  expect run.entries.map(entry => entry.correction().rate) == [10_000.0, 0.0, 2500.0]
}

test "a refused interval keeps its place, and the rest of the run is corrected" {
  run = run_of(Detector.non_paralyzable(1e-3), [
    (20, 1.0),
    (1000, 1.0),
    (-1, 1.0),
    (5, 0.0),
    (0, 1.0),
    (20, 1.0),
  ])

  expect run.entries[1..4] == [
    :refused(:above_maximum(1000.0)),
    :refused(:negative_tally(-1)),
    :refused(:invalid_interval(0.0)),
  ]
  expect run.tallies() == [20, 0, 20]
}

test "a paralyzable detector's run needs the low-branch call, whatever is in it" {
  detector = Detector.paralyzable(each(0.0, 1e-6), 0.01e-6)
  expect run_of(detector, [(200_000, 1.0), (400_000, 1.0), (150_000, 0.5)]) fails :two_valued
  expect run_of(detector, []) fails :two_valued
  expect run_of(detector, [(-1, 0.0)]) fails :two_valued
}

test "a paralyzable detector's run is corrected after the low-branch call" {
  detector = Detector.paralyzable(1e-6, 0.01e-6).assume_low_branch()
  run = run_of(detector, [(200_000, 1.0), (400_000, 1.0), (150_000, 0.5)])
  expect run.tallies() == [259_171, 244_701]
  expect run.entries[1] is :refused(:above_maximum(maximum)) and maximum.to_fixed(1) == "367879.4"
}

test "a run can be empty, or have nothing that can be corrected" {
  detector = Detector.non_paralyzable(1e-3)
  expect run_of(detector, []) == Run { entries: [] }
  expect run_of(detector, [(1000, 1.0)]) == Run { entries: [:refused(:above_maximum(1000.0))] }
}

// Checks a run of one interval against the list call and the rate call.
fn expect_same_alone(detector: Detector, tally: Int, length: F64) {
  [entry] = run_of(detector, [(tally, length)]).entries else panic("there's one entry")
  tallies = detector.true_tallies([tally], length) catch refusal {
    expected = match refusal {
      Refusal(reason) => reason
      RefusedTally(refused) => refused.reason
    }

    expect entry is :refused(reason) and "{reason}" == "{expected}"  // A reason may hold NaN.
    return
  }

  estimate = detector.true_rate(F64(tally) / length) catch :too_large {
    expect entry == :refused(:too_large)
    return
  }

  expect entry.correction().tally == tallies[0]
  expect entry.correction().rate == estimate.rate
}

const odd_tallies: List<Int> = [
  Int.min_value(),
  -1,
  0,
  1,
  10,
  367_879,
  999_933,
  999_999,
  (1 << 53) + 1,
  Int.max_value(),
]

const odd_lengths: List<F64> = [
  F64.nan(),
  F64.infinity(),
  -1.0,
  -0.0,
  0.0,
  5e-324,
  1e-308,
  1e-5,
  0.3,
  1.0,
  1e300,
  F64.max_value(),
]

test "a run of one odd interval gets the list call's tally or its refusal" {
  dead_time = each(-0.0, 9e-309, 1e-20, 1e-6, 0.1, 1e300)
  detector = Detector.hybrid(dead_time, 1e-8, each(0.0, 1e-40, 0.5, 1.0)).assume_low_branch()
  for tally in odd_tallies {
    for length in odd_lengths { expect_same_alone(detector, tally, length) }
  }
}

test "a run of any one interval gets the list call's tally or its refusal" (
  detector: Detector,
  interval: Interval,
) {
  expect_same_alone(detector.assume_low_branch(), interval.tally, interval.length)
}

test "an interval whose true rate doesn't fit is refused, though its tally would fit" {
  detector = Detector.non_paralyzable(9e-309)
  expect detector.true_tallies([1], 1e-308) == [10]
  expect run_of(detector, [(1, 1e-308)]).entries == [:refused(:too_large)]
}
