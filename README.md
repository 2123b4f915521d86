# deadtime
A counting detector is blind for a short *dead time* after each event, so the rate that it shows is lower than the true one. This Stet package recovers the true rate, with its uncertainty, from a measured rate or from tallies of counts. It refuses a reading that no true rate could give, and it won't choose between a paralyzable detector's two true rates unless you tell it to.

## Getting started
Add the package to your program with `stet add DIR lab/deadtime`, where DIR is this folder. It needs no grants. Then describe your detector, and ask it to correct what you measured.

This program describes a Geiger tube whose dead time is 100 ± 2 µs. It corrects a reading of 2000 per second, and then four tallies that were each counted in 0.1 s. Save it as src/main.stet, and run it with `stet run`.

```stet
import lab/deadtime { Detector }

fn main() {
  tube = Detector.hybrid(100e-6, dead_time_uncertainty: 2e-6, paralyzable_fraction: 0.3)
  estimate = tube.true_rate(2000.0)
  Console.print("{estimate.rate.to_fixed(0)} ± {estimate.uncertainty.to_fixed(0)}")
  Console.print("{tube.true_tallies([12, 0, 250, 400], interval: 0.1)}")
}
```
```output
2543 ± 15
[12, 0, 344, 783]
```

Times are in seconds and rates in events per second, or in any other unit and its inverse. demo/main.stet is a longer example, which `stet build demo/main.stet -o tmp/demo` builds.

## Models
A non-paralyzable detector ignores the events that arrive while it's dead. In a paralyzable one, each of them starts the dead time again. In a hybrid, only a fraction f of the dead time is paralyzable. This is what each shows for a true rate n and a dead time τ.

| Detector | Measured rate | Its maximum |
|-|-|-|
| `Detector.non_paralyzable(τ)` | n / (1 + nτ) | 1/τ, which is never reached |
| `Detector.paralyzable(τ)` | n exp(−nτ) | 1/(eτ), at n = 1/τ |
| `Detector.hybrid(τ, σ, f)` | n exp(−fnτ) / (1 + (1 − f)nτ) | at the n where fnτ(1 + (1 − f)nτ) = 1 |

σ is the dead time's uncertainty, which the first two take as an optional second argument. If you have Lee and Gardner's two dead times, τ is their sum and f is the paralyzable one's share of it. An impossible argument fails with `InvalidDetector`.

## Calls
| Call | What it does |
|-|-|
| `true_rate(measured)` | It returns an `Estimate`, with the true `rate` and the `uncertainty` that σ gives it. |
| `true_tallies(tallies, interval)` | It corrects a list of tallies that were each counted for the same time. That `interval` is real time, and not live time. |
| `true_run(intervals)` | It corrects [a whole run](#a-whole-run), with error bars and a summary. |
| `max_measured_rate()` | It returns the model's maximum, which is infinite if there's no dead time. A reading above it is refused. |
| `assume_low_branch()` | It returns the same detector, allowed to take [the lower of a paralyzable reading's two true rates](#the-low-branch). |

An estimate's uncertainty is to first order, and leaves out counting statistics. It's 0 if σ is. Otherwise it grows without bound toward the maximum, and may be infinite. At a curve's peak, the rate itself has only about 7 good digits, and fewer if f is tiny.

A list's tallies are each rounded to the nearest whole number, with halves going up. No remainder is carried, so small tallies can add up to less than their total's correction. NOTES.md gives the limits that floats put on rounding.

A correction that can't be made fails with a `Refusal`. The first tally that's refused fails its whole list with a `RefusedTally`, which has its index and the reason.

## A whole run
`true_run` takes intervals of any lengths, in real time, and refuses them one by one. It also gives error bars, and keeps the part of the correction that rounding each tally alone would drop.

```stet
import lab/deadtime { Detector, Interval }

fn main() {
  run = Detector.non_paralyzable(100e-6, 2e-6).true_run([
    Interval { tally: 5000, length: 1.0 },
    Interval { tally: 6000, length: 0.5 },
    Interval { tally: 4000, length: 2.0 },
  ])

  for entry in run.entries {
    match entry {
      :corrected(correction) => Console.print("{correction.tally}")
      :refused(reason) => Console.print("{reason}")
    }
  }

  if run.summary is some(summary) {
    mean = "{summary.mean_rate.to_fixed(0)} ± {summary.uncertainty.combined.to_fixed(0)}"
    Console.print("{mean}, with {summary.left_out} left out")
  }
}
```
```output
10000
no true rate gives this reading: the model's maximum rate is 10000 counts per unit of time
5000
5000 ± 92, with 1 left out
```

A refused entry has the reason that `true_tallies` gives for that interval alone, or `:too_large` if its true rate overflows, and it changes no other entry. A corrected one has a `tally`, the true `rate`, and that rate's `uncertainty` in three parts. No uncertainty is ever negative or NaN.

| Part | What it is |
|-|-|
| `dead_time` | This is the one that `true_rate` gives. |
| `counting` | This is √(kF) / T times the slope of the true rate n against the measured rate m, for a tally k and a length T. F is 1 − 2fmτ − exp(−fnτ) × (1 − 1 / (1 + (1 − f)nτ)²). |
| `combined` | This is the root of the sum of the other two's squares. |

An interval's exact correction is its true rate times its length. Remainders are carried, so at each corrected entry the tallies so far add up to the whole number nearest to the exact corrections so far, with halves going up. NOTES.md gives the limits that floats put on that. A tally of 0 stays 0, and a run of one interval gets the tally that a list would.

The `summary` covers only the corrected entries, and is none if there are none. It has their `measured_total`, `corrected_total` and `length`, their `mean_rate` with its `uncertainty`, and how many intervals were `left_out`. The mean is the exact corrections' sum over the length. Its uncertainties weigh each entry's by its length: the counting ones are independent and add as squares, while the dead time ones share one cause and add plainly.

The whole run fails with `:two_valued` like any other call, or with `:too_large` if a total doesn't fit.

There are three limits to keep in mind:
- **Left-out intervals bias a summary low** if they were the busiest, as saturated ones are.
- **The counting uncertainty is poor for tallies of a few.** A tally of 0 gets 0.
- **Totals come out high,** so merge short intervals first. As a share of the total, that's about the dead time over an interval's length for a non-paralyzable detector, at any reading. For the other models it's larger, by a factor that grows without bound toward the maximum.

| Reading, as a share of the maximum | 50% | 80% | 90% | 95% |
|-|-|-|-|-|
| Non-paralyzable | 1 | 1 | 1 | 1 |
| Hybrid, with f = 0.3 | 1.4 | 2.8 | 5.6 | 13 |
| Paralyzable | 1.6 | 3.4 | 7 | 17 |

Any hybrid's factor is between the other two models', so it's up to about the paralyzable one. All this holds for a steady source, with no intervals left out. For example, a dead time of 1 µs over intervals of 1 ms is 0.1%. At a true 500,000 per second, a paralyzable detector reads 82% of its maximum, where the factor is 3.9, so its total is about 0.39% high.

## Sharing a calibration
The module `calibration` writes a detector as one line of text, and reads it back.

```stet
import lab/deadtime/calibration

fn main() {
  tube = calibration.from_line("dead_time=100e-6 uncertainty=2e-6 fraction=0.3\n")
  Console.print(tube.true_rate(2000.0).rate.to_fixed(0))
  Console.print(calibration.to_line(tube))
}
```
```output
2543
dead_time=0.0001 uncertainty=0.000002 fraction=0.3
```

A line has name=value parts in any order, with spaces or tabs between them, and white space around it is ignored. `dead_time` and the paralyzable `fraction` are required, and a missing `uncertainty` is 0. Each value is a decimal number with no unit, and may have a sign and an exponent. `to_line` writes all three in the order above, with no line ending, and with enough digits to come back to the last bit.

`from_line` fails for the first of these that applies:

| Fault | Failure |
|-|-|
| The leftmost bad part | An `InvalidLine` that quotes it: `:malformed_part`, or else `:unknown_name` or `:repeated_name` |
| No dead time, and then no fraction | An `InvalidLine`: `:missing_dead_time` or `:missing_fraction` |
| An impossible value | The `InvalidDetector` that `Detector.hybrid` gives |

A message shows each character that isn't printable ASCII as `<U+XXXX>`, with its code point in four or more upper-case hex digits. The `InvalidLine` itself holds the part just as it was written, so print its message and not that part.

**A line that's cut short in its last number can still be well formed,** and then reads as another detector. The tube's written line above, less its last character, ends in `fraction=0.` and is accepted as a non-paralyzable detector. That corrects 2000 to 2500, and not to 2543.

**A line doesn't carry the low-branch assumption,** since a file could then get around a lab's ban. A paralyzable detector that's read from a line refuses every correction until its reader calls `assume_low_branch`, even if its writer already had. Any other detector gives its reader the same answers at once.

## The low branch
A paralyzable detector gives the same reading for a weak source as for one that swamps it, so every correction fails with `:two_valued`. If you're sure that the true rate is at most 1/τ, say so:

```stet
import lab/deadtime { Detector }

fn main() {
  weak = Detector.paralyzable(1e-6).assume_low_branch().true_rate(200_000.0)
  Console.print(weak.rate.to_fixed(1))
}
```
```output
259171.1
```

**A hybrid detector can be swamped too.** For any f between 0 and 1 its readings peak and then fall, and it gives the true rate below the peak without the marked call. With f = 1 it's the paralyzable model, and is refused like it. An f that's only close to 1, as from a fit or from `0.7 + 0.2 + 0.1`, isn't refused.

### Banning it
Copy one of these three blocks into your lab's package.stet. A program, script, web page or library in that project then doesn't build if it makes the marked call.

```
limits
  nobody may use lab/deadtime.Detector.assume_low_branch
```

This one bans that call along with other packages' opt-outs:

```
limits
  nobody may use other opt-outs
```

This one rules out hybrid detectors as well. It also stops any code that imports `calibration`, since a line can describe a hybrid.

```
limits
  nobody may use lab/deadtime.Detector.assume_low_branch
  nobody may use lab/deadtime.Detector.hybrid
```

**Put no path after `limits`,** even if the compiler suggests one, or the ban covers only what's at that path. A program can have only one block, so if package.stet already has some, move their lines into this one. If your programs need different limits, put the `nobody` lines in each one's block instead. Then any program, script or library that has no block isn't covered.

These are beyond a ban's reach:
- **Tests and `stet eval`.** A .tests file, or a line that you evaluate, can still make a banned call.
- **Other projects.** A subfolder with its own package.stet and `limits` block needs its own ban. So does a project that adds your library as a package, since `stet add` doesn't apply yours.
- **A package that you mark `trusted`,** under the ban on all opt-outs. The two bans that name the call do stop it.

## What's proved, and what's only tested
A proof covers every input, while a test covers the ones that it tries. In short, the safety rules are proved, and most of the accuracy is only tested.

### Proved
- **A paralyzable detector refuses every rate, list and run** until you call `assume_low_branch`. No detector starts with that assumption, even one that's read from a line.
- **No reading above `max_measured_rate()` is corrected.** Apart from the rule above, any other valid reading is refused only if it's within rounding of 1/τ, or as `:too_large`.
- **A true rate or a corrected tally is never below what you measured,** and the tally is a whole number.
- **A list or a run keeps its length and order.** A summary's two totals cover just the corrected entries.
- **Rounding doesn't build up over a run.** The tallies so far stay less than 0.5 below the corrections that floats give, and at most 0.5003 above. That becomes 0.751 above if an interval's *strain*, its lost events times true rate / measured rate, is over 10^11.
- **A non-paralyzable detector is accurate up to 99% of its maximum,** for dead times from 10^-15 to 10^3.
  - For a reading from 10^-9 to 10^15, the true rate gives it back to 1 part in 10^12.
  - A list's tally from 1 to 10^9, in an interval from 10^-6 to 10^9, comes within 0.52 of what the model's formula gives in floats.
- **A malformed line or an impossible detector is refused,** and one that's accepted has the numbers that you gave. An `InvalidLine`'s message is all printable ASCII.
- **The solver always ends,** and no index or integer sum goes out of range. It takes `stet release` to prove that last part.

### Only tested
- **All other accuracy is tested** against formulas, exact fractions and high-precision references. That covers the paralyzable and hybrid models' corrections and maximums, the uncertainties, the rounding of halves, and how close a run's corrections and mean are to the model's.
- **The table of factors is tested** against a tally's variance, and against simulated detectors at 50% and 80% of the maximum.
- **`:too_large` is given only when something overflows,** and no uncertainty is negative or NaN.
- **A refused interval changes no other entry,** and a run of one interval gets the list's tally or its exact refusal.
- **A good line is accepted, and a written one reads back to the last bit.** It's also only tested that just spaces and tabs separate parts, and that an impossible value gets the right reason and a printable message.
- **Each ban stops a project's programs, scripts, web pages and libraries.** A program can't get around one with a line, by setting the assumption itself or by calling the solver.
- **The package has no other call that takes the low branch.** The proofs cover today's calls, and a test fails if a public name is added.

Two things are checked on every call that depends on them, and would panic if they failed. The solver's loss of events at the curve's peak mustn't be negative, and a fraction of a count must fit in a run's remainder.
