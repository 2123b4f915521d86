# deadtime
A Stet package that recovers the true rate of events from the lower rate that a counting detector shows, because each event blinds it briefly.

Add it to your program with `stet add DIR lab/deadtime`, where DIR is this folder. It needs no grants.

```stet
import lab/deadtime { Detector }

fn main() {
  tube = Detector.hybrid(100e-6, dead_time_uncertainty: 2e-6, paralyzable_fraction: 0.3)
  estimate = tube.true_rate(2000.0)
  Console.print("{estimate.rate.to_fixed(0)} ± {estimate.uncertainty.to_fixed(0)}")  // 2543 ± 15
  Console.print("{tube.true_tallies([12, 0, 250, 400], interval: 0.1)}")  // [12, 0, 344, 783]
}
```

Times are in seconds and rates in events per second, or in any other unit and its inverse. demo/main.stet is a longer example, which `stet build demo/main.stet -o tmp/demo` builds.

## Models
With a true rate n, a dead time τ and a paralyzable fraction f:

| Detector | Measured rate | Its maximum |
|-|-|-|
| `Detector.non_paralyzable(τ)` | n / (1 + nτ) | 1/τ, which is never reached |
| `Detector.paralyzable(τ)` | n exp(−nτ) | 1/(eτ), at n = 1/τ |
| `Detector.hybrid(τ, σ, f)` | n exp(−fnτ) / (1 + (1 − f)nτ) | at the n where fnτ(1 + (1 − f)nτ) = 1 |

σ is the dead time's uncertainty, which the first two take as an optional second argument. If you have Lee and Gardner's two dead times, τ is their sum and f is the paralyzable one's share of it. An impossible argument fails with `InvalidDetector`.

## Calls
| Call | What it returns |
|-|-|
| `true_rate(measured)` | An `Estimate`, with the true `rate` and the `uncertainty` that σ gives it. That's to first order, and leaves out counting statistics. |
| `true_tallies(tallies, interval)` | Each interval's corrected tally, rounded to the nearest whole number, with halves going up. The interval is real time, and not live time. |
| `max_measured_rate()` | The model's maximum. A reading above it is refused. |
| `assume_low_branch()` | The same detector, allowed to take the lower of a paralyzable reading's two true rates. |

A correction that can't be made fails with a `Refusal`. If one tally is the cause, the list fails with a `RefusedTally`, which has its index and the reason.

## The low branch
A paralyzable detector gives the same reading for a weak source as for one that swamps it, so every correction fails with `:two_valued`. If you're sure that the true rate is at most 1/τ, say so:

```stet
weak = Detector.paralyzable(1e-6).assume_low_branch().true_rate(200_000.0)  // weak.rate is 259171.1
```

A lab can ban that call in its package.stet, and a program that makes it then doesn't build. `nobody may use other opt-outs` bans it too.

```
limits src/main.stet
  nobody may use lab/deadtime.Detector.assume_low_branch
```

**A hybrid detector can be swamped too.** For any f between 0 and 1 its readings peak and then fall, and it gives the true rate below the peak without the marked call. To rule that out as well, add `nobody may use lab/deadtime.Detector.hybrid`. With f = 1 it's the paralyzable model, and is refused like it. An f that's only close to 1, as from a fit or from `0.7 + 0.2 + 0.1`, isn't refused.

## What's proved
- Each model accepts exactly the arguments that are possible, keeps all of them, and starts without the low-branch assumption.
- A paralyzable detector, or a hybrid one whose f is exactly 1, refuses every rate and every list until `assume_low_branch` is called, and no other detector is refused as `:two_valued`. The solver is only reached past that check. These proofs cover today's calls, and only a script guards against a new one.
- No rate or tally is corrected if it's above `max_measured_rate()`, or within rounding of 1/τ, which no model reaches. An `:above_maximum` refusal is only given for those, and holds the maximum. That's 1/τ for a non-paralyzable detector, and infinite for any with no dead time. That it's right in the other cases is only tested.
- Apart from those refusals, a valid rate or tally is corrected, or else refused as `:too_large`. That this only happens on overflow is only tested.
- A true rate is finite and never below the measured one, and a corrected tally is a whole number that's never below the measured tally.
- A corrected list is as long as its input, and each item is the correction of the tally in the same place. A `RefusedTally` names the first one that can't be corrected.
- A non-paralyzable reading of up to 99% of the maximum is never refused, and its true rate gives it back to 1 part in 10^12. That's for dead times from 10^-15 to 10^3 and readings from 10^-9 to 10^15.
- For the same dead times and share of the maximum, a non-paralyzable tally is never refused, and its correction is within 0.52 of what the model's formula gives in floats. That's for tallies from 1 to 10^9 and intervals from 10^-6 to 10^9.
- The uncertainty is 0 if the dead time's is.
- The solver ends, and never goes past the peak that it works out. No index or integer sum can go out of range.

## What's only tested
- Hybrid and paralyzable readings get the lower true rate, which gives the reading back to 1 part in 10^14. At the peak the curve is flat, so the rate itself has only about 7 good digits there, and fewer if f is tiny.
- Their maximum matches a search of the curve and a high-precision reference.
- The uncertainty matches its formula, finite differences and a 50-digit reference, and is huge or infinite at the peak.
- A corrected tally is the whole number nearest to its true rate times the interval, and exact halves go up, even if the times are decimals that a float can't hold. NOTES.md gives the limits that rounding puts on that.
- The bans stop a program from building, and a program can't set the assumption itself or call the solver (test/ban.sh).
- The package offers nothing but what's listed in test/interface.txt, so a new way to the low branch can't be added unnoticed (test/interface.sh).

One thing is checked at run time: the solver would panic if it worked out a negative loss of events at the curve's peak.
