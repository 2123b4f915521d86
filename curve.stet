// The response curve that all three models share, and its inversion.
//
// With a true rate n, a dead time t and a paralyzable fraction f, a detector shows the rate
//
//     m = n exp(-f n t) / (1 + (1 - f) n t)
//
// Nothing here has a unit. The `load` is n t, the `reading` is m t, and the `loss` is n / m - 1,
// the number of events lost for each one counted. Solving for the loss keeps its digits when it's
// tiny, and a loss that isn't negative can't take a correction below what was measured.

import extra/dual { Dual, Elementary }

must only panic explicitly

fn loss_at_load<T: Elementary>(load: T, fraction: F64) -> T {
  non_paralyzable_loss = (1.0 - fraction) * load
  (fraction * load).expm1() * (non_paralyzable_loss + 1.0) + non_paralyzable_loss
}

// Returns how far a guess at the loss falls short of the loss that it implies, which is 0 at a
// solution, with its derivatives by the reading and by the loss.
fn shortfall_at(reading: F64, loss: F64, fraction: F64) -> Dual<F64, 2> {
  [dual_reading, dual_loss] = Dual.variables([reading, loss])
  loss_at_load(dual_reading * (dual_loss + 1.0), fraction) - dual_loss
}

// The load that gives the highest reading. It's the positive root of f x (1 + (1 - f) x) = 1.
fn peak_load(fraction: F64) -> F64 {
  2.0 / (fraction + (fraction * (4.0 - 3.0 * fraction)).sqrt())
}

// Returns the highest reading. With a fraction of 0 there's no peak, and this is the curve's limit.
internal fn max_reading(fraction: F64) -> F64 {
  if fraction == 0.0 { return 1.0 }
  load = peak_load(fraction)
  load / (1.0 + loss_at_load(load, fraction))
}

// Returns the loss at the lower of the two loads that give this reading. The fraction has to be
// above 0. A reading that was rounded to just above the peak gets the peak's loss.
internal fn low_branch_loss(reading: F64, fraction: F64) -> F64 {
  proved require 0.0 < fraction <= 1.0
  claim terminates
  claim 0.0 <= result <= loss_at_load(peak_load(fraction), fraction)

  peak_loss = loss_at_load(peak_load(fraction), fraction)
  if not (peak_loss >= 0.0) { panic("the curve peaks at a positive load") }

  // This is Newton's method. The shortfall is convex, and isn't negative at a loss of 0, so each
  // step rises toward the first root and doesn't pass it. It ends when rounding stops the rise.
  var loss = 0.0
  loop {
    decreases u64.max_value() - loss.ordered_bits()

    shortfall = shortfall_at(reading, loss, fraction)
    if shortfall.v <= 0.0 { return loss }

    // At the peak the slope vanishes, and rounding could send a step onto the high branch.
    [_, slope] = shortfall.d
    next = loss - shortfall.v / slope
    if not (slope < 0.0 and next < peak_loss) { return peak_loss }
    if next <= loss { return loss }
    loss = next
  }
}

// Returns the derivative of the loss with respect to the reading, at a loss that solves it. It
// grows without bound toward the peak, and is infinite once rounding reaches that.
internal fn loss_slope(reading: F64, loss: F64, fraction: F64) -> F64 {
  // Along the curve the shortfall stays at 0, so its two partial derivatives have to cancel.
  [by_reading, by_loss] = shortfall_at(reading, loss, fraction).d
  if by_loss >= 0.0 { F64.infinity() } else { -by_reading / by_loss }
}

// Returns the variance of a tally over its mean. It's 1 with no dead time, which makes the counted
// events more regular. With a load x, it's
//
//     1 - 2 f reading - exp(-f x) (1 - 1 / (1 + (1 - f) x)^2)
//
// That cancels to nothing near saturation, so this is the same sum with no negative term.
internal fn fano_factor(load: F64, fraction: F64) -> F64 {
  paralyzable_load = fraction * load
  gap = 1.0 / (1.0 + (1.0 - fraction) * load) - paralyzable_load
  (gap * gap + (paralyzable_load.expm1() - paralyzable_load * paralyzable_load))
    / paralyzable_load.exp()
}
