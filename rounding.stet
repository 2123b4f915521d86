// Rounds corrections to whole counts, each by itself for a list, or with a carry for a run.
//
// A tally's `loss` is the number of events lost for each one counted, so its lost events are
// tally * loss. Only they pass through a float, which couldn't hold every tally exactly.
//
// Its `strain` is the lost events times true rate / measured rate, which is 1 + loss. If floats
// move a non-paralyzable reading by some share of itself, they move the lost events by that share
// of the strain. So a true half can come out just short of one, and the `allowance` is how far
// short it may be and still go up.
//
// The code comes first, and the bounds that its claims hold it to are at the end.

must only panic explicitly

// How far rounding may have moved a reading, measured * dead time, as a share of it. A tally's two
// times, their division and their product each round by up to half an epsilon, and this allows
// twice that.
internal const reading_error = 4.0 * F64.epsilon()

// Returns the tally with its lost events added, or none if that's too large.
internal fn rounded_tally(tally: Int, loss: F64) -> Int? {
  tally.checked_add(try lost_events(tally, loss))
}

// Returns the whole number nearest to tally * loss, with halves going up, or none if it is too
// large.
fn lost_events(tally: Int, loss: F64) -> Int? {
  // The accuracy of `true_tally` rests on this. In this range the allowance is far below 0.01.
  claim if 0 <= tally <= 1_000_000_000 and 0.0 <= loss <= 100.0 {
    result is some(count) and -0.5 < F64(count) - F64(tally) * loss <= 0.51
  }

  lost = F64(tally) * loss
  half = 0.5 - half_allowance(lost, loss)
  whole = try lost.to_int()

  // A branch here is 3 times slower.
  whole.checked_add(if lost - F64(whole) >= half { 1 } else { 0 })
}

// Returns how far the lost events may fall short of a half and still count as one.
fn half_allowance(lost: F64, loss: F64) -> F64 {
  claim if lost >= 0.0 and loss >= 0.0 { 0.0 <= result < extreme_allowance }
  claim if 0.0 <= strain_of(lost, loss) <= usual_strain { result <= usual_allowance }

  // Once the error reaches a quarter, a half can't be told from a whole number either, and allowing
  // for it would only bias the result.
  strain = lost * (1.0 + loss)
  error = strain * reading_error
  if error < 0.25 { error } else { 0.0 }
}

// A remainder is a whole number of parts, so that adding to it never rounds.
const parts_per_count = 1 << 62

// The most that earlier amounts' allowances can add up to. Without a limit, they would take a long
// run's total further and further past half a count. With a much lower one, the halves in a busy
// run would go down.
const max_carried_allowance = 1e-4

// Rounds a series of amounts to whole numbers, carrying each remainder on to the next.
internal type Carry {
  // The amounts so far less the whole numbers that they were given, in parts.
  internal readonly remainder: Int,
  allowance: F64,
}
  claim is_rounding_error(@remainder, extreme_excess)
  claim 0.0 <= @allowance <= max_carried_allowance

internal fn Carry.new() -> Carry { Carry { remainder: 0, allowance: 0.0 } }

// Returns the next tally of a run with its lost events added, or none if that's too large.
internal fn Carry.rounded_tally(edit self, tally: Int, loss: F64) -> Int? {
  proved require loss >= 0.0, F64(tally) * loss >= 0.0

  lost = F64(tally) * loss
  tally.checked_add(try @round(lost, half_allowance(lost, loss)))
}

// Returns the whole number that brings the total so far nearest to the amounts so far, or none if
// it's too large. Halves go up, and a total that's within the allowances of a half counts as one.
fn Carry.round(edit self, amount: F64, allowance: F64) -> Int? {
  proved require amount >= 0.0, 0.0 <= allowance < extreme_allowance
  claim if result is some(rounded) { rounded >= 0 and (amount > 0.0 or rounded == 0) }
  claim if result is some(rounded) {
    @remainder == old @remainder + parts_in(amount) - parts_in_whole(rounded)
  }

  claim if allowance <= usual_allowance and is_rounding_error(old @remainder, usual_excess) {
    is_rounding_error(@remainder, usual_excess)
  }

  // Nothing was added, so nothing is due, even if the allowance has grown since the last rounding.
  if amount == 0.0 { return 0 }

  whole = try amount.to_int()
  half = to_parts(0.5 - (@allowance + allowance))
  remainder = @remainder + to_parts(amount - amount.floor())

  // An earlier amount's large allowance may have left the total too high. That's given back as soon
  // as it can be without a negative result.
  can_give_back = remainder < half - parts_per_count and whole > 0
  extra = if remainder >= half { 1 } else if can_give_back { -1 } else { 0 }
  rounded = try whole.checked_add(extra)
  @remainder = remainder - extra * parts_per_count
  @allowance = min(@allowance + allowance, max_carried_allowance)
  rounded
}

// Returns what has to be added to the whole numbers so far to get the amounts so far.
internal fn Carry.owed(self) -> F64 { F64(@remainder) / F64(parts_per_count) }

// This rounds up, or many tiny fractions that make a half could fall short of it.
fn to_parts(fraction: F64) -> Int {
  proved require 0.0 <= fraction <= 1.0
  claim 0 <= result <= parts_per_count
  claim if fraction <= 0.5 { result <= parts_per_count / 2 }

  // Going up from the lowest fraction that counts as a half adds no more than the excess.
  claim if fraction >= extreme_half { is_rounding_error(result - parts_per_count, extreme_excess) }
  claim if fraction >= usual_half { is_rounding_error(result - parts_per_count, usual_excess) }

  (fraction * F64(parts_per_count)).ceil().to_int() else panic("a fraction is from 0 to 1")
}

// ## Bounds
// Only claims use what follows. It's written out apart from the code's own constants and formulas,
// so that a slip in those breaks a proof and doesn't move its bound.

// An interval is usual up to this strain, and extreme above it. README.md gives the same figure.
internal const usual_strain = 1e11

// The most that one interval's allowance can be. The usual strain times `reading_error` is
// 0.000089, and `half_allowance` stops short of a quarter whatever the strain.
const usual_allowance = 1e-4
const extreme_allowance = 0.25

// The lowest fraction that can count as a half in a run. It's 0.5, less that allowance and the
// 0.0001 of `max_carried_allowance`. The usual one leaves a little room for that sum's rounding.
const usual_half = 0.49979
const extreme_half = 0.2499

// The most that a run's tallies can add up to above its corrections, in millionths of a count. It's
// what going up from that lowest half adds, rounded up to the figures that README.md gives.
internal const usual_excess = 500_300
internal const extreme_excess = 751_000

internal spec fn strain_of(lost: F64, loss: F64) -> F64 { lost * (1.0 + loss) }

// Whether a remainder shows that rounding cost under half a count, and added at most `excess`.
internal spec fn is_rounding_error(parts: Int, excess: Int) -> Bool {
  2 * parts < parts_in_whole(1) and -parts * 1_000_000 <= parts_in_whole(excess)
}

internal spec fn parts_in_whole(count: Int) -> Int { count * (1 << 62) }

// An amount that fits in an Int, rounded up to a whole number of parts.
internal spec fn parts_in(amount: F64) -> Int {
  fraction = ((amount - amount.floor()) * F64(parts_in_whole(1))).ceil()
  parts_in_whole(amount.to_int() else 0) + (fraction.to_int() else 0)
}
