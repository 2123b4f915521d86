// Rounds a series of amounts to whole numbers, carrying each remainder on to the next.

must only panic explicitly

// The remainder is a whole number of parts, so that adding to it never rounds.
const parts_per_count = 1 << 62

// The most that earlier amounts' allowances can add up to. Without a limit, they would take a long
// run's total further and further past half a count. With a much lower one, the halves in a busy
// run would go down.
const max_carried_allowance = 1e-4

internal type Carry {
  // The amounts so far less the whole numbers that they were given, in parts.
  internal readonly remainder: Int,
  allowance: F64,
}
  claim is_rounding_error(@remainder, 751_000)
  claim 0.0 <= @allowance <= max_carried_allowance

// Whether rounding cost under half a count, and added no more than this many millionths of one.
internal spec fn is_rounding_error(parts: Int, millionths: Int) -> Bool {
  2 * parts < 1 << 62 and -parts * 1_000_000 <= millionths * (1 << 62)
}

// An amount that fits in an Int, rounded up to a whole number of parts.
internal spec fn parts_in(amount: F64) -> Int {
  fraction = ((amount - amount.floor()) * F64(1 << 62)).ceil()
  (amount.to_int() else 0) * (1 << 62) + (fraction.to_int() else 0)
}

internal fn Carry.new() -> Carry { Carry { remainder: 0, allowance: 0.0 } }

// Returns the whole number that brings the total so far nearest to the amounts so far, or none if
// it's too large. Halves go up. The allowance is how far rounding may have left this amount short,
// and a total that's within the allowances of a half counts as one.
internal fn Carry.round(edit self, amount: F64, allowance: F64) -> Int? {
  proved require amount >= 0.0, 0.0 <= allowance < 0.25
  claim if result is some(rounded) { rounded >= 0 and (amount > 0.0 or rounded == 0) }
  claim if result is some(rounded) {
    @remainder == old @remainder + parts_in(amount) - rounded * (1 << 62)
  }

  claim if allowance <= 1e-4 and is_rounding_error(old @remainder, 500_300) {
    is_rounding_error(@remainder, 500_300)
  }

  // Nothing was added, so nothing is due, even if the allowance has grown since the last rounding.
  if amount == 0.0 { return 0 }

  whole = try amount.to_int()
  half = to_parts(0.5 - (@allowance + allowance))
  remainder = @remainder + to_parts(amount - amount.floor())

  // An earlier amount's large allowance may have left the total too high. That's given back as soon
  // as it can be without a negative result.
  can_give_back = remainder < half - parts_per_count and whole > 0
  extra = if remainder >= half { 1 } else if can_give_back { -1 } else { 0 }
  rounded = try whole.checked_add(extra)
  @remainder = remainder - extra * parts_per_count
  @allowance = min(@allowance + allowance, max_carried_allowance)
  rounded
}

// Returns what has to be added to the whole numbers so far to get the amounts so far.
internal fn Carry.owed(self) -> F64 { F64(@remainder) / F64(parts_per_count) }

// This rounds up, or many tiny fractions that make a half could fall short of it.
fn to_parts(fraction: F64) -> Int {
  proved require 0.0 <= fraction <= 1.0
  claim 0 <= result <= parts_per_count
  claim if fraction <= 0.5 { result <= parts_per_count / 2 }
  claim if fraction >= 0.2499 { result * 1000 >= 249 * parts_per_count }
  claim if fraction >= 0.49979 { result * 1_000_000 >= 499_700 * parts_per_count }

  (fraction * F64(parts_per_count)).ceil().to_int() else panic("a fraction is from 0 to 1")
}
