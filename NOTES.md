# Notes

## Open questions
- **Should a hybrid detector need the marked call too?** Any detector that's partly paralyzable gives the same reading at two true rates. SPEC.md asks for the refusal only under the paralyzable model, and says that the hybrid one is solved. So a hybrid detector gives the lower rate with no marked call, unless its paralyzable fraction is exactly 1. That lets a swamped detector past a ban on the marked call. With a dead time of 1 ± 0.01 µs, a true 5,000,000 per second comes back as 133,760 ± 199 at a fraction of 0.5. At 0.999999, or at `0.7 + 0.2 + 0.1`, which is just under 1 in floats, it comes back as the paralyzable answer, 34,886 ± 13. A lab that minds can ban `Detector.hybrid` as well. The alternative is to require the marked call for every fraction above 0, and then a lab that bans it can't use the hybrid model at all.
- **Which hybrid model is meant?** SPEC.md names none, and speaks of one dead time. This is Lee and Gardner's, written with one dead time and the fraction of it that's paralyzable.

## Rules that must always hold
1. A paralyzable detector's reading is never corrected unless I made the marked low-branch call, and my lab can ban that call.
2. A reading above the most that my detector can show is refused, and never turned into a number.
3. The true rate that I get would produce the reading that I gave, and is never below that reading.
4. The uncertainty that I get is how far the true rate moves with my dead time's uncertainty.
5. A corrected tally is a whole number, and is never below the tally that I measured.
6. My corrected list has the same length and order as the list that I gave.

## Other rules
- Under every model, a reading of 1 / dead time, or within 4 epsilons (about 9 parts in 10^16) below it, is refused as `:above_maximum`. Rounding can't tell it from a saturated detector. So the maximum itself is refused if the paralyzable fraction is 0, or under about 3 × 10^-31, and is otherwise accepted.
- Near the maximum the uncertainty grows without bound, and may be infinite. It's 0 whenever the dead time's is.
- A dead time of 0 is allowed, and loses nothing.
- `:two_valued` comes before any other refusal, even for a reading of 0, an empty list or a dead time of 0.
- A rate, a tally, a dead time or an uncertainty that's negative or not finite is refused, and so is an interval that isn't finite and above 0.
- A rate that doesn't fit in an F64, or a corrected tally that doesn't fit in an Int, is refused as `:too_large`.
- Each tally is rounded by itself, with halves going up, and no remainder is carried to the next. So a list of small tallies can add up to less than their total's correction.
- A correction that rounding can't tell from a half counts as a half, so times such as 0.1 and 0.3 act as their decimals would. That's one that's short by up to 4 epsilons of the lost events times (true rate / measured rate). So 999,933 counts in 1 s with a dead time of 1 µs give 14,924,373,135, though the exact correction ends in 134.33. Where that would be a quarter of a count or more, as at 3 × 10^14 lost events or very near saturation, no allowance is made, and the last digits of the tally aren't certain.
- The first tally that's refused fails the whole list.
