# Notes

## Open questions
None.

## Rules that must always hold
1. A paralyzable detector's reading, list or run is never corrected unless I made the marked low-branch call, and my lab can ban that call. With README.md's ban, no program, script or library in my lab's project can make it, and README.md names whatever is beyond the ban's reach.
2. A reading above the most that my detector can show is refused, and never turned into a number.
3. The true rate that I get would produce the reading that I gave, and is never below that reading.
4. The uncertainty that I get from the dead time is how far the true rate moves with my dead time's uncertainty.
5. A corrected tally is a whole number, and is never below the tally that I measured.
6. My corrected list has the same length and order as the list that I gave.
7. Rounding never costs my run, or adds to it, more than half a count, however long it is. The limits that floats put on this are below.
8. Every interval of my run has its entry, in its place: refused, or a whole number never below what I measured.
9. My detector's numbers come back from its line exactly, to the last bit.
10. A line that's malformed or impossible is refused, and never guessed at.
11. A refused line's message is all printable ASCII, whatever the line holds.
12. A refusal's reason is true of what it refuses.
13. A line never carries the low-branch assumption, so its reader must make the marked call.

## Other rules
- Under every model, a reading of 1 / dead time, or within 4 epsilons (about 9 parts in 10^16) below it, is refused as `:above_maximum`. Rounding can't tell it from a saturated detector. So the maximum itself is refused if the paralyzable fraction is 0, or under about 3 × 10^-31, and is otherwise accepted.
- A refusal for the maximum gives it as a rate, even for a tally: `no true rate gives this reading: the model's maximum rate is X counts per unit of time`.
- Near the maximum an uncertainty grows without bound, and may be infinite. The one from the dead time is 0 whenever the dead time's own is.
- A dead time of 0 is allowed, and loses nothing.
- `:two_valued` comes before any other refusal, even for a reading of 0, an empty list or run, or a dead time of 0.
- A rate, a tally, a dead time or an uncertainty that's negative or not finite is refused, and so is an interval that isn't finite and above 0.
- A rate that doesn't fit in an F64, or a corrected tally that doesn't fit in an Int, is refused as `:too_large`.
- In a list, each tally is rounded by itself, with halves going up, and no remainder is carried to the next. So a list of small tallies can add up to less than their total's correction.
- A correction that rounding can't tell from a half counts as a half, so times such as 0.1 and 0.3 act as their decimals would. That's one that's short by up to 4 epsilons of the lost events times (true rate / measured rate). So 999,933 counts in 1 s with a dead time of 1 µs give 14,924,373,135, though the exact correction ends in 134.33. Where that would be a quarter of a count or more, as at 3 × 10^14 lost events or very near saturation, no allowance is made, and the last digits of the tally aren't certain.
- The first tally that's refused fails the whole list.
- In a run, an interval is refused for the reason that the list call gives for it alone, so a bad length comes before a negative tally. It changes no other entry, and the summary leaves it out.
- In a run, the corrected tallies so far add up to the whole number nearest to the exact corrections so far, with halves going up. The remainder passes over refused entries, a tally of 0 stays 0, and a run of one interval gets the list call's tally.
- Floats limit that in four ways:
  - Each interval's lost events are worked out in floats, to about 15 digits, and to fewer near the maximum. Like intervals err alike, so a total's last digits aren't certain once a run has lost some 10^14 events, or has an interval very near the maximum.
  - A sum that rounding can't tell from a half counts as a half. Each interval gets the list call's allowance for that, and also those of the intervals before it, but no more than 0.0001 of a count from them, so that they can't build up. So an exact half may go down once the run's lost events, each times (true rate / measured rate), pass about 10^11.
  - An interval that passes that by itself can take the total up to 0.751 too high, as the 999,933 counts above do. The excess is given back by the next entry that can spare a count without falling below its measured tally.
  - The remainder is kept in whole units of 2^-62 of a count, so carrying it adds under 10^-12 of a count in a million intervals.
- A run is refused whole as `:too_large` if a total doesn't fit in an Int, or its length or mean rate in an F64. An uncertainty that overflows is infinite, and refuses nothing. None is ever negative or NaN.
- A number in a line is read as the nearest F64, and that's what is judged possible or not. So `1e-999` is 0, `-1e-999` is -0, and a fraction of `1.00000000000000001` is 1. One that's too large, such as `1e999`, is well formed, and is refused as an impossible, infinite value.
- A number in a line may leave out the digits on one side of its point, as in `.5` and `5.`, and its exponent may start with `e` or `E`. Names are in lower case. A negative zero is written as `-0`, so that it keeps its sign.
- Any of Unicode's white space is ignored around a line, but only spaces and tabs separate its parts. A part that holds any other white space, such as a line break, is malformed, wherever in the part that is. A byte order mark isn't white space.
