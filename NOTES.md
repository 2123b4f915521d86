# Notes

## Open questions
None.

## Rules that must always hold
1. A paralyzable detector's reading, list or run is never corrected unless I made the marked low-branch call, and a line never makes it for me. With README.md's ban, no program, script or library in my lab's project can make that call, and README.md names whatever is beyond the ban's reach.
2. A reading above the most that my detector can show is refused, and never turned into a number.
3. The true rate that I get would produce the reading that I gave, and is never below that reading.
4. The uncertainty that I get from the dead time is how far the true rate moves with my dead time's uncertainty.
5. My corrected list or run has one entry for each tally that I gave, in the same order. Each is a whole number that's never below what I measured, or in a run it may be a refusal.
6. Rounding never costs my run, or adds to it, more than half a count, however long it is. The limits that floats put on this are below.
7. My detector's numbers come back from its line exactly, to the last bit.
8. A line that's malformed or impossible is refused, and never guessed at.
9. A refusal's reason is true of what it refuses.
10. A refused line's message is all printable ASCII, whatever the line holds.

## Other rules

### Refusals
- `:two_valued` comes before any other refusal, even for a reading of 0, an empty list or run, or a dead time of 0. A bad length comes before a negative tally.
- A rate, a tally, a dead time or an uncertainty that's negative or not finite is refused, and so is an interval's length that isn't finite and above 0. A dead time of 0 is allowed, and loses nothing.
- Under every model, a reading of 1 / dead time, or within 4 epsilons (about 9 parts in 10^16) below it, is refused as `:above_maximum`. Rounding can't tell it from a saturated detector. So the maximum itself is refused if the paralyzable fraction is 0, or under about 3 × 10^-31, and is otherwise accepted.
- A refusal for the maximum gives it as a rate, even for a tally: `no true rate gives this reading: the model's maximum rate is X counts per unit of time`.
- `:too_large` refuses a rate that doesn't fit in an F64, and a corrected tally that doesn't fit in an Int. It refuses a run whole if a total doesn't fit in an Int, or its length or mean rate in an F64. An uncertainty that overflows is infinite, and refuses nothing.

### Rounding
An interval's *strain* is its lost events, times its true rate over its measured rate. The error that floats leave in its correction grows with that.

- A correction that's short of a half by up to 4 epsilons of its strain counts as a half, so times such as 0.1 and 0.3 act as their decimals would. That margin is its *allowance*. So 999,933 counts in 1 s with a dead time of 1 µs give 14,924,373,135, though the exact correction ends in 134.33. Where the allowance would be a quarter of a count or more, as at 3 × 10^14 lost events or very near saturation, none is made, and the last digits of the tally aren't certain.
- In a run, each interval also gets the allowances of those before it, but no more than 0.0001 of a count from them, so that they can't build up. So an exact half may go down once the run's strains add up to about 10^11.
- An interval whose own strain is over 10^11 can take a run's total up to 0.751 too high, as the 999,933 counts above do. The excess is given back by the next entry that can spare a count without falling below its measured tally.
- Each interval's lost events are worked out in floats, to about 15 digits, and to fewer near the maximum. Like intervals err alike, so a total's last digits aren't certain once a run has lost some 10^14 events, or has an interval very near the maximum.
- A run's remainder is kept in whole units of 2^-62 of a count, so carrying it adds under 10^-12 of a count in a million intervals.

### Lines
- A number is read as the nearest F64, and that's what is judged possible or not. So `1e-999` is 0, `-1e-999` is -0, and a fraction of `1.00000000000000001` is 1. One that's too large, such as `1e999`, is well formed, and is refused as an impossible, infinite value.
- A number may leave out the digits on one side of its point, as in `.5` and `5.`, and its exponent may start with `e` or `E`. Names are in lower case. A negative zero is written as `-0`, so that it keeps its sign.
- Any of Unicode's white space is ignored around a line, but only spaces and tabs separate its parts. A part that holds any other white space, such as a line break, is malformed, wherever in the part that is. A byte order mark isn't white space.
