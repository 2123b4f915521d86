# Reviews

## 2027-01-07, at f611b55
I found no wrong correction, panic or slow input. Two answers differ from what README.md or NOTES.md says.

### Bugs
1. **A paralyzable run's total comes out far higher than README.md's limit says.**
   - Input: `Detector.paralyzable(1e-6).assume_low_branch().true_run(…)`, on 100,000 intervals of 1 ms. Their tallies came from simulating that detector, event by event, with a Poisson source of 500,000 per second.
   - Right answer: a total that's about 0.1% high, since README.md says "high by about the dead time over an interval's length", for every model. A user goes by that to choose how far to merge intervals.
   - What it did: the total was 0.42% high, with a mean of 502,133 ± 116 and nothing left out. At 700,000 per second, in 10,000 intervals of 10 ms, it was 0.15% high where README.md gives 0.01%. The limit did hold at 100,000 per second, and for a non-paralyzable detector at 500,000. Each interval's own correction is right, and the limit's words came from the owner's ticket.
2. **A line break before a name isn't refused as a malformed part** (minor, since the line is still refused).
   - Input: `calibration.from_line("dead_time=1e-4 \nfraction=0")`.
   - Right answer: `:malformed_part`, since NOTES.md says that "a line break inside it makes a malformed part".
   - What it did: `:unknown_name("\nfraction=0")`. Its message reads as if `fraction` weren't a known name.

### For the owner to decide
- **A line drops the low-branch assumption, and its writer isn't told.** `Detector.paralyzable(1e-6).assume_low_branch()` corrects 200,000 to 259,171.1. Written and read back, it refuses that as `:two_valued`. The ticket asks for the same answers "with nothing more to do", but SPEC.md allows them only through the marked call. This is NOTES.md's open question, and I'd keep the refusal.
- **A line that's cut short can read as another detector.** `dead_time=0.0001 uncertainty=0.000002 fraction=0.3`, less its last one or two characters, is accepted as non-paralyzable. It corrects 2000 to 2500 ± 12.5, and not to 2542.7 ± 15.0. What's left is well formed, so only a change to the format could catch it.
- **A file that starts with a byte order mark is refused, with a baffling message.** The mark is invisible, so it reads `"dead_time=1e-4" doesn't name dead_time, uncertainty or fraction`. Some editors add one.
- **A lab that bans `Detector.hybrid` can't share any calibration.** Even a program that only writes a non-paralyzable detector's line doesn't build. README.md says so.

These known gaps are as they were when you settled them:
- A swamped hybrid gets a confident, low answer with no marked call. At 1 ± 0.01 µs, a true 5,000,000 per second comes back as 133,760 ± 199 at a fraction of 0.5, and as 34,886 ± 13 at `0.7 + 0.2 + 0.1`.
- An extreme total can be off by more than half a count. Non-paralyzable at 1 µs, 999,933 counts in 1 s come out 0.67 high. At 1 ns, a million intervals of 9 × 10^8 counts in 1 s come out 2 high, in 9 × 10^15.

### What I tried
All of it went through a caller that isn't committed.
- **Runs:** 30,000 random intervals under all three models, against a 60-digit reference. Rates and uncertainties, the summaries' included, agreed to 1 part in 10^11, and every total so far was within half a count. Another 5,000 runs, with 19,406 exact halves and refused intervals among them, matched exact fractions. Ten million intervals took 1 to 3 s.
- **Edges:** readings at and just under the maximum for 300 fractions, and 20,000 calls with zeros, subnormal and huge values. None gave a NaN or a negative figure.
- **Lines:** 200,000 good and damaged lines against a separate parser, 100,000 round trips to the last bit, every cut of a written line, a line given twice, and a number of 100 MB.
- **The ban:** a constant, a stored function and a JSON wrapper each fail to build.
- **The proofs:** in a scratch copy, I made every number in a line read as infinite, and made a run refuse a saturated interval as `:too_large`. All 81 claims were still proved, though tests catch both slips. So README.md called too much proved there.
