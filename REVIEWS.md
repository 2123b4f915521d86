# Reviews

## 2027-01-07, at f611b55
I found no wrong correction, panic or slow input. Two answers differ from what README.md or NOTES.md says.

### Bugs
1. **A paralyzable run's total comes out far higher than README.md's limit says.**
   - Input: `Detector.paralyzable(1e-6).assume_low_branch().true_run(…)`, on 100,000 intervals of 1 ms. Their tallies came from simulating that detector, event by event, with a Poisson source of 500,000 per second.
   - Right answer: a total that's about 0.1% high, since README.md says "high by about the dead time over an interval's length", for every model. A user goes by that to choose how far to merge intervals.
   - What it did: the total was 0.42% high, with a mean of 502,133 ± 116 and nothing left out. At 700,000 per second, in 10,000 intervals of 10 ms, it was 0.15% high where README.md gives 0.01%. The limit did hold at 100,000 per second, and for a non-paralyzable detector at 500,000. Each interval's own correction is right, and the limit's words came from the owner's ticket.
2. **A line break before a name isn't refused as a malformed part** (minor, since the line is still refused).
   - Input: `calibration.from_line("dead_time=1e-4 \nfraction=0")`.
   - Right answer: `:malformed_part`, since NOTES.md says that "a line break inside it makes a malformed part".
   - What it did: `:unknown_name("\nfraction=0")`. Its message reads as if `fraction` weren't a known name.

### For the owner to decide
- **A line drops the low-branch assumption, and its writer isn't told.** `Detector.paralyzable(1e-6).assume_low_branch()` corrects 200,000 to 259,171.1. Written and read back, it refuses that as `:two_valued`. The ticket asks for the same answers "with nothing more to do", but SPEC.md allows them only through the marked call. This is NOTES.md's open question, and I'd keep the refusal.
- **A line that's cut short can read as another detector.** `dead_time=0.0001 uncertainty=0.000002 fraction=0.3`, less its last one or two characters, is accepted as non-paralyzable. It corrects 2000 to 2500 ± 12.5, and not to 2542.7 ± 15.0. What's left is well formed, so only a change to the format could catch it.
- **A file that starts with a byte order mark is refused, with a baffling message.** The mark is invisible, so it reads `"dead_time=1e-4" doesn't name dead_time, uncertainty or fraction`. Some editors add one.
- **A lab that bans `Detector.hybrid` can't share any calibration.** Even a program that only writes a non-paralyzable detector's line doesn't build. README.md says so.

These known gaps are as they were when you settled them:
- A swamped hybrid gets a confident, low answer with no marked call. At 1 ± 0.01 µs, a true 5,000,000 per second comes back as 133,760 ± 199 at a fraction of 0.5, and as 34,886 ± 13 at `0.7 + 0.2 + 0.1`.
- An extreme total can be off by more than half a count. Non-paralyzable at 1 µs, 999,933 counts in 1 s come out 0.67 high. At 1 ns, a million intervals of 9 × 10^8 counts in 1 s come out 2 high, in 9 × 10^15.

### What I tried
All of it went through a caller that isn't committed.
- **Runs:** 30,000 random intervals under all three models, against a 60-digit reference. Rates and uncertainties, the summaries' included, agreed to 1 part in 10^11, and every total so far was within half a count. Another 5,000 runs, with 19,406 exact halves and refused intervals among them, matched exact fractions. Ten million intervals took 1 to 3 s.
- **Edges:** readings at and just under the maximum for 300 fractions, and 20,000 calls with zeros, subnormal and huge values. None gave a NaN or a negative figure.
- **Lines:** 200,000 good and damaged lines against a separate parser, 100,000 round trips to the last bit, every cut of a written line, a line given twice, and a number of 100 MB.
- **The ban:** a constant, a stored function and a JSON wrapper each fail to build.
- **The proofs:** in a scratch copy, I made every number in a line read as infinite, and made a run refuse a saturated interval as `:too_large`. All 81 claims were still proved, though tests catch both slips. So README.md called too much proved there.

## 2027-01-07, at cc0af35
This looked where the review above didn't. I found no wrong correction, panic or slow input, and one bug in the ban that README.md gives. The two bugs above are still open.

### Bugs
1. **README.md's ban doesn't stop a lab's other programs from taking the low branch.**
   - Input: a lab's project with the package added as `lab/deadtime`, a src/main.stet that makes no marked call, and README.md's block in its package.stet:

     ```
     limits src/main.stet
       nobody may use lab/deadtime.Detector.assume_low_branch
     ```

     A second program, src/other/main.stet, prints `Detector.paralyzable(1e-6).assume_low_branch().true_rate(200_000.0).rate.to_fixed(1)`.
   - Right answer: it doesn't build. README.md says "A lab can ban that call in its package.stet, and a program that makes it then doesn't build", and doesn't say that this holds for only one program.
   - What it did: `stet check`, `stet build` and `stet release` all passed, and out/other printed 259171.1. The release lists the opt-out as a risk, but doesn't stop. A loose src/analyze.stet under `stet run`, and a library built for Python, got that rate too. README.md's other two bans, on `other opt-outs` and `Detector.hybrid`, miss the second program as well. Under a `limits` line with no path, the second program and the library were both refused.

### For the owner to decide
- **The first bug above applies to hybrids too.** I simulated one with a fraction of 0.3 at 1 µs, at 1,100,000 per second, for 100,000 intervals of 10 ms. Its mean was 1,101,701 ± 111 with nothing left out, which is 0.15% high where README.md gives 0.01%. So new words for that limit should cover them.
- **A refused tally's message seems to contradict itself.** The demo's tally of 900 in 0.1 s is refused because "the model's maximum is 4670.28…". That's a rate, but the message gives no unit, and 900 is below it.
- **A refused line's message repeats control characters as they are.** Printing the one for `fraction=0.3`, an escape and `[2J` sends the terminal its code to clear the screen. Lines come from other people's files.

### What I tried
All of it went through callers that aren't committed.
- **The ban,** within src/main.stet: a field's default, a parameter's default, a `Shown` text, a `Bytes` wrapper, editing the field, adding a method, a private method and a package that wraps the call. Each fails to build.
- **Counting uncertainties against simulated detectors,** event by event, under all three models. In 11 of 12 runs they matched the rates' scatter to 3%, and covered the true rate 66 to 70% of the time. The other was paralyzable at 90% of 1/τ, where a quarter of the intervals were left out, and the mean was 2.4% low, as README.md warns.
- **Known answers:** 60,000 true rates, taken to a reading at 80 digits and back, with fractions down to 10^-320. Wherever a float reading could determine them, rates and uncertainties were within about twice what its rounding explains. Another 20,000 readings around the exact maximum were all judged rightly, to 3 epsilons.
- **The list call:** 308,000 non-paralyzable tallies against exact fractions. The 584 that differed were all above 3 × 10^10, where NOTES.md allows it, and the worst was 58 off in 8 × 10^15. In 476 lists that climb to the maximum, a higher tally always got a higher correction. A million tallies took about a second at worst.
- **One change at a time:** 2,000 runs were shuffled, cut short, put in another unit of time and given twice the σ. Only what should change did.
- **Hard numbers in a line:** 30,000 at or beside the midpoint of two floats, with up to 2,000 digits, and some with 2 million zeros or an exponent past 2^64. Each was read as the nearest float, or refused as infinite.
- **Other builds:** development, plain and release builds gave the same bits for the known answers, lists and lines. The 99 tests pass as JavaScript and as Wasm, the package publishes, and README.md's four examples print what they say.
