# Notes

## Open questions
- **Should a hybrid detector need the marked call too?** Any detector that's partly paralyzable gives the same reading at two true rates. SPEC.md asks for the refusal only under the paralyzable model, and says that the hybrid one is solved. So a hybrid detector gives the lower rate with no marked call, unless its paralyzable fraction is exactly 1. A fraction of 0.999999 therefore gets nearly the paralyzable answer past a ban on the marked call. A lab that minds can ban `Detector.hybrid` as well.
- **Which hybrid model is meant?** SPEC.md names none, and speaks of one dead time. This is Lee and Gardner's, written with one dead time and the fraction of it that's paralyzable.

## Rules that must always hold
1. A paralyzable detector's reading is never corrected unless I made the marked low-branch call, and my lab can ban that call.
2. A reading above the most that my detector can show is refused, and never turned into a number.
3. The true rate that I get would produce the reading that I gave, and is never below that reading.
4. The uncertainty that I get is how far the true rate moves with my dead time's uncertainty.
5. A corrected tally is a whole number, and is never below the tally that I measured.
6. My corrected list has the same length and order as the list that I gave.
