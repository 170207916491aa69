# Notes

## Open questions about the spec
- **Which spacings are "every entry spacing"?** Taken as every whole number of beats that brings the last group in before the first has finished, with the same gap between each group and the next.
- **Does unison "harmonize"?** It never clashes, so a tune that repeats itself would win by not being a round at all. Taken as no: a spacing that is mostly unison is scored and listed, but ranks below all the others.
- **Is a fourth a clash?** Strict counterpoint says so, but campfire rounds are full of them. Taken as no.
- **Are spacings compared before or after repair?** Before. Only the chosen spacing is repaired.

## Rules that must always hold
1. Every group sings exactly the same notes and lengths, offset by its entry.
2. A repair never touches my rhythm.
3. A repair never touches a note that I locked.
4. Each repair lowers the total clash score, with the changed note sung by every group.
5. Every clash between any two groups is counted and listed, including those where the tune wraps around to its beginning.
6. No spacing that makes real harmony has a lower score than the one I'm told is best.
7. My tune's file is never overwritten.
