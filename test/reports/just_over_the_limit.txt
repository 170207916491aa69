The tune has 14 notes and lasts 13 beats, 4 to a bar.
It starts again 3 beats short of a whole bar. Is a rest missing at the end? Or is the tune 1 beat too long?

Entry spacings for 2 groups, best first:
  Spacing            Clash score  Clashing  Unison
  2 beats                    194       15%     15%
  11 beats                   194       15%     15%
  8 beats (2 bars)           216       15%      7%
  5 beats                    216       15%      7%
  12 beats (3 bars)          422       23%     15%
  1 beat                     422       23%     15%
  4 beats (1 bar)            540       38%     15%
  9 beats                    540       38%     15%
  3 beats                    580       39%     22%
  10 beats                   580       39%     22%
  6 beats                    610       38%     15%
  7 beats                    610       38%     15%

Best: a new group every 2 beats.
Whole bars are easier to cue, and the best of those is 8 beats (2 bars).

No changes were tried.

3 clashes remain, for a score of 194:
  Score  Groups  Group ahead             Group behind            Clash
    120  1+2     E4, bar 3 beat 3        D4, bar 3 beat 1        major second for 1 beat
     72  1+2     F4, bar 2 beat 4        G4, bar 2 beat 2        major second for 1 beat
      2  1+2     D4, bar 4 beat 1 23/24  E4, bar 3 beat 3 23/24  major second for 1/24 beat

It makes a rough round: two groups clash just over 15% of the time.
Saved round.wav: 17 seconds, with group 1 on the left and group 2 on the right.
