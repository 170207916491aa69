The tune has 7 notes and lasts 8 beats, 4 to a bar.

Entry spacings for 2 groups, best first:
  Spacing          Clash score  Clashing  Unison
  2 beats                   72       12%     12%
  6 beats                   72       12%     12%
  3 beats                   96       12%     12%
  5 beats                   96       12%     12%
  4 beats (1 bar)          144       25%      0%
  1 beat                   696       75%     12%
  7 beats                  696       75%     12%

Best: a new group every 2 beats.
Whole bars are easier to cue, and the best of those is 4 beats (1 bar).
Using 1 beat, as you asked.

No changes were tried.

6 clashes remain, for a score of 696:
  Score  Groups  Group ahead       Group behind      Clash
    144  1+2     F4, bar 1 beat 4  E4, bar 1 beat 3  minor second for 1 beat
    120  1+2     D4, bar 1 beat 2  C4, bar 1 beat 1  major second for 1 beat
    120  1+2     G4, bar 2 beat 1  F4, bar 1 beat 4  major second for 1 beat
    120  1+2     A4, bar 2 beat 2  G4, bar 2 beat 1  major second for 1 beat
     96  1+2     E4, bar 1 beat 3  D4, bar 1 beat 2  major second for 1 beat
     96  1+2     G4, bar 2 beat 3  A4, bar 2 beat 2  major second for 1 beat

It makes a rough round: two groups clash 75% of the time.
Saved round.wav: 11 seconds, with group 1 on the left and group 2 on the right.
Saved songs/copy.txt: the tune, with no changes.
