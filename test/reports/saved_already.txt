The tune has 7 notes and lasts 8 beats, 4 to a bar.

Entry spacings for 2 groups, best first:
  Spacing          Clash score  Clashing  Unison
  2 beats                   72       12%     12%
  6 beats                   72       12%     12%
  3 beats                   96       12%     12%
  5 beats                   96       12%     12%
  4 beats (1 bar)          144       25%      0%
  1 beat                   696       75%     12%
  7 beats                  696       75%     12%

Best: a new group every 2 beats.
Whole bars are easier to cue, and the best of those is 4 beats (1 bar).

No small change to an unlocked note helps.

1 clash remains, for a score of 72:
  Score  Groups  Group ahead       Group behind      Clash
     72  1+2     G4, bar 2 beat 4  A4, bar 2 beat 2  major second for 1 beat

It makes a round: two groups clash 12% of the time, which passes by easily.
Saved round.wav: 11 seconds, with group 1 on the left and group 2 on the right.
Saved again.txt: the tune, with no changes.
