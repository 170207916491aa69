The tune has 8 notes and lasts 8 beats, 4 to a bar.

Entry spacings for 2 groups, best first:
  Spacing          Clash score  Clashing  Unison
  2 beats                  120       12%     37%
  6 beats                  120       12%     37%
  4 beats (1 bar)          192       25%      0%
  1 beat                   384       37%      0%
  3 beats                  384       37%      0%
  5 beats                  384       37%      0%
  7 beats                  384       37%      0%

Best: a new group every 2 beats.
Whole bars are easier to cue, and the best of those is 4 beats (1 bar).

The only small changes that help would leave the groups mostly in unison.

1 clash remains, for a score of 120:
  Score  Groups  Group ahead       Group behind      Clash
    120  1+2     G4, bar 1 beat 1  F4, bar 2 beat 3  major second for 1 beat  (wrap)
(wrap): the group ahead has started the tune again.

It makes a round: two groups clash 12% of the time, which passes by easily.
Saved round.wav: 11 seconds, with group 1 on the left and group 2 on the right.
