The tune has 8 notes and lasts 8 beats, 4 to a bar.

Entry spacings for 3 groups, best first:
  Spacing  Clash score  Clashing  Unison
  2 beats          144        8%     25%
  1 beat           672       25%      8%
  3 beats          672       25%      8%

Best: a new group every 2 beats.

The only small changes that help would leave the groups mostly in unison.

2 clashes remain, for a score of 144:
  Score  Groups  Group ahead       Group behind      Clash
     72  1+3     G4, bar 1 beat 2  F4, bar 2 beat 2  major second for 1 beat  (wrap)
     72  1+3     F4, bar 2 beat 2  G4, bar 1 beat 2  major second for 1 beat
(wrap): the group ahead has started the tune again.

It makes a round: two groups clash 8% of the time, which passes by easily.
Saved round.wav: 13 seconds, with group 1 on the left and group 3 on the right.
