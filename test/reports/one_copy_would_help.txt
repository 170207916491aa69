The tune has 12 notes and lasts 12 beats, 4 to a bar.

Entry spacings for 2 groups, best first:
  Spacing           Clash score  Clashing  Unison
  3 beats                    96        8%     16%
  9 beats                    96        8%     16%
  5 beats                   276       16%      8%
  7 beats                   276       16%      8%
  1 beat                    444       25%      0%
  11 beats                  444       25%      0%
  4 beats (1 bar)           648       33%     33%
  8 beats (2 bars)          648       33%     33%
  2 beats                   792       41%     41%
  10 beats                  792       41%     41%
  6 beats                   360       16%     50%  mostly unison

Best: a new group every 3 beats.
Whole bars are easier to cue, and the best of those is 4 beats (1 bar).

No small change to an unlocked note helps.

1 clash remains, for a score of 96:
  Score  Groups  Group ahead       Group behind      Clash
     96  1+2     D4, bar 2 beat 2  E4, bar 1 beat 3  major second for 1 beat

It makes a round: two groups clash 8% of the time, which passes by easily.
Saved round.wav: 17 seconds, with group 1 on the left and group 2 on the right.
