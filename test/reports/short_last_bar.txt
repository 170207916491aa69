The tune has 7 notes and lasts 7 beats, 4 to a bar.
It starts again 1 beat short of a whole bar. Is a rest missing at the end? Or is the tune 3 beats too long?

Entry spacings for 2 groups, best first:
  Spacing          Clash score  Clashing  Unison
  2 beats                    0        0%     14%
  5 beats                    0        0%     14%
  4 beats (1 bar)           96       14%      0%
  3 beats                   96       14%      0%
  1 beat                   696       85%      0%
  6 beats                  696       85%      0%

Best: a new group every 2 beats.
Whole bars are easier to cue, and the best of those is 4 beats (1 bar).

No changes are needed.

No clashes remain.

It makes a round, with no clashes at all!
Saved round.wav: 10 seconds, with group 1 on the left and group 2 on the right.
