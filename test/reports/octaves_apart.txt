The tune has 7 notes and lasts 8 beats, 4 to a bar.

Entry spacings for 3 groups, best first:
  Spacing  Clash score  Clashing  Unison
  1 beat             0        0%     33%
  3 beats            0        0%     33%
  2 beats            0        0%     42%  two groups always in unison

Best: a new group every 1 beat.
Using 2 beats, as you asked.

No changes are needed.

No clashes remain.

It's hardly a round: two groups are always in unison.
Saved round.wav: 13 seconds, with group 1 on the left and group 3 on the right.
