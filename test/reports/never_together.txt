The tune has 2 notes and lasts 8 beats, 4 to a bar.

Entry spacings for 2 groups, best first:
  Spacing          Clash score  Clashing  Unison
  1 beat                     0        0%      0%
  7 beats                    0        0%      0%
  4 beats (1 bar)            0         -       -  the groups never sing together
  2 beats                    0         -       -  the groups never sing together
  3 beats                    0         -       -  the groups never sing together
  5 beats                    0         -       -  the groups never sing together
  6 beats                    0         -       -  the groups never sing together

Best: a new group every 1 beat.
Using 4 beats (1 bar), as you asked.

No changes are needed.

No clashes remain.

It isn't a round: the groups never sing together.
Saved round.wav: 13 seconds, with group 1 on the left and group 2 on the right.
