The tune has 32 notes and lasts 32 beats, 4 to a bar.

Entry spacings for 3 groups, best first:
  Spacing            Clash score  Clashing  Unison
  8 beats (2 bars)             0        0%     29%
  12 beats (3 bars)            0        0%     29%
  2 beats                    768       11%     35%
  10 beats                   912       13%     22%
  6 beats                    960       14%     28%
  14 beats                  1008       14%     30%
  15 beats                  1632       18%     15%
  11 beats                  1704       19%     17%
  7 beats                   1752       19%     18%
  13 beats                  1824       20%     18%
  3 beats                   1824       20%     27%
  1 beat                    1872       21%     26%
  9 beats                   1992       22%     17%
  5 beats                   1992       23%     25%
  4 beats (1 bar)              0        0%     54%  mostly unison

Best: a new group every 8 beats (2 bars).

No changes are needed.

No clashes remain.

It makes a round, with no clashes at all!
Saved round.wav: 41 seconds, with group 1 on the left and group 3 on the right.
Saved final.txt: the tune, with no changes.
