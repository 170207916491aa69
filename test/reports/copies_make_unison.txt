The tune has 12 notes and lasts 12 beats, 4 to a bar.

Entry spacings for 2 groups, best first:
  Spacing           Clash score  Clashing  Unison
  1 beat                    312       25%     33%
  11 beats                  312       25%     33%
  2 beats                   396       33%     33%
  10 beats                  396       33%     33%
  4 beats (1 bar)           432       33%     33%
  8 beats (2 bars)          432       33%     33%
  6 beats                   504       33%     33%
  5 beats                   576       41%     16%
  7 beats                   576       41%     16%
  3 beats                   696       50%     25%
  9 beats                   696       50%     25%

Best: a new group every 1 beat.
Whole bars are easier to cue, and the best of those is 4 beats (1 bar).

The only small changes that help would leave the groups mostly in unison.

3 clashes remain, for a score of 312:
  Score  Groups  Group ahead       Group behind      Clash
    120  1+2     E4, bar 1 beat 1  D4, bar 3 beat 4  major second for 1 beat  (wrap)
     96  1+2     D4, bar 1 beat 4  E4, bar 1 beat 3  major second for 1 beat
     96  1+2     D4, bar 3 beat 4  E4, bar 3 beat 3  major second for 1 beat
(wrap): the group ahead has started the tune again.

It makes a rough round: two groups clash 25% of the time.
Saved round.wav: 16 seconds, with group 1 on the left and group 2 on the right.
