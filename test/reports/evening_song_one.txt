The tune has 13 notes and lasts 15 beats, 3 to a bar, with a pickup of 1 beat.

Entry spacings for 2 groups, best first:
  Spacing            Clash score  Clashing  Unison
  6 beats (2 bars)           216       15%     34%
  9 beats (3 bars)           216       15%     34%
  2 beats                    324       15%     23%
  13 beats                   324       15%     23%
  4 beats                    432       30%     23%
  11 beats                   432       30%     23%
  7 beats                    576       42%     15%
  8 beats                    576       42%     15%
  3 beats (1 bar)            636       53%     11%
  12 beats (4 bars)          636       53%     11%
  5 beats                    672       42%      7%
  10 beats                   672       42%      7%
  1 beat                     768       53%     15%
  14 beats                   768       53%     15%

Best: a new group every 6 beats (2 bars).
Using 3 beats (1 bar), as you asked.

Suggested changes, for every group to sing:
  Where         Change    Clash score
  bar 4 beat 1  D4 to C4  636 to 396
More may help: raise --changes to see.

The tune with those changes:
beats: 3
tempo: 100
G3! | [call C4:3/2 D4:1/2 E4!] | F4 E4 D4 | =call | C4 B3 r |
C4:2

7 clashes remain, for a score of 396:
  Score  Groups  Group ahead           Group behind          Clash
    108  1+2     C4, bar 5 beat 2      B3, bar 4 beat 2      minor second for 1 beat
     72  1+2     D4, bar 2 beat 3      E4, bar 1 beat 3      major second for 1 beat
     72  1+2     E4, bar 3 beat 3      D4, bar 2 beat 3      major second for 1 beat
     72  1+2     B3, bar 4 beat 2      C4, bar 3 beat 2      minor second for 1/2 beat
     24  1+2     D4, bar 1 beat 2 1/2  C4, bar 5 beat 2 1/2  major second for 1/2 beat  (wrap)
     24  1+2     E4, bar 2 beat 2 1/2  D4, bar 1 beat 2 1/2  major second for 1/2 beat
     24  1+2     D4, bar 3 beat 2 1/2  E4, bar 2 beat 2 1/2  major second for 1/2 beat
(wrap): the group ahead has started the tune again.

As written, it makes a rough round: two groups clash 53% of the time.
With the changes, it makes a rough round: two groups clash 38% of the time.
Saved round.wav: 20 seconds, with group 1 on the left and group 2 on the right.
Saved one.txt: the tune, with 1 change.
