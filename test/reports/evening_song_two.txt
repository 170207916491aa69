The tune has 13 notes and lasts 15 beats, 3 to a bar, with a pickup of 1 beat.

Entry spacings for 2 groups, best first:
  Spacing            Clash score  Clashing  Unison
  6 beats (2 bars)            96        7%     42%
  9 beats (3 bars)            96        7%     42%
  2 beats                    252       15%     23%
  13 beats                   252       15%     23%
  7 beats                    384       34%     15%
  8 beats                    384       34%     15%
  3 beats (1 bar)            396       38%     26%
  12 beats (4 bars)          396       38%     26%
  4 beats                    432       30%     23%
  11 beats                   432       30%     23%
  5 beats                    552       34%      7%
  10 beats                   552       34%      7%
  1 beat                     828       53%     15%
  14 beats                   828       53%     15%

Best: a new group every 6 beats (2 bars).
Using 3 beats (1 bar), as you asked.

Suggested changes, for every group to sing:
  Where         Change    Clash score
  bar 4 beat 2  B3 to G3  396 to 216
More may help: raise --changes to see.

The tune with those changes:
beats: 3
tempo: 100
G3! | [call C4:3/2 D4:1/2 E4!] | F4 E4 D4 | =call | C4 G3 r |
C4:2

5 clashes remain, for a score of 216:
  Score  Groups  Group ahead           Group behind          Clash
     72  1+2     D4, bar 2 beat 3      E4, bar 1 beat 3      major second for 1 beat
     72  1+2     E4, bar 3 beat 3      D4, bar 2 beat 3      major second for 1 beat
     24  1+2     D4, bar 1 beat 2 1/2  C4, bar 5 beat 2 1/2  major second for 1/2 beat  (wrap)
     24  1+2     E4, bar 2 beat 2 1/2  D4, bar 1 beat 2 1/2  major second for 1/2 beat
     24  1+2     D4, bar 3 beat 2 1/2  E4, bar 2 beat 2 1/2  major second for 1/2 beat
(wrap): the group ahead has started the tune again.

As written, it makes a rough round: two groups clash 38% of the time.
With the changes, it makes a rough round: two groups clash 26% of the time.
Saved two.wav: 20 seconds, with group 1 on the left and group 2 on the right.
Saved two.txt: the tune, with 1 change.
