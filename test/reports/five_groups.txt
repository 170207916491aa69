The tune has 7 notes and lasts 12 beats, 6 to a bar, with a pickup of 1 beat.

Entry spacings for 5 groups, best first:
  Spacing  Clash score  Clashing  Unison
  2 beats         1440       10%     23%
  1 beat          2124       13%     30%

Best: a new group every 2 beats.

Suggested changes, for every group to sing:
  Where         Change     Clash score
  bar 1 beat 4  A4 to F#4  1440 to 864
More may help: raise --changes to see.

The tune with those changes:
beats: 6
tempo: 180
A3 | D4:2 F#4 F#4:2 Bb4! | A4:3 F#4:2

3 clashes remain, for a score of 864:
  Score  Groups      Group ahead        Group behind       Clash
    432  1+2 to 4+5  A4, bar 2 beat 2   Bb4, bar 1 beat 6  minor second for 1 beat
    216  1+4 2+5     A3, pickup beat 6  Bb4, bar 1 beat 6  minor second for 1 beat  (wrap)
    216  1+4 2+5     Bb4, bar 1 beat 6  A3, pickup beat 6  minor second for 1 beat
(wrap): the group ahead has started the tune again.

As written, it makes a round: two groups clash 10% of the time, which passes by easily.
With the changes, it makes a round: two groups clash 6% of the time, which passes by easily.
Saved round.wav: 11 seconds, with group 1 on the left and group 5 on the right.
