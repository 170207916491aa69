The tune has 54 notes and lasts 32 beats, 2 to a bar.

Entry spacings for 4 groups, best first:
  Spacing            Clash score  Clashing  Unison
  4 beats (2 bars)           704        8%     13%
  5 beats                    832        9%     24%
  3 beats                    880        9%     33%
  7 beats                    912        8%     28%
  9 beats                    912        8%     28%
  6 beats (3 bars)           944       10%     22%
  10 beats (5 bars)          944       10%     22%
  1 beat                    1088       11%     34%
  2 beats (1 bar)           1104       11%     22%
  8 beats (4 bars)           256        2%     47%  two groups always in unison

Best: a new group every 4 beats (2 bars).

No changes were tried.

24 clashes remain, for a score of 704:
  Score  Groups       Group ahead            Group behind           Clash
     48  1+2 2+3 3+4  C4, bar 1 beat 2 2/3   D4, bar 15 beat 2 2/3  major second for 1/3 beat   (wrap)
     48  1+2 2+3 3+4  D4, bar 2 beat 1 2/3   C4, bar 16 beat 1 2/3  major second for 1/3 beat   (wrap)
     48  1+2 2+3 3+4  D4, bar 3 beat 1 2/3   C4, bar 1 beat 1 2/3   major second for 1/3 beat
     48  1+2 2+3 3+4  G4, bar 5 beat 2 2/3   F4, bar 3 beat 2 2/3   major second for 1/3 beat
     48  1+2 2+3 3+4  C4, bar 9 beat 2 2/3   D4, bar 7 beat 2 2/3   major second for 1/3 beat
     48  1+2 2+3 3+4  D4, bar 10 beat 1 2/3  C4, bar 8 beat 1 2/3   major second for 1/3 beat
     48  1+2 2+3 3+4  D4, bar 11 beat 1 2/3  C4, bar 9 beat 1 2/3   major second for 1/3 beat
     48  1+2 2+3 3+4  G4, bar 13 beat 2 2/3  F4, bar 11 beat 2 2/3  major second for 1/3 beat
     32  1+3 2+4      D4, bar 2 beat 1 2/3   E4, bar 14 beat 1 2/3  major second for 1/3 beat   (wrap)
     32  1+3 2+4      E4, bar 6 beat 1 2/3   D4, bar 2 beat 1 2/3   major second for 1/3 beat
     32  1+3 2+4      D4, bar 10 beat 1 2/3  E4, bar 6 beat 1 2/3   major second for 1/3 beat
     32  1+3 2+4      E4, bar 14 beat 1 2/3  D4, bar 10 beat 1 2/3  major second for 1/3 beat
     24  1+2 2+3 3+4  C5, bar 5 beat 1 2/3   D4, bar 3 beat 1 2/3   minor seventh for 1/3 beat
     24  1+2 2+3 3+4  C5, bar 13 beat 1 2/3  D4, bar 11 beat 1 2/3  minor seventh for 1/3 beat
     16  1+4          C4, bar 1 beat 1 2/3   D4, bar 11 beat 1 2/3  major second for 1/3 beat   (wrap)
     16  1+4          F4, bar 3 beat 2 2/3   G4, bar 13 beat 2 2/3  major second for 1/3 beat   (wrap)
     16  1+4          D4, bar 7 beat 2 2/3   C4, bar 1 beat 2 2/3   major second for 1/3 beat
     16  1+4          C4, bar 8 beat 1 2/3   D4, bar 2 beat 1 2/3   major second for 1/3 beat
     16  1+4          C4, bar 9 beat 1 2/3   D4, bar 3 beat 1 2/3   major second for 1/3 beat
     16  1+4          F4, bar 11 beat 2 2/3  G4, bar 5 beat 2 2/3   major second for 1/3 beat
     16  1+4          D4, bar 15 beat 2 2/3  C4, bar 9 beat 2 2/3   major second for 1/3 beat
     16  1+4          C4, bar 16 beat 1 2/3  D4, bar 10 beat 1 2/3  major second for 1/3 beat
      8  1+4          D4, bar 3 beat 1 2/3   C5, bar 13 beat 1 2/3  minor seventh for 1/3 beat  (wrap)
      8  1+4          D4, bar 11 beat 1 2/3  C5, bar 5 beat 1 2/3   minor seventh for 1/3 beat
(wrap): the group ahead has started the tune again.

It makes a round: two groups clash 8% of the time, which passes by easily.
Saved round.wav: 48 seconds, with group 1 on the left and group 4 on the right.
