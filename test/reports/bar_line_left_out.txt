The tune has 8 notes and lasts 8 beats, 4 to a bar, with a pickup of 1 beat.

Entry spacings for 3 groups, best first:
  Spacing  Clash score  Clashing  Unison
  2 beats          336       16%      0%
  3 beats          360       16%      0%
  1 beat          1896       66%      8%

Best: a new group every 2 beats.

Suggested changes, for every group to sing:
  Where         Change    Clash score
  bar 2 beat 2  B4 to C5  336 to 120
  bar 1 beat 1  D4 to C4  120 to 0

The tune with those changes:
beats: 4
tempo: 100
C4 | C4 E4 F4 G4 | A4 C5 C5

No clashes remain.

As written, it makes a rough round: two groups clash 16% of the time.
With the changes, it makes a round, with no clashes at all!
Saved round.wav: 13 seconds, with group 1 on the left and group 3 on the right.
