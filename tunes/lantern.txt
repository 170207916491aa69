# A camp tune that is almost a round. Its opening and its last note are locked.
beats: 3
tempo: 132

C4! | F4:2! G4! | A4:2 F4 | Bb4 A4 G4 | F4:2 G4 |
A4:2 Bb4 | C5:2 Bb4 | D5 C5 Bb4 | A4:2 C5 |
D5:2 C5 | A4 G4 F4 | G4:2 E4 | F4:2!
