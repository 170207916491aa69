# Row, Row, Row Your Boat (traditional), in 6/8 counted as two beats of three
beats: 2
tempo: 96

C4 C4 | C4:2/3 D4:1/3 E4 |
E4:2/3 D4:1/3 E4:2/3 F4:1/3 | G4:2 |
C5:1/3 C5:1/3 C5:1/3 G4:1/3 G4:1/3 G4:1/3 | E4:1/3 E4:1/3 E4:1/3 C4:1/3 C4:1/3 C4:1/3 |
G4:2/3 F4:1/3 E4:2/3 D4:1/3 | C4:2 |
