# Frère Jacques (traditional), a well-known round
beats: 4
tempo: 120

C4 D4 E4 C4 | C4 D4 E4 C4 |
E4 F4 G4:2 | E4 F4 G4:2 |
G4:1/2 A4:1/2 G4:1/2 F4:1/2 E4 C4 | G4:1/2 A4:1/2 G4:1/2 F4:1/2 E4 C4 |
C4 G3 C4:2 | C4 G3 C4:2 |
