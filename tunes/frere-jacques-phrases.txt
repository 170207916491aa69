# Frère Jacques (traditional), with each phrase marked so that its repeat stays the same
beats: 4
tempo: 120

[jacques C4 D4 E4 C4] | =jacques |
[dormez E4 F4 G4:2] | =dormez |
[matines G4:1/2 A4:1/2 G4:1/2 F4:1/2 E4 C4] | =matines |
[ding C4 G3 C4:2] | =ding |
