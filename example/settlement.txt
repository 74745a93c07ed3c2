Settling up for 2027-03-01 06:00 to 15:00

Garden        Due    Arrived  Taken from it   It took  It gave  Given to it        Net
Aicha   216,000 L  148,986 L       55,775 L       0 L      0 L          0 L   55,775 L
Brahim  144,000 L  140,040 L            0 L  55,775 L      0 L          0 L  -55,775 L
Driss   216,000 L  167,600 L            0 L       0 L      0 L          0 L        0 L

Brahim took 55,775 L of Aicha's

Brahim owes Aicha 55,775 L, or 46 min
