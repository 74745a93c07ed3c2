Replay of 2027-03-01 06:00 to 15:00

Aicha: 40 min from the source, 148,986 L in all
  Agreed turn                Watered                       Amount  Whose turn
  2027-03-01 06:00 to 09:00  2027-03-01 06:44 to 09:05  148,986 L  own

  Turn of 2027-03-01 06:00: 148,986 L arrived of 216,000 L due, 67,014 L short
    40,880 L  gate Aicha closed at 09:00 (line 11), 35 min early
    15,600 L  gate Brahim opened at 07:30 (line 9) and closed at 08:10 (line 10)
     5,734 L  seepage on the way
     4,800 L  filling dry channels
    Its water also reached Brahim (55,775 L).

Brahim: 43 min from the source, 195,815 L in all
  Agreed turn                Watered                       Amount  Whose turn
                             2027-03-01 07:39 to 08:18   15,080 L  Aicha's
                             2027-03-01 09:08 to 09:43   40,695 L  Aicha's
  2027-03-01 09:00 to 11:00  2027-03-01 09:43 to 11:43  140,040 L  own

  Turn of 2027-03-01 09:00: 140,040 L arrived of 144,000 L due, 3,960 L short
    3,960 L  seepage on the way

Driss: 50 min from the source, 175,950 L in all
  Agreed turn                Watered                       Amount  Whose turn
  2027-03-01 11:00 to 14:00  2027-03-01 11:52 to 14:50  167,600 L  own
                             2027-03-01 14:50 to 15:00    8,350 L  nobody's

  Turn of 2027-03-01 11:00: 167,600 L arrived of 216,000 L due, 48,400 L short
    39,600 L  low flow at the source, lowest as read at 12:00 (line 15)
     6,300 L  seepage on the way
     2,500 L  filling dry channels

All the water
  Delivered to gardens    520,751 L
  Lost by seepage          20,299 L
  Lost by spilling              0 L
  Still in the channels    47,550 L
  Admitted at the source  588,600 L
