2027-03-01
06:00 turn Aicha, until 09:00
09:00 turn Brahim, until 11:00
11:00 turn Driss, until 14:00

06:00 flow 20 L/s
06:00 open east
06:00 open Aicha
07:30 open Brahim    # found open, and nobody owns up
08:10 close Brahim
09:00 close Aicha    # on the hour, with her water still in the channel
09:00 open Brahim
11:20 close east
11:20 open Driss
12:00 flow 14.5 L/s
15:00 no change
