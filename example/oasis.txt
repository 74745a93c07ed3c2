source seguia, usual 20 L/s, travel 20 min, fill 3000 L, seep 20 L/min

channel east, from seguia, travel 15 min, fill 1500 L, seep 10 L/min
garden Aicha, from east, travel 5 min, fill 300 L, seep 2 L/min, width 2
garden Brahim, from east, travel 8 min, fill 400 L, seep 3 L/min

garden Driss, from seguia, travel 30 min, fill 2500 L, seep 15 L/min
