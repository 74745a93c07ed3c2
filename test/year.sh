#!/bin/sh
# Replays a year of a large oasis: 400 gardens on 20 laterals, with a new turn every two hours.
set -eu

awk 'BEGIN {
  print "source main0, usual 30 L/s, travel 10 min, fill 3000 L, seep 20 L/min"
  for (m = 1; m <= 20; m++) {
    printf "channel main%d, from main%d, travel 2 min, fill 500 L, seep 3 L/min\n", m, m - 1
    printf "channel side%d, from main%d, travel 6 min, fill 800 L, seep 5 L/min\n", m, m
    for (g = 0; g < 20; g++)
      printf "garden g%d, from side%d, travel 3 min, fill 90 L, seep 40 L/h\n", (m - 1) * 20 + g, m
  }
}' > layout

awk 'BEGIN {
  split("31 28 31 30 31 30 31 31 30 31 30 31", days)
  for (month = 1; month <= 12; month++) for (day = 1; day <= days[month]; day++) {
    printf "2027-%02d-%02d\n00:00 flow 30 L/s\n12:00 flow 20 L/s\n", month, day
    for (hour = 0; hour < 24; hour += 2) {
      garden = turn++ % 400
      side = int(garden / 20) + 1
      printf "%d:00 turn g%d, until %d:59\n", hour, garden, hour + 1
      printf "%d:00 close g%d\n%d:00 open g%d\n", hour, (garden + 399) % 400, hour, garden
      if (garden % 20 == 0) for (m = 1; m <= 20; m++) {
        printf "%d:00 %s main%d\n", hour, (m <= side ? "open" : "close"), m
        printf "%d:00 %s side%d\n", hour, (m == side ? "open" : "close"), m
      }
    }
  }
  print "2028-01-01\n00:00 no change"
}' > log

"$PROGRAM" layout log > report
test "$(grep -c 'Turn of' report)" = 4380

# The last five lines are the balance. A year at an average of 25 L/s is 788,400,000 L.
check_balance() {
  tail -n 5 report | tr -d , | awk '
    NR < 5 { parts += $(NF - 1) }
    END { exit !(parts == 788400000 && $(NF - 1) == 788400000) }'
}
check_balance

# With every stretch full at the start, the first turn fills nothing, and no more water is admitted.
awk '{ print } END { print "2027-01-01"; for (g = 0; g < 400; g++) print "00:00 full g" g }' log > full
"$PROGRAM" layout full > report
sed -n '/Turn of 2027-01-01 00:00/,/^$/p' report > first
grep -q 'seepage on the way' first
test "$(grep -c 'filling dry channels' first)" = 0
check_balance

# Settle the same year, with a quarter of an hour of each turn given away.
awk '
  { print }
  $2 == "turn" { printf "%d:30 give g%d, until %d:45\n", $1, (substr($3, 2) + 7) % 400, $1 }
' log > gifts
"$PROGRAM" --settle layout gifts > settlement

# Each gift is 15 minutes at an average of 25 L/s, and the paybacks leave every garden even.
tr -d , < settlement | awk '
  NF == 15 { gardens++; gave += $10; net[$1] = $14 }
  $2 == "owes" { net[$1] += $4; net[$3] -= $4; paybacks++ }
  END {
    for (garden in net) if (net[garden] != 0) exit 1
    exit !(gardens == 400 && gave == 4380 * 15 * 1500 && paybacks > 0)
  }'
