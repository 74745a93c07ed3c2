# Reviews

## 2027-01-08, after `full` was added

One bug found.

### Bug: a log that ends while water is on its way can overcharge a neighbor

The layout:

    source s, usual 100 L/min, travel 10 min
    garden Brahim, from s, travel 0 min
    channel east, from s, travel 60 min
    garden Aicha, from east, travel 5 min, fill 3000 L

The log, in which Aicha's gate is still closed at the end:

    2027-03-01
    06:00 flow 100 L/min
    06:00 turn Aicha, until 07:00
    06:00 open east
    06:50 open Brahim
    07:10 close Brahim

**The right answer** is that Brahim's gate isn't charged yet, and `Nobody owes anything.` NOTES.md
says that if the log ends first, a gate "is charged only for what's sure to have got through, taking
the channels to be as dry as they could be". Aicha's ditch could well be dry when those 1,000 L were
due there, and it holds 3,000 L. They belong in the row that names no gate.

**The program** prints `1,000 L  gate Brahim opened at 06:50 (line 5) and left open`, with no row
for doubt, and `--settle` prints `Brahim owes Aicha 1,000 L, or 10 min`.

A longer log shows that the charge wasn't sure. Add `09:00 no change`, with or without
`07:45 open Aicha`, and Brahim's gate has no row, and nobody owes anything. Aicha gets 0 L, and does
even if Brahim never opens his gate.

It happens with seepage too. With `seep 60 L/min` in place of the `fill`, he owes 800 L, and 400 L
once `09:00 no change` is added. In 10,000 random logs, a gate's charge fell by over 60 L in six
turns when the log was carried further. The total of a turn's gates never fell.

### For the owner to decide

These follow the tickets or the notes, but could hurt a user. All use example/oasis.txt.

1. **A payback in next week's log becomes a new debt.** The example ends with `Brahim owes Aicha
   55,775 L, or 46 min`. Record those 46 minutes with `give` in a new log, as README.md says to, and
   it settles as `Aicha owes Brahim 55,200 L, or 46 min`. The keeper starts a log each week, and has
   no way to carry a debt over.
2. **Water that's taken as one log gives way to the next is owed in neither.** Aicha's turn is 03:00
   to 06:00, and at 06:00 her gate is closed and Brahim's opened. In one log, he owes her 40,445 L.
   Split it at 06:00, with `full` in the second, and both say `Nobody owes anything.`
3. **A first reading of 0 starts full stretches seeping,** though the ticket has them wait for "the
   log's first water". With `06:00 flow 0 L/s`, `06:00 full Aicha`, and 20 L/s and her turn from
   09:00, she loses all 4,800 L to `filling dry channels`. If the log ends while they're dry,
   `Lost by seepage` is 0 L, which is question 1 in NOTES.md.
4. **An entry after midnight, written under the old date, moves back a day with no warning.** Aicha's
   turn is 22:00 to 01:30, and the log has `23:00 open Brahim` and then `00:10 close Brahim`. Without
   a new date between them his gate stays open, and he owes 71,195 L in place of 26,690 L.
5. **"Left open" can be said of a gate that the log closes,** as in the bug's log. It means that the
   gate stayed open until the turn's water had gone by, which neither README.md nor NOTES.md says.

### What else was tried

- 10,000 random oases, with `full`, gifts, droughts and a leap day, against a separate simulation.
  Each line of the balance matched, as did what arrived of each turn, the gates' total against a
  perfect keeper, and the gifts' worth. Debts kept within their limits, and paybacks cleared every
  net. Each gate's own share wasn't compared.
- Arabic and accented names, an escape code in a name, a byte-order mark, CRLF, the years 0 and 9999,
  and the largest flow.
- The example's log cut at every byte, or given twice, the files swapped, the report piped back in, a
  full disk, and input and output that stall for two minutes. Nothing panicked.
- Size: nine years of the example's oasis took 1 s, and a year of 400 gardens at one fork 7 s. A year
  of 400 gardens along one channel, with all 400 of its own gates open, took 46 s and 30 MB.
