# Reviews

Each review describes the program as it then was. The overcharged neighbor, items 9 and 10, and
names with direction marks have since been mended, and README.md says what to do for items 1 and 2.

## 2027-01-08, after `full` was added

One bug found.

### Bug: a log that ends while water is on its way can overcharge a neighbor

The layout:

    source s, usual 100 L/min, travel 10 min
    garden Brahim, from s, travel 0 min
    channel east, from s, travel 60 min
    garden Aicha, from east, travel 5 min, fill 3000 L

The log, in which Aicha's gate is still closed at the end:

    2027-03-01
    06:00 flow 100 L/min
    06:00 turn Aicha, until 07:00
    06:00 open east
    06:50 open Brahim
    07:10 close Brahim

**The right answer** is that Brahim's gate isn't charged yet, and `Nobody owes anything.` NOTES.md
says that if the log ends first, a gate "is charged only for what's sure to have got through, taking
the channels to be as dry as they could be". Aicha's ditch could well be dry when those 1,000 L were
due there, and it holds 3,000 L. They belong in the row that names no gate.

**The program** prints `1,000 L  gate Brahim opened at 06:50 (line 5) and left open`, with no row
for doubt, and `--settle` prints `Brahim owes Aicha 1,000 L, or 10 min`.

A longer log shows that the charge wasn't sure. Add `09:00 no change`, with or without
`07:45 open Aicha`, and Brahim's gate has no row, and nobody owes anything. Aicha gets 0 L, and does
even if Brahim never opens his gate.

It happens with seepage too. With `seep 60 L/min` in place of the `fill`, he owes 800 L, and 400 L
once `09:00 no change` is added. In 10,000 random logs, a gate's charge fell by over 60 L in six
turns when the log was carried further. The total of a turn's gates never fell.

### For the owner to decide

These follow the tickets or the notes, but could hurt a user. All use example/oasis.txt.

1. **A payback in next week's log becomes a new debt.** The example ends with `Brahim owes Aicha
   55,775 L, or 46 min`. Record those 46 minutes with `give` in a new log, as README.md says to, and
   it settles as `Aicha owes Brahim 55,200 L, or 46 min`. The keeper starts a log each week, and has
   no way to carry a debt over.
2. **Water that's taken as one log gives way to the next is owed in neither.** Aicha's turn is 03:00
   to 06:00, and at 06:00 her gate is closed and Brahim's opened. In one log, he owes her 40,445 L.
   Split it at 06:00, with `full` in the second, and both say `Nobody owes anything.`
3. **A first reading of 0 starts full stretches seeping,** though the ticket has them wait for "the
   log's first water". With `06:00 flow 0 L/s`, `06:00 full Aicha`, and 20 L/s and her turn from
   09:00, she loses all 4,800 L to `filling dry channels`. If the log ends while they're dry,
   `Lost by seepage` is 0 L, which is question 1 in NOTES.md.
4. **An entry after midnight, written under the old date, moves back a day with no warning.** Aicha's
   turn is 22:00 to 01:30, and the log has `23:00 open Brahim` and then `00:10 close Brahim`. Without
   a new date between them his gate stays open, and he owes 71,195 L in place of 26,690 L.
5. **"Left open" can be said of a gate that the log closes,** as in the bug's log. It means that the
   gate stayed open until the turn's water had gone by, which neither README.md nor NOTES.md says.

### What else was tried

- 10,000 random oases, with `full`, gifts, droughts and a leap day, against a separate simulation.
  Each line of the balance matched, as did what arrived of each turn, the gates' total against a
  perfect keeper, and the gifts' worth. Debts kept within their limits, and paybacks cleared every
  net. Each gate's own share wasn't compared.
- Arabic and accented names, an escape code in a name, a byte-order mark, CRLF, the years 0 and 9999,
  and the largest flow.
- The example's log cut at every byte, or given twice, the files swapped, the report piped back in, a
  full disk, and input and output that stall for two minutes. Nothing panicked.
- Size: nine years of the example's oasis took 1 s, and a year of 400 gardens at one fork 7 s. A year
  of 400 gardens along one channel, with all 400 of its own gates open, took 46 s and 30 MB.

## 2027-01-08, a second look

No new wrong figure was found, and one harmless bug. The code hasn't changed since the review above,
so its bug still stands. Every log here uses example/oasis.txt, and begins with `2027-03-01`.

### Small bug: of two mistakes in a log, the later can be named first

    2027-03-01
    06:00 flow 20 L/s
    07:00 full Aicha
    2072-03-01
    06:00 full Driss

**The right answer** names line 3. NOTES.md says of `full`, "If several are at the wrong time, the
earliest is named", and that's what happens with 2028 in place of 2072.

**The program** names line 5: `this is over 10 years after the entry on line 3`. It does the same
with two wrong gifts, and names such a `full` before two turns that overlap. The line that's named
is always a real mistake in these cases, so only the order is wrong.

### For the owner to decide

These follow the tickets or the notes, but could hurt a user. They're numbered on from those above.

6. **A fall in the flow can raise a neighbor's debt, with no row for low flow.**

       06:00 flow 30 L/s
       06:00 full Aicha
       06:00 turn Aicha, until 08:00
       06:00 open east
       06:00 open Aicha
       06:35 open Brahim
       07:35 close Brahim
       07:00 flow 20 L/s
       10:00 no change

   Brahim takes only from the first hour's water, and owes 3,240 L. Make the second reading
   `10 L/s`, half the usual flow, and he owes 34,820 L for the same water. NOTES.md lets high flow
   make up for low flow, but a grower could read this as paying for low flow, against rule 8.
7. **A neighbor owes for water that the holder couldn't have got.** At 06:00, the flow is 20 L/s,
   Aicha's turn starts and runs until 09:00, and `east` and `Driss` are opened. Her own gate never
   is, and the log ends at 11:00. She gets 0 L whether or not Driss opens his, but he owes her
   99,530 L.
8. **A gift counts in full when none of it arrives.** Add `10:14 give Aicha, until 11:00` and
   `10:49 close Brahim` to example/log.txt. Her gate is still closed, so she gets 0 L of the gift,
   but his debt falls from 55,775 L to 575 L.
9. **A mistyped year at the end of the last turn isn't refused,** since only a turn's start counts
   toward the ten years. At 06:00, the flow is 20 L/s, `east` and `Aicha` are opened, and there's
   `turn Aicha, until 2072-03-01 09:00`. At 09:20, `east` is closed and `Driss` opened, and the log
   ends at 15:00. Driss owes her 358,650 L. With 2027, nobody owes anything.
10. **A point between thousands is read as a decimal point.** `fill 3.000 L` in the layout is 3 L,
    with no warning, while `3,000 L`, `3 000 L` and `1.500 L` are refused.

### What else was tried

- Each gate's own share, on 12,000 random routes with droughts, and logs that outlast the water.
  Wrong gates were added one lapse at a time. Each lapse was charged exactly what it took off the
  water that arrived, and no earlier gate's row changed. How gates that are wrong together divide
  their lapse wasn't compared.
- Each debt's exact size, on 10,000 random oases, worked out from the printed gate rows and a
  separate simulation. Every `took` and `owes` line matched, in order. Shuffling those logs and
  moving them to 1969 changed only the report's dates and line numbers.
- Files reached through links or a pipe, a loop of links, a folder, a file name that isn't UTF-8,
  Latin-1, UTF-16 and lone CRs. Each was read rightly or refused.
- Names that look like keywords or dates, accents written in two ways, and odd numbers, dates and
  times. A name that differs by a no-break space, a curly apostrophe or a right-to-left mark is
  refused as unknown, as is `idris` for `İdris`.
- Size: a year with a reading every minute, or with 52,560 gifts or gate changes in one turn, took
  under a second. So did a year's turn through two basins of 20,000 m3. A year of 10,000 gardens on
  100 channels took 3 s.
