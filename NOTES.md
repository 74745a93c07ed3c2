# Notes

## Rules that must always hold
1. Water delivered, lost and still in the channels equals water admitted, in whole liters.
2. No garden receives water before it could have traveled there, or through a closed gate.
3. A shortage caused by low flow at the source is never blamed on a neighbor, and nobody pays for
   it.
4. Every liter that a turn is short is explained, and only once.
5. A gate is only blamed if it stood the wrong way when the turn's water reached it.
6. In a settlement, the nets add up to zero, and the paybacks bring every one to zero, in whole
   liters.
7. No garden owes more of a turn than it received of it, and a turn is never owed more than gates
   cost it, or than it's short.
8. No gate is charged for a minute's water, and nobody owes it, unless it was due at the garden's
   own gate before the log's last minute.
9. Carrying a log further never lowers what any gate is charged for a turn, so long as the turn is
   still short.
10. Invisible direction marks never change an answer.

## Other rules

### What's refused
- An amount must come to whole liters, minutes or liters an hour, and at most 10,000,000,000 of
  them. A width is from 1 to 1,000,000, and a layout has at most 100,000,000 stretches.
- Only one mistake is named. It's the layout's first, if the layout has any, and otherwise the first
  on this list. Of several of one kind, it's the earliest in time, unless the list says otherwise.
  1. A line that's wrong by itself, such as one that can't be read, or a turn that ends over ten
     years (3,653 days) after it starts. Of several, it's the first in the file.
  2. A gap of over ten years between entries, which is taken for a mistyped year. The entry after
     the gap is named. Turns and gifts count at their starts, and a gift or a `full` that comes
     before every other kind of entry doesn't count.
  3. Turns that overlap. The one that starts later is named, or else the later line.
  4. A log with no flow reading, or a turn that starts before the first one.
  5. A `full` at the wrong time.
  6. A gift that isn't wholly within one `turn` entry of another garden, or that overlaps another
     gift. Of two that overlap, the one that starts later is named, or else the later line.

### How the water runs
- Of entries in the same minute, the last in the file holds. Opening an open gate, or closing a
  closed one, changes nothing and is never cited. Nor is a change that's undone in the same minute.
- Liters of an hour's flow or seepage that don't divide by 60 go to the first minutes of the hour.
  So a steady 30 L/h is shown as running for half of each hour.
- Liters that don't divide evenly at a fork go to the gates that are later in the layout.
  They aren't carried over, so two equal gates split 3 L/min as 1 and 2 for as long as it lasts.
- Water that reaches the end of a channel and finds no gate open spills, and is lost.
- A `full` stretch begins to seep at the first reading's time plus the travel time to its head,
  even if that reading is 0, or a gate on the way is closed. What it lacks at the log's end has no
  row in the balance.

### What a turn is short, and why
- Water that's still on its way when the log ends isn't counted as short, and a turn that's still
  running is due only the minutes that have passed.
- High flow in one part of a turn makes up for low flow in another. Water that a garden gets from
  someone else's turn doesn't make up for its own.
- A turn with no shortfall lists no reasons. Gardens that got some of its water are named under it
  only if a gate is charged for it, and then with all that they got, even near the log's end.
- Where a gate on the garden's own route was closed, that gate answers for the water, in the report
  and in a settlement, and not the one that the water then went through.
- Gates that are wrong together share the loss in proportion to what each turned away. The shares
  are rounded each minute, in each stretch, with the odd liters usually going to the gate that's
  further down, or later in the layout. So a neighbor upstream is charged even while the garden's
  own gate is closed.
- Of gates that are wrong one after another, each answers for what it added to the loss, given what
  the earlier ones had done. So a gate's charge doesn't depend on what others did to later water,
  and a gate that lets a channel dry out during a turn also answers for filling it again in that
  turn.

### Gifts and settling up
- Gifts that touch stay separate turns.
- A gift counts in full whatever became of its water, but only up to the log's end.
- Nobody owes for water that spilled, seeped, is still on its way, or belonged to no turn.
- If the gardens received more than a gate's row, they share the row in proportion. If the turn's
  debts then come to more than it's short, they share the shortfall in proportion to each garden's
  total. Each share is rounded down, and nobody owes the odd liters.
- Pairs are listed with the largest debt first, then in the layout's order of the taker, then of the
  holder. A pair whose debts round down to nothing isn't listed.
- The lowest net pays the highest, as much as brings one of them to zero, and so on with what's
  left. Ties go to the earlier in the layout.
- A payback's minutes are rounded down, and are left out if there isn't a whole one or the usual
  flow is 0. Like the report's other minutes, they have no commas.
