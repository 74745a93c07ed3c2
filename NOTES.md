# Notes

## Open questions
None.

## Rules that must always hold
1. Water delivered, lost and still in the channels equals water admitted, in whole liters.
2. No garden receives water before it could have traveled there, or through a closed gate.
3. A shortage caused by low flow at the source is never blamed on a neighbor.
4. Every liter that a turn is short is explained, and only once.
5. A gate is only blamed if it stood the wrong way when the turn's water reached it.
6. In a settlement, the nets add up to zero, and the paybacks bring every one to zero, in whole
   liters.
7. No garden owes more of a turn than it received of it.
8. A turn is never owed more than gates cost it, or than it's short. So nobody pays for low flow.
9. No gate is charged for a minute's water, and nobody owes it, unless it was due at the garden's
   own gate before the log's last minute.
10. Carrying a log further never lowers what any gate is charged for a turn, so long as the turn is
    still short.
11. Invisible direction marks never change an answer.

## Other rules
- All readings are taken at the source, and each holds until the next.
- Turns that overlap are refused, since the water would have two owners.
- A gap of over ten years, or 3,653 days, between entries is refused as a mistyped year. Turns and
  gifts count as entries, at their starts.
- A turn that ends over 3,653 days after it starts is refused on its own line. Like a line that
  can't be read, it's named in the file's order, and before any gap or overlap.
- Times are read from one unbroken clock. If the clocks change during a log, as for Ramadan, the
  keeper has to stay on the old time.
- Of entries in the same minute, the last in the file holds. Opening an open gate, or closing a
  closed one, changes nothing and is never cited. Nor is a change that's undone in the same minute.
- A log needs a flow reading, and a turn can't start before the first one.
- Names match whatever their case.
- An amount must come to whole liters, minutes or liters an hour, and at most 10,000,000,000 of them.
  A width is from 1 to 1,000,000, and a layout has at most 100,000,000 stretches.
- Liters of an hour's flow or seepage that don't divide by 60 go to the first minutes of the hour.
  So a steady 30 L/h is shown as running for half of each hour.
- Water that reaches the end of a channel and finds no gate open spills, and is lost.
- Liters that don't divide evenly at a fork go to the gates that are later in the layout.
  They aren't carried over, so two equal gates split 3 L/min as 1 and 2 for as long as it lasts.
- If a gate on the garden's own route was closed, that gate is cited, and not the one that the water
  then went through.
- Gates that are wrong together share the loss in proportion to what each turned away. The shares
  are rounded each minute, in each stretch, with the odd liters usually going to the gate that's
  further down, or later in the layout. So a neighbor upstream is charged even while the garden's
  own gate is closed.
- A gate that lets a channel dry out during a turn also answers for filling it again in that turn.
- Of gates that are wrong one after another, each answers for what it added to the loss, given what
  the earlier ones had done. So a gate's charge doesn't depend on what others did to later water.
- High flow in one part of a turn makes up for low flow in another. Water that a garden gets from
  someone else's turn doesn't make up for its own.
- Water that's still on its way when the log ends isn't counted as short, and a turn that's still
  running is due only the minutes that have passed.
- A turn with no shortfall lists no reasons. Gardens that got some of its water are named under it
  only if a gate is charged for it, and then with all that they got, even near the log's end.

### Starting full
- `Lost by seepage` counts what seeped from a `full` stretch's fill only as far as the log's water
  has replaced it. What the stretch lacks at the log's end has no row in the balance.
- A `full` stretch begins to seep at the first reading's time plus the travel time to its head,
  even if that reading is 0, or a gate on the way is closed.
- A `full` entry with a mistyped year is refused on its own line. If several are at the wrong time,
  the earliest is named. Mistakes in the turns come before those, and mistakes in the gifts after.

### Giving time
- The time that's given is a turn of the garden that gets it. What's left before it, and after it,
  is each a turn of the giver's. Gifts that touch stay separate turns.
- A gift must lie wholly within one `turn` entry of another garden, and mustn't overlap another
  gift. Of two that overlap, the one that starts later is named, or else the later line.
- If several gifts are wrong, the earliest is named. Mistakes in the turns come before those.
- A gift is worth the liters admitted during it, up to the log's end, whatever became of them.

### Settling up
- A garden owes a turn's holder what it received of the water turned away in each gate's row. Water
  that left the route where the route's own gate was closed belongs to that gate's row.
- If the gardens received more than the row's liters, they share the row in proportion. If the
  turn's debts then come to more than it's short, they share the shortfall in proportion to each
  garden's total. Each share is rounded down, and nobody owes the odd liters.
- Nobody owes for water that spilled, seeped, is still on its way, or belonged to no turn.
- Pairs are listed with the largest debt first, then in the layout's order of the taker, then of the
  holder. A pair whose debts round down to nothing isn't listed.
- The lowest net pays the highest, as much as brings one of them to zero, and so on with what's
  left. Ties go to the earlier in the layout.
- A payback's minutes are at the usual flow, rounded down, and are left out if there isn't a whole
  one or the usual flow is 0. Like the report's other minutes, they have no commas.
