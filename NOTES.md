# Notes

## Open questions
SPEC.md doesn't settle these. Each says what the program does for now.

- **Is a turn timed at the source or at the garden?** At the source: a turn owns the water that's
  admitted during it, however late that arrives. So a gate that's switched on the hour, far down the
  channel, gives the tail of one turn to the next grower, and the report says so.
- **How much is a turn owed?** The source's usual flow, which the layout states, for the length of
  the turn. Seepage and the filling of dry channels count as shortfall, but as nobody's fault.
- **What's the flow between two readings?** The earlier one holds until the next. All readings are
  taken at the source.
- **Can two gardens hold a turn at once?** No. Turns that overlap are refused, since the water would
  have two owners.
- **Should high flow cancel low flow within a turn?** It does. If the source is dry for half a turn
  and doubles for the other half, while a neighbor takes half, the report names only the neighbor.
  It could print the low flow and the high flow as two rows.
- **Who answers when gates are wrong at the same time?** They share the loss in proportion. So a
  neighbor upstream is charged even while the garden's own gate is closed, and it would have got
  nothing anyway. The closed gate could answer for all of it.
- **Do flows of a few liters a minute matter?** They're taken not to, and each minute is rounded to
  whole liters. Two equal gates split 3 L/min as 1 and 2, for as long as it lasts. The odd liters
  could be carried over from minute to minute.
- **How long can a log go with no entry?** Ten years, or 3,653 days. A longer gap is refused as a
  mistyped year. A lower limit would also catch 2028 for 2027, but could refuse a real log.

## Rules that must always hold
1. Water delivered, lost and still in the channels equals water admitted, in whole liters.
2. No garden receives water before it could have traveled there, or through a closed gate.
3. A shortage caused by low flow at the source is never blamed on a neighbor.
4. Every liter that a turn is short is explained, and only once.
5. A gate is only blamed if it stood the wrong way when the turn's water reached it.

## Other rules
- Times are read from one unbroken clock. If the clocks change during a log, as for Ramadan, the
  keeper has to stay on the old time.
- Of entries in the same minute, the last in the file holds. Opening an open gate, or closing a
  closed one, changes nothing and is never cited. Nor is a change that's undone in the same minute.
- A log needs a flow reading, and a turn can't start before the first one.
- Names match whatever their case.
- An amount must come to whole liters, minutes or liters an hour, and at most 10,000,000,000 of them.
  A width is from 1 to 1,000,000, and a layout has at most 100,000,000 stretches.
- Liters of an hour's flow or seepage that don't divide by 60 go to the first minutes of the hour.
  So a steady 30 L/h is shown as running for half of each hour.
- Water that reaches the end of a channel and finds no gate open spills, and is lost.
- Liters that don't divide evenly at a fork go to the gates that are later in the layout.
- If a gate on the garden's own route was closed, that gate is cited, and not the one that the water
  then went through.
- Gates that are wrong together share the loss in proportion to what each turned away. The shares
  are rounded each minute, in each stretch, with the odd liters usually going to the gate that's
  further down, or later in the layout.
- A gate that lets a channel dry out during a turn also answers for filling it again in that turn.
- Of gates that are wrong one after another, each answers for what it added to the loss, given what
  the earlier ones had done. So a gate's charge doesn't depend on what others did to later water.
- High flow in one part of a turn makes up for low flow in another. Water that a garden gets from
  someone else's turn doesn't make up for its own.
- Water that's still on its way when the log ends isn't counted as short, and a turn that's still
  running is due only the minutes that have passed.
- If the log ends before water that a gate turned away would have come to the garden's own stretch,
  the gate is charged only for what's sure to have got through, taking the channels to be as dry as
  they could be. The rest has a row that names no gate, until a longer log settles it.
- A turn with no shortfall lists no reasons. Gardens that got some of its water are named under it
  only if a gate cost it something.
