# Notes

## Open questions
SPEC.md doesn't settle these. Each says what the program does for now.

- **Is a turn timed at the source or at the garden?** At the source: a turn owns the water that's
  admitted during it, however late that arrives. So a gate that's switched on the hour, far down the
  channel, gives the tail of one turn to the next grower, and the report says so.
- **How much is a turn owed?** The source's usual flow, which the layout states, for the length of
  the turn. Seepage and the filling of dry channels count as shortfall, but as nobody's fault.
- **What's the flow between two readings?** The earlier one holds until the next. All readings are
  taken at the source.
- **Can two gardens hold a turn at once?** No. Turns that overlap are refused, since the water would
  have two owners.

## Rules that must always hold
1. Water delivered, lost and still in the channels equals water admitted, in whole liters.
2. No garden receives water before it could have traveled there, or through a closed gate.
3. A shortage caused by low flow at the source is never blamed on a neighbor.
4. Every liter that a turn is short is explained, and only once.
5. A gate is only blamed if it stood the wrong way when the turn's water reached it.
