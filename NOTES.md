# Notes

## Open questions about the spec
- **Should spare capacity come before keeping off the ground of later panels?** Today it comes
  second, so a place where a lift uses 100% is chosen over one where it uses 25%, if a later panel
  goes on that one. The crane moves before that panel either way. Swapping the two gives more
  margin, but parks the crane inside the future house more often.
- **Should "the crane's footprint fits nowhere on the firm ground" mention trenches?** With a
  clearance of 15 m, the example gets that message, though the footprint fits easily and only the
  clearance rules it out. That strains rule 9, and may send a builder for a smaller crane. You asked
  to keep these words, so they stay. Adding "and clear of the trenches" would make them always true.
- **Should the report say if the chosen cell works either way round?** Its `@` hides the `+`, so
  that's the one workable place that rule 7's map leaves out. The position's title could say it.
- **Should a panel that's placed off the plan be refused?** Today it's planned for, so a mistyped
  position passes if it's within reach. Refusing it would make you draw the whole house on the plan.
- **How large a job has to be quick?** The spec gives no size, and none is refused for its cost. A
  house's site takes minutes in cells of 1 cm, and 400 positions on a million cells take 3 GB. Both
  could be cut, by reworking the proved test for ground and printing one map at a time.

## Rules that must always hold
1. Both ends of every lift are within the crane's reach, to the millimetre.
2. The crane never lifts more than its table allows. Between two rows, the smaller capacity counts.
3. The crane never stands on forbidden ground, over the edge of the plan or too near a trench.
4. The crane never stands on a panel that's already placed, or sets one down on itself.
5. Every panel is lifted once, in the order that I gave.
6. I never pay for more crane positions than I need, and I'm only told "no plan" if there is none.
7. The map shows every place that works, and no other.
8. If I'm told that the best place can carry C kg, some place can do that lift with a load of C kg,
   and none can with more.
9. Every reason that I'm given for an impossible lift is true.

## Other rules that a user would notice
- No driving route is checked. A plan may use an island of firm ground, or a yard that the walls
  close in.
- Each panel arrives when it's needed, so the crane keeps off a delivery point only while it does
  that lift. A stack or a parked trailer has to be drawn as forbidden ground.
- Every reach between a lift's two ends has to carry the load, even where the load table dips.
- A place is the middle of a grid cell, with the crane lying east-west or north-south. "As few
  positions as possible" and "the best place" are among those, so a finer grid may do better.
- A footprint may touch a boundary, a panel or the edge of the plan, and be exactly at a trench's
  clearance. A reach may be exactly at a limit, and a load exactly at capacity.
- The crane may stand where a later panel goes. The report then names the lift that it must leave by.
- Each position does as many lifts as it can before the crane moves.
- Of the workable places, the chosen one is off the ground of later panels if it can be. Then it has
  the lowest "Used" in its hardest lift, then the shortest longest reach, and then comes first in
  reading order, with east-west before north-south.
- Printed reaches are rounded up to the millimetre, and "Used" up to a whole percent.
- A map's labels are in metres, and give a row's north edge or a column's west edge. Where two marks
  fall on one cell, the one that's higher in the key is shown.
- A panel is a rectangle that's square to the grid. Give a slanted one the rectangle around it.
- A panel's position isn't checked. It may be off the plan, on forbidden ground or on another panel.
- A cell's size is an even number of millimetres, so that its middle is exact.
- Lengths go up to 100 km and weights to a million tonnes, which keeps the arithmetic exact.
- A job with no panels, an unknown or repeated field, or a load table that's out of order is refused.
- The reasons for having no plan go to standard output, like a plan.
