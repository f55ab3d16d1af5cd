# Notes

## Open questions about the spec
- **Can the crane drive to each position, and away again?** The spec only asks where it can stand,
  so no route is checked. A plan may use an island of firm ground, or a yard that the walls close in.
- **Do panels wait on the ground before their lift?** We assume that each arrives when it's needed.
  The crane keeps off a delivery point only while it does that lift. A stack or a parked trailer has
  to be drawn as forbidden ground.
- **What if the load table dips between a lift's two ends?** The spec only names the ends, but the
  hook passes through every reach between them. We take the safer reading: all of those have to
  carry the load. It makes no difference for a table that only falls, or rises and then falls.
- **Which places count?** The crane turns about the middle of its footprint. That point is tried at
  the middle of each grid cell, with the crane lying east-west and north-south. "As few positions as
  possible" is among those places, so a finer grid may find a better plan.

## Rules that must always hold
1. Both ends of every lift are within the crane's reach, to the millimetre.
2. The crane never lifts more than its table allows. Between two rows, the smaller capacity counts.
3. The crane never stands on forbidden ground, over the edge of the plan or too near a trench.
4. The crane never stands on a panel that's already placed, or sets one down on itself.
5. Every panel is lifted once, in the order that I gave.
6. I never pay for more crane positions than I need, and I'm only told "no plan" if there is none.
7. The map shows every place that works, and no other.
