# Notes

## Rules that must always hold
1. Both ends of every lift are within the crane's reach, to the millimetre.
2. The crane never lifts more than its table allows. Between two rows, the smaller capacity counts.
   With `max_used`, it never lifts more than that percentage of it, so no "Used" is above `max_used`.
3. The crane never stands on forbidden ground or a road, over the edge of the plan or too near a
   trench. It may drive on a road.
4. The crane never stands on a panel. Its footprint is off those that are placed, and off the one that
   it's lifting, both where that waits and where it's set down. With `driving`, its carrier is off the
   ground where that panel waits too.
5. Every panel is lifted once, in the order that I gave, and its middle is set down on the site plan.
6. I never pay for more crane positions than I need.
7. A position's map, with its title, shows every place that works, and no other.
8. I'm only told "no plan" if there is none, and every reason that I'm given is true. So a place is
   only called cut off if the rules for driving allow no way to it.
9. If I'm told that the best place can carry C kg, some place can do that lift with a load of C kg,
   and none can with more. A place that's cut off from the road doesn't count. With `max_used`, C is
   therefore what the margin allows, rounded down, and not the table's own figure.
10. With `driving`, the crane is never shut in. Each way that I'm given can be driven, both before
    that position's first lift and after its last. No panel lands on a road, and no turn has less room
    than the crane's diagonal.

## Other rules that a user would notice
- `driving` and `max_used` may be left out, but `null` is refused for both, so that a check isn't lost
  by accident.
- The driving length and width needn't be within the working footprint's. Both have to fit at a place.
- Any road cell with room for the crane is a start, even one that no other road joins. So two
  positions may have their ways from different roads.
- The message for an unknown symbol in the plan lists `R` too, whether or not the job has a road.
- Each panel arrives when it's needed, so a stack or a parked trailer has to be drawn as forbidden
  ground.
- Of the workable places, the chosen one is off the ground of later panels if it can be. Then it has
  the lowest "Used" in its hardest lift, then the shortest longest reach, and then comes first in
  reading order, with east-west before north-south. Later panels' ground comes before spare capacity
  because it's usually prepared for them.
- Printed reaches are rounded up to the millimetre, and "Used" up to a whole percent.
- A control character in a name is printed as U+FFFD. So is a direction mark in a sentence, but a table
  of lifts leaves those out. U+061C is one, so it doesn't call for the left-to-right mark.
- A map's labels are in metres, and give a row's north edge or a column's west edge. Where two marks
  fall on one cell, the one that's higher in the key is shown.
- A delivery point on a grid line is marked in the cell that's east or south of it, so one on the
  plan's east or south edge gets no `D`.
- A panel is a rectangle that's square to the grid. Give a slanted one the rectangle around it.
- A panel's position may be out of bounds or on another panel.
- A position that's off the plan is only reported once the rest of the file is in order. A panel on a
  road is reported last of all.
- A cell's size is an even number of millimetres, so that its middle is exact.
- Lengths go up to 100 km and weights to a million tonnes, which keeps the arithmetic exact.
- A job with no panels, an unknown or repeated field, or a load table that's out of order is refused.
- The reasons for having no plan go to standard output, like a plan.
- A house's site has to be quick in cells of 10 cm or more. No job is refused for its cost.
