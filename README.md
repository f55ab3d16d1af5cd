# Parking the House Crane

This command is for a builder who is putting up a prefabricated house with a mobile crane. You give it
a plan of the site, the crane's size and load table, and the panels in lifting order. It works out
where the crane should stand, in as few positions as possible, and maps the other places that would
do. If there's no plan, it says which lifts are impossible and why.

It can also keep a margin on the load table, and find the crane a way in from the road and out again.
Read [its limits](#limits) before you rely on a plan.

## A first job

Save this as `job.json`. It has two panels, on a site of 20 by 12 m with a trench along its east side.

```json
{
  "site": {
    "cell_size": 2,
    "trench_clearance": 1,
    "plan": [
      "##........",
      "..........",
      "..........",
      ".........T",
      ".........T",
      ".........T"
    ]
  },
  "crane": {
    "length": 6, "width": 4.5, "rigging": 150,
    "loads": [
      {"reach": 3, "capacity": 9000},
      {"reach": 8, "capacity": 3500},
      {"reach": 14, "capacity": 1400}
    ]
  },
  "panels": [
    {"name": "Gable", "weight": 2400, "delivery": [5, 11], "position": [5, 5], "size": [0.3, 4]},
    {"name": "Back wall", "weight": 1100, "delivery": [5, 11], "position": [3, 3], "size": [4, 0.3]}
  ]
}
```

Then build the command and run it, from the top of this project:

    stet build -o tmp/crane
    tmp/crane job.json

It prints this report:

```text
2 lifts from 1 crane position.

Position 1: lifts 1 to 2, from (9, 5), lying east-west

Lift  Panel      Pick-up m  Set-down m  Load kg  Capacity kg  Used
   1  Gable          7.212       4.000    2,550        3,500   73%
   2  Back wall      7.212       6.325    1,250        3,500   36%

Workable places for position 1 (@ works lying north-south too)

   0         10
 0 # # . . . . . . . .
 2 P P P . . . . . . .
 4 . . P . @ . . . . .
 6 . . P . + + . . . T
 8 . . . . . + . . . T
10 . . D . . . . . . T

Key to the maps. A place is where the middle of the crane stands.
  @  the chosen place
  +  workable either way
  |  workable, lying north-south
  -  workable, lying east-west
  D  delivery point
  P  panel in place by the last lift
  #  out of bounds
  T  trench
  .  firm ground
```

[examples/bungalow.json](examples/bungalow.json) is a whole house, and
[its report](examples/bungalow.txt) has two positions.

## Writing a job

Lengths are in metres, with up to three decimals, and weights are in whole kilograms. A point is
`[x, y]`, measured east and south from the plan's top left corner. Every field in this table is
required.

| Field | Meaning |
|-|-|
| `cell_size` | This is the side of one square cell of the plan. |
| `trench_clearance` | The crane stays this far from every trench. |
| `plan` | Each line is a row of cells. `.` is firm ground, `T` is a trench and `R` is a road. `#` is out of bounds, which suits any other forbidden ground. All that's off the plan is out of bounds. |
| `length`, `width` | These give the crane's *footprint*, which is the ground that it covers with its outriggers out. |
| `rigging` | This is the weight of the hook block and slings. A lift's *load* is its panel's weight plus the rigging. |
| `loads` | The load table gives capacity against reach, in rising order of reach. Its first and last rows are the near and far limits. Between two rows, the smaller capacity counts. |
| `panels` | List the panels in lifting order. Each has a `name`, a `weight` and the three fields below. |
| `delivery` | The hook picks the panel up at this point, which may be off the plan. |
| `position` | This is the middle of the panel once it's placed. It has to be on the plan or its edge, but the rest of the panel may overhang. |
| `size` | This is the ground that the placed panel covers, east-west and then north-south. |

If a `position` is off the plan, the job is refused as bad input, and the first such panel is named.

## Where the crane may stand

A *place* is the middle of a cell, with the crane lying east-west or north-south. The crane turns about
that point, and reaches are measured from it. A place suits a lift if all of these hold:

- The ground allows it. The footprint is wholly on firm ground, and keeps the trench clearance.
- It's *free*. The footprint is off every earlier panel, off this panel's position, and off the ground
  where this panel waits. Later panels don't count.
- Both ends of the lift are between the near and far limits.
- The load is within the table's capacity at both ends, and at every reach between them.

Here and in the rules below, touching is allowed, and so is being exactly at a limit.

A panel may arrive either way round, so it *waits* on two rectangles about its delivery point. One is
its `size`, and the other is its `size` with the two figures swapped. That ground may be anywhere,
and counts for that panel's lift alone. The maps mark only the delivery point.

## Reading the report

The report begins with the numbers of lifts and positions. For each position it then gives the place,
and a table with a row for each lift:

- "Pick-up m" and "Set-down m" are the reaches to the panel's delivery point and its position.
- "Load kg" is the load.
- "Capacity kg" is the least that the load table gives at any reach in that lift.
- "Used" is the load's share of that capacity.

Each position does as many lifts as it can. If a later panel lands on its place, a line under the table
names the lift that the crane has to leave before.

The maps come last, with their key. Each shows every place that can do all of one position's lifts, and
marks the chosen one with `@`. If that cell works the other way round too, the map's title says so.

In a table of lifts, a name that's printed with any character from U+0590 to U+08FF, as Hebrew and
Arabic are, is followed by U+200E, the left-to-right mark. That takes no width, and keeps the row's
figures in order where right-to-left text is laid out.

The command exits with 0 for a plan, 1 if there's none, 2 for bad input and 3 if output was lost. If
its reader goes away, as with `| head`, it ends quietly with 141. If memory runs out, it exits with 102.

### When there's no plan

If the gable in the first job weighs 4,000 kg, the report is this:

    There's no plan.
    No place suits lift 1 (Gable): the load is 4,150 kg, and the best place can carry 3,500 kg.

Every impossible lift gets a line, and its panel still counts as placed for the lifts after it. The
line gives the first of these reasons that applies:

1. No place that the ground allows has both ends within reach.
2. None of those places is free.
3. Every free one is cut off from the road, which only happens with [`driving`](#getting-in-and-out).
4. The load is more than the best of the rest can carry. Both figures include the rigging, so take
   that off to get the most that the panel may weigh. The line also says if a place that's cut off
   from the road could do the lift.

If the trouble is with the whole job, the first of these lines that applies stands in for all of those.
The last is only for a crane with `driving`, and means that no way can start even with no panel placed.

    The crane's footprint fits nowhere on the firm ground.
    The crane's footprint fits on the firm ground, but nowhere that's 15 m clear of every trench.
    The plan has no road with room for the crane, clear of the trenches.

## Keeping a margin

To keep every lift within a percentage of the load table, add this to `crane`:

    "max_used": 85

It's a whole number from 1 to 100, with no decimal point. Without it, a lift may use all of the
capacity. Nothing is rounded in the load's favour, so where the table gives 2,010 kg, 85% allows
1,708 kg and not 1,709.

The report's second line then states the margin, even if it's 100 or there's no plan. "Capacity kg" is
still the table's own figure, and "Used" is the load's share of that. But **"can carry" is what the
margin allows, so it isn't a figure on the crane's own chart.** At 85%, a place where the table gives
3,500 kg "can carry 2,975 kg". A place that's cut off is only said to be able to do a lift if it could
keep the margin.

[examples/margin.json](examples/margin.json) takes two positions without its margin, and lifts the east
gable at 90%. With the margin, [its report](examples/margin.txt) has three.

## Getting in and out

To have each position given a way from the road, draw the road as `R`, and a gate as a gap in the
boundary beside it. Then add this to `crane`:

    "driving": {"length": 8, "width": 2.5, "turning_room": 9}

All three figures are needed, and have to be above 0. The length and width give the *carrier*, which is
the ground that the crane covers about its middle with its outriggers in. `turning_room` is the side of
the square that a turn takes. It has to be at least the carrier's diagonal, which is 8.382 m here.

[examples/gates.json](examples/gates.json) is the bungalow with two gates of 4 m on a road of 6 m. In
[its report](examples/gates.txt), each position has a way that's still clear after its last lift:

    Position 1: lifts 1 to 4, from (8.5, 13.5), lying north-south
    Way in and out: 14 m from the road at (6.5, 25.5), lying north-south, turning at (6.5, 17.5), (8.5, 17.5).

That line gives the distance driven, the start, the heading there, and each turn. It's the way with the
fewest turns, and then the shortest. On a tie, the first start in reading order wins, and then the first
turns. A way keeps these rules:

- It starts at the middle of any road cell, in either heading. Getting there is up to you, as is going
  along the road between one position's way and the next.
- It goes forwards or backwards along its heading, between the middles of cells, and never sideways.
  At a cell's middle it may turn to the other heading.
- All the ground that it covers, at the start, between cells and in a turn, is firm ground or road, is
  off every placed panel, and keeps the trench clearance. A waiting panel doesn't block it.

A place is *cut off* for a lift if no way ends there, in its heading, once that panel and all earlier
ones are placed. It then doesn't suit that lift. With `driving`, a place is also only free if the
carrier is off the ground where the panel waits, since the carrier may overhang the footprint.

Every `R` is taken to be open to the street, so draw a driveway as firm ground. A job with `driving` is
refused as bad input if a placed panel overlaps a road cell, and the first such panel is named.

## Limits

- The command only knows what's in the job file. It doesn't check ground pressure, wind, hook height,
  tail swing or what the boom passes over.
- The crane keeps no clearance from placed panels. To get one, give it a larger footprint.
- A delivery point may be under a placed panel or in a trench, and a panel's position may be in a
  trench. There's no warning.
- A lorry, or a panel that's lying at a slant, may need more room than the ground where the panel waits.
- Without `driving`, nothing checks that the crane can get in or out, and the report doesn't say that
  no way was checked. A plan may then use an island of firm ground, or a yard that the walls close in.
- With `driving`, a driver may manage where the rules find no way, by steering round a curve, coming in
  at an angle or shunting to and fro.
- Only the middles of cells are tried, so a finer grid may find fewer positions, a better place or a way.
- A right-to-left name with no character from U+0590 to U+08FF, such as one that's pasted in
  presentation forms, gets no left-to-right mark.
- A long reach and a fine load table cost time. On a site of 60 by 60 m in cells of 10 cm, with
  `driving` and a reach of 50 m, 100 panels took about 5 seconds and 400 took 15. With a row of the
  table for every 10 cm, 400 took a minute.

### Time and memory

The examples take a moment. With a reach of 30 m, a million cells of 10 cm and 400 panels take about
7 seconds and 160 MB, for a plan of a few positions. These things cost more:

- `driving` about doubles the time. That job then takes about 11 seconds and 200 MB, and the example
  with gates takes 0.3 seconds in cells of 10 cm.
- Halving the cells' size takes about eight times as long, and a site of 34 by 24 m takes about
  20 seconds in cells of 2 cm. A trench clearance of many cells is slow too.
- Each position has a map of the whole site, which takes about 7 MB with a million cells.
- Explaining 400 impossible lifts on a million cells takes about 25 seconds.

## What's proved

A proof covers every job. The proofs begin at the job as it was read, and stop before anything is put
into words, so they cover the figures, marks and reasons but not how those are printed.

[src/rules.stet](src/rules.stet) states the rules above for standing, lifting and driving, and shares no
code with the planner. The planner is proved to allow exactly what they allow, so that file is the one to
check against your own rules.

These are proved of every plan:
- Every panel is lifted once, in the given order, from a place that suits it. Reaches are compared by
  exact squared distances, and any margin is kept with no rounding.
- Point by point, only firm ground is under the crane, no trench is too near it, and it isn't on a
  panel that's placed, being set down or waiting to be lifted.
- A lift's "Used" is the load's share of the table's own capacity, rounded up, and is never above
  `max_used`.
- No plan that keeps the rules has fewer positions, and each position does as many lifts as it can.
- A position's map, with its title, shows every place that can do all of its lifts, and no other. `@` is
  on the chosen cell alone.

These are proved too, with `driving`:
- During a lift, the carrier is off the ground where that panel waits.
- Each position has a way that can be driven in and out, from before its first lift until after its
  last. The crane gets back to the road cell where it started, and no panel lands on any road cell.
- A way keeps its rules at every millimetre. For a turn, that's proved of the `turning_room` square,
  which holds the crane at every angle as it turns about its middle. Whether your crane can steer that
  tightly isn't checked.
- A place only counts as cut off if the rules allow no way to it, of any length.

These are proved when there's no plan:
- Some lift really is impossible from every place.
- A reason about the whole job is found if, and only if, one applies, and it makes every lift
  impossible. Otherwise a lift has a reason if, and only if, it's impossible. Either way the reason is
  true, and it's the first that applies.
- If the best place can carry C kg, the lift would be possible with any load up to C kg, and with no
  heavier one.
- If a lift is too heavy, a cut-off place is said to be able to do it if, and only if, one could.

These are proved of the command as a whole:
- Given a job file, it exits with 0 only after printing the whole report on the plan, and with 1 only
  if there's no plan and the reasons were printed.
- The job is read from the file's text, unchanged. Once it's accepted, it's planned and answered.
- No job with a panel's position off the plan is accepted. That check picks the first such panel, and
  refuses no other job. With `driving`, the same goes for a panel that lands on a road.
- If printing fails, even for the help, it exits with 3, unless a closed pipe has ended it with 141.
- No input makes it panic, and reading the job, planning and writing the report all come to an end.
  That says nothing of how long they take, and a large enough job can still run out of memory.

## What's only tested

Tests alone check that:
- the job file is read correctly, a good one is accepted, and a bad one is refused with exit code 2 and
  the right message
- the report's words and figures are printed correctly, with a line for every impossible lift and a
  warning wherever the crane has to leave its place
- the maps are drawn correctly, with their titles, labels and key, and the marks for ground, panels and
  delivery points
- the right one of the workable places is chosen, by the order in [NOTES.md](NOTES.md)
- a way has the fewest turns, is then the shortest, and wins its ties.

For these, the whole output and the exit code are compared with those of a slow model that shares
none of the program's rules. Its random jobs have up to 9 panels, on sites of up to 14 by 7 cells
either way round, with cells of 2 mm to 6 km. A table in [src/agreement.tests](src/agreement.tests)
lists which mixes of site, `driving` and `max_used` are tried. The printed maps and titles are also
read back and compared with the places that work in the model, and each printed "Used" is compared with
`max_used`. The way to every place is compared too, on those sites and in mazes of 9 by 9 cells.

Random names are checked for control characters that reach the output, and for the left-to-right mark
and the columns after it. Damaged files are checked for panics. Larger jobs have only fixed examples, as
do the messages for most bad files. A script runs the first job on this page, and compares its report
with the one that's shown.

To check it all, run `stet prove --thorough` and then `stet test --thorough --scripts`.
