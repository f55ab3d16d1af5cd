# Parking the House Crane

Finds where a mobile crane can stand to lift every panel of a prefabricated house. It divides the
fixed lifting order among as few crane positions as possible, and maps the workable places for each.
Given the crane's driving size, it finds each position a way in from the road, and out again. If
there's no plan, it says which lifts are impossible and why.

It only knows what's in the job file. It doesn't check ground pressure, wind, hook height, tail swing
or what the boom passes over. Without `driving`, it doesn't check that the crane can get in or out.

## Running it

    stet build -o tmp/crane
    tmp/crane examples/bungalow.json

That prints [examples/bungalow.txt](examples/bungalow.txt), which begins:

    10 lifts from 2 crane positions.

    Position 1: lifts 1 to 4, from (8.5, 13.5), lying north-south

    Lift  Panel             Pick-up m  Set-down m  Load kg  Capacity kg  Used
       1  West gable            8.515       5.223    2,550        3,900   66%

A map marks the chosen place with `@`. If that cell works the other way round too, its title says so:

    Workable places for position 1 (@ works lying east-west too)

In a table of lifts, a name that's printed with any character from U+0590 to U+08FF, as Hebrew and
Arabic are, is followed by U+200E, the left-to-right mark. That takes no width, and keeps the row's
figures in order where right-to-left text is laid out.

It exits with 0 for a plan, 1 if there's none, 2 for bad input and 3 if output was lost. If
its reader goes away, as with `| head`, it ends quietly with 141. 102 means that memory ran out.

## Keeping a margin

To keep every lift within a percentage of the load table, add this to `crane`:

    "max_used": 85

A place then suits a lift only if the load, with the rigging, is at most that percentage of the table's
capacity. Being exactly at the limit is allowed, and nothing is rounded in the load's favour: where the
table gives 2,010 kg, 85% allows 1,708 kg and not 1,709.

[examples/margin.json](examples/margin.json) is the bungalow with gates and heavier panels. Without
the margin it takes two positions, and lifts the east gable at 90%. With it,
[the report](examples/margin.txt) begins:

    10 lifts from 3 crane positions.
    No lift may use more than 85% of the load table.

That second line is there whenever the field is given, even as 100, and whether or not there's a plan.
"Capacity kg" is still the table's own figure, and "Used" the load's share of it.

## Getting in and out

Draw the road as `R`, and a gate as a gap in the boundary beside it.
[examples/gates.json](examples/gates.json) is the same bungalow, with two gates of 4 m on a road of 6 m.
Its plan ends like this, with four more rows of road:

    "#................T...............#",
    "####....##################....####",
    "RRRRRRRRRRRRRRRRRRRRRRRRRRRRRRRRRR",
    "RRRRRRRRRRRRRRRRRRRRRRRRRRRRRRRRRR",

Its `crane` has this too:

    "driving": {"length": 8, "width": 2.5, "turning_room": 9}

In [its report](examples/gates.txt), each position has a way that's still clear after its last lift:

    Position 1: lifts 1 to 4, from (8.5, 13.5), lying north-south
    Way in and out: 14 m from the road at (6.5, 25.5), lying north-south, turning at (6.5, 17.5), (8.5, 17.5).

That's the distance driven, the start, the heading there, and each turn. It's the way with the fewest
turns, and then the shortest. On a tie, the first start in reading order wins, and then the first turns.

- With its outriggers in, the crane covers the driving length by the driving width, about its middle.
- A way starts at the middle of any road cell, in either heading. Getting there is up to you, as is
  going along the road between one position's way and the next.
- It goes forwards or backwards along its heading, between the middles of cells, and never sideways.
- At a cell's middle it may turn to the other heading, which takes a square of side `turning_room`.
- All the ground that it covers, at the start, between cells and in a turn, has to be on the plan,
  firm or road, off every placed panel, and the trench clearance from every trench. Touching, and
  being exactly at the clearance, are allowed. A waiting panel doesn't block it.

A place is *cut off* for a lift if no way ends there, in its heading, once that panel and all earlier
ones are placed. It then doesn't suit that lift, and isn't on the map.

Every `R` is taken to be open to the street, so draw a driveway as firm ground. With `driving`, a job
is refused as bad input if a placed panel overlaps any road cell, and the first such panel is named.
Touching is allowed.

A driver may manage where these rules find no way, by steering round a curve, coming in at an angle
or shunting to and fro. A finer grid may find one too.

## Where a panel waits

A panel may arrive either way round, so it *waits* on two rectangles about its delivery point: its
`size`, and its `size` with the two figures swapped. The crane's footprint keeps off both. With
`driving`, so does its *carrier*, which is the driving length by the driving width, in the same
heading. Touching is allowed. A panel that's lying at a slant, or a lorry, may need more room.

That ground counts for that panel's lift alone. It may be anywhere, and doesn't block a way. The maps
mark only the delivery point, with `D`.

## When there's no plan

A place is *free* for a lift if the ground allows it, its footprint is off every earlier panel (even
one whose lift is impossible) and this panel's position, and the crane is off the ground where this
panel waits. Touching is allowed, and later panels don't count.

Each impossible lift gets the first reason that applies:

1. No place that the ground allows has both ends within reach.
2. None of those places is free.
3. Every free one is cut off from the road.
4. The load is more than the best of the rest can carry:

       No place suits lift 8 (Roof, west): the load is 3,150 kg, and the best place can carry 2,200 kg.

   Both figures include the rigging, so take that off to get the most that the panel may weigh.
   The line goes on "A place that's cut off from the road could do it." if that's so.
   With `max_used`, both of those keep the margin: at 85%, a place where the table gives 2,200 kg
   "can carry 1,870 kg".

If the ground allows no place at all, one line stands in for those. It's the first of these if a
trench clearance of 0 would allow a place, and the second if even that wouldn't:

    The crane's footprint fits on the firm ground, but nowhere that's 15 m clear of every trench.
    The crane's footprint fits nowhere on the firm ground.

Otherwise, if the crane has `driving` and no way can start even with no panel placed, this one does:

    The plan has no road with room for the crane, clear of the trenches.

## The job file

```json
{
  "site": {
    "cell_size": 2,
    "trench_clearance": 1,
    "plan": [
      "##.......",
      "........T",
      "........T",
      "........T"
    ]
  },
  "crane": {
    "length": 6, "width": 4.5, "rigging": 150,
    "loads": [{"reach": 3, "capacity": 9000}, {"reach": 8, "capacity": 3500}, {"reach": 14, "capacity": 1400}]
  },
  "panels": [
    {"name": "Gable", "weight": 2400, "delivery": [11, 10], "position": [5, 5], "size": [0.3, 5]}
  ]
}
```

Every field but `driving` and `max_used` is required. Lengths are in metres, with up to three
decimals, and weights are in whole kilograms. A point is `[x, y]`, measured east and south from the
plan's top left corner.

The plan has to take in the house. If a panel's `position` is off the plan, the job is refused as bad
input, and the first such panel is named. A position may be on the plan's edge or corner, and the
rest of the panel may overhang.

| Field | Meaning |
|-|-|
| `plan` | A row of square cells on each line: `.` is firm, `R` is a road, which the crane may drive on but its footprint may not overlap, `T` is a trench, and `#` is out of bounds, which suits any other forbidden ground. All that's off the plan is out of bounds. |
| `trench_clearance` | How far the crane has to stay from every trench, standing or driving. |
| `length`, `width` | The footprint, with the outriggers out. The crane turns about its middle, which is tried at the middle of every cell, lying east-west and north-south. |
| `rigging` | The weight of the hook block and slings, which is added to every panel. |
| `driving` | The `length` and `width` with the outriggers in, and the `turning_room`, which is at least their diagonal: 8.382 m for a crane of 8 by 2.5 m. All three are needed, and above 0. |
| `max_used` | The most that a lift may use of the table's capacity, as a percentage. It's a whole number from 1 to 100, with no decimal point. Without it, a lift may use all of the capacity. |
| `loads` | Capacity against reach, in rising order of reach. The first and last rows are the near and far limits. Between two rows, the smaller capacity counts. |
| `panels` | In lifting order. `delivery` is where the hook picks the panel up, and may be off the plan. `position` is the middle of the panel once it's placed, and `size` is the ground that it then covers, east-west and north-south. |

## Time and memory

The example takes a moment. A million cells of 10 cm and 400 panels take about 7 seconds and 160 MB,
for a plan of a few positions. These take more:
- `driving`, which about doubles the time. That job then takes about 11 seconds and 200 MB, and the
  example with gates takes 0.3 seconds in cells of 10 cm.
- Finer cells. Halving their size takes about eight times as long, and a site of 34 by 24 m takes
  about 20 seconds in cells of 2 cm. A trench clearance of many cells is slow too.
- Many positions. Each has a map of the whole site, and with a million cells takes about 7 MB.
- Many impossible lifts. Explaining 400 of them on a million cells takes about 25 seconds.

## What's proved

The proofs begin at the job as it was read, and stop before anything is put into words. So they cover
the figures, marks and reasons below, but printing those correctly is only tested.

The rules for lifting and driving are in [src/rules.stet](src/rules.stet), which shares no code with
the planner. The planner is proved to allow exactly what they allow, so that file is the one to check
against your own rules. Touching, and being exactly at a limit, count as keeping them. A *place* is
always the middle of a cell, with the crane lying east-west or north-south.

In every plan:
- Every panel is lifted once, in the given order, and its middle is set down on the site plan.
- Both ends of every lift are between the near and far limits, by exact squared distances.
- At both ends and every reach between, the load is within the table's capacity. Between two rows,
  the smaller capacity counts. With `max_used`, the load is within that percentage of it, unrounded.
- A lift's "Used" is the load's share of the table's own capacity, rounded up, and is never above
  `max_used`.
- The crane stands wholly on the site plan, only firm ground is under it, and no trench is nearer than
  the clearance.
- The crane doesn't stand on a panel that's already placed, on the ground where it's setting one down,
  or on the ground where that panel waits, either way round.
- No plan that keeps the rules has fewer positions, and each position does as many lifts as it can.
- A position's map shows every place that can do all of its lifts, and no other. `@` is on the chosen
  cell alone, and the map's title names that cell's other heading if it works too.

With `driving`:
- During a lift, the carrier is off the ground where that panel waits too.
- Each position has a way from a road cell to its place and heading. It can be driven in and out,
  from before the position's first lift until after its last.
- No panel lands on a road cell. The crane is proved to get back to the cell where its way started,
  and you have to see that this is open to the street.
- At every millimetre of a way, the crane is on firm ground or road, off every placed panel, and the
  clearance from every trench. For a turn, that's proved of the `turning_room` square, which holds
  the crane at every angle as it turns about its middle. Whether your crane can steer that tightly
  isn't checked.
- A place only counts as cut off if the rules for driving allow no way to it, of any length.

When there's no plan:
- Some lift really is impossible from every place.
- Every impossible lift has a reason, and no other lift has one. The reason is true, and it's the
  first that applies.
- The footprint is only said to fit nowhere if no place is on firm ground, even with no trench clearance.
- If the best place can carry C kg, the lift would be possible with any load up to C kg, and with no
  heavier one. That figure keeps within `max_used`, and leaves out places that are cut off.
- If a lift is too heavy, a cut-off place is said to be able to do it if, and only if, one could.

Of the command as a whole:
- Given a job file, it exits with 0 only after printing the whole report on the plan, and with 1 only
  if there's no plan and the reasons were printed.
- The job is read from the file's text, unchanged. Once it's accepted, it's planned and answered.
- No job with a panel's position off the plan is accepted. That check picks the first such panel, and
  refuses no other job. With `driving`, the same goes for a panel that lands on a road.
- If printing fails, even for the help, it exits with 3, unless a closed pipe has ended it with 141.
- No input makes it panic, and reading the job, planning and writing the report all come to an end.
  That says nothing of how long they take, and a large enough job can still run out of memory.

## What's only tested

- That the job file is read correctly, that a good one is accepted, and that a bad one is refused
  with exit code 2 and the right message.
- The text of the report: the line that gives the margin, each position's coordinates, the tables of
  lifts, the warning to leave a place, and the words and figures of each reason, with a line for every
  impossible lift.
- Drawing the marks as a map, its title, labels and key, and the marks for ground, panels and
  delivery points.
- Which of the workable places is chosen.
- That a way has the fewest turns, is then the shortest and wins its ties, and the line that gives
  its distance, start and turns.

For these, the whole output and the exit code are compared with those of a slow model that shares
none of the program's rules. Its random jobs have up to 9 panels, on sites of up to 14 by 7 cells
either way round, with cells of 2 mm to 6 km, and with or without `driving` and `max_used`. The
printed maps and titles are also read back, and compared with the places that work in the model, and
each printed "Used" with `max_used`. The way to every place is compared too, on those sites and in
mazes of 9 by 9 cells. Random names are checked for control characters that reach the output, and for
the left-to-right mark and the columns after it. Damaged files are checked for panics. Larger jobs, and
the messages for bad files other than a position off the plan or a panel on a road, have only fixed
examples.
