# Reviews

## 2027-01-09, at 6275716 (a second look, at the same code)

No bug found.

### For the owner to decide
None of these breaks a rule in README.md or NOTES.md, but each could mislead on site, with no warning.
The five in the review below are still open. Every input here is examples/gates.json, changed as it says.

1. **The pick-up point can be under the crane's own carrier.** Only the working footprint is kept off a
   delivery point, but the example's crane is 8 m long when driving, and its footprint only 6.8 m. Keep
   just "West gable", and deliver it at `[8, 16]`. The chosen place is (8.5, 12.5), north-south, so the
   carrier runs from y = 8.5 to 16.5, and the hook comes down half a metre inside its end. Of 1,101 plans
   for one panel, delivered at whole metres around the site, 48 were like that. Should the driving size
   keep off the point too? Until then, give a `length` that takes in the whole carrier.
2. **The chosen place can be hard against a wall.** Only trenches have a clearance, tail swing isn't
   checked, and a shorter reach wins. In the example as it is, position 1's footprint is 10 cm from the
   west gable that it sets down, and in cells of 10 cm it's 5 cm. That leaves no room for whoever guides
   the panel, or for the counterweight. Should there be a clearance from panels?
3. **A panel may be picked up from under the finished house.** Deliver "Porch" at `[20, 9]`, and lift 10
   picks it up from beneath the roof that lift 9 has just set down there. A delivery point in a trench
   (`[17.5, 20]` for "West gable") is accepted too. Should a delivery point on a placed panel be pointed out?
4. **A Hebrew name turns its row of figures round,** in a viewer that lays out right-to-left text. With
   "West gable" named `"קיר מערבי"`, the bytes are right, but FriBidi shows the row as
   `1  66%  3,900  2,550  5.223  8.515` and then the name. So the capacity comes before the load, and the
   set-down before the pick-up. It only matters if panels are named in such a script.
5. **A long reach and a fine load table cost more time than README.md suggests.** Take a clear plot of
   60 by 60 m in cells of 10 cm, with `driving`, a reach of 3 to 50 m, and the house in the middle. 100
   panels take 4 s. 400 take 13 s with a row for each metre, and 40 s with a row for each 10 cm, or 24 s
   and 96 s if all are too heavy. README.md gives 11 s for nearly three times the cells, and names
   neither cause. I didn't count it as a bug, since a maker's table seldom has rows so close.

Harmless: a delivery point on the plan's north or west edge gets its `D`, and one on the south or east
edge doesn't.

### What was tried
- 1,500 random jobs of a real house's size, which the last review's didn't reach: 28 to 45 m each way,
  in cells of 20 to 61 cm, with 10 to 40 panels. Each was mirrored both ways, transposed and shifted, and
  kept its reasons, or its division of lifts, maps and highest "Used". 3,012 printed ways were driven
  again from their text alone, and all were clear and of the stated length.
- On those jobs: every "can carry" figure was fed back as a load, and worked, while 1 kg more didn't
  (490 jobs). `max_used` gave the same maps as a retyped table (332), and so did listing each panel twice (192).
- About 120 odd values: a spreadsheet's 11.000000000000002, numbers that would wrap round at 32 or 64 bits,
  decimal commas, units in quotes, escaped field names, points of the wrong shape, symbols that look like
  the plan's, and names that look like figures. Each was read rightly or refused with 2. So was deep nesting.
- Signals while planning and while printing, a terminal that hangs up, a file size limit one byte short, a
  non-blocking pipe that's left for 40 s, closed standard streams, a job overwritten during the run, and
  odd file names and arguments. A report that was cut short never exited with 0 or 1.
- Time: in cells of 10 cm, trench clearances up to 100 km take about a second, and a winding way of 331 m
  on a million cells takes 4 s. The example with gates takes 56 s in cells of 2 cm.

## 2027-01-09, at b50b047 (after `max_used`)

No bug found.

### For the owner to decide
Each of these follows README.md or NOTES.md, but gives a plan that could fail on site, with no warning.

1. **A wall across a driveway that's drawn as `R` can shut the crane in.** Any road cell is a start,
   even one that a panel has cut off from the street. Take cells of 1 m, the plan
   `["R#####", "RRRR..", "R#####"]`, a crane of 1 by 1 m that drives and turns in 1 m and reaches 0 to
   4 m, and a wall of size `[0.2, 3]` from `[6, 1.5]` to `[1.5, 1.5]`. The crane is put behind the
   wall, with "Way in and out: 1 m from the road at (3.5, 1.5)". With the driveway drawn as `.`, it
   rightly says that there's no plan. Should a start have to join the edge of the plan?
2. **The crane may stand on the panel that it's about to pick up.** Only the delivery point is kept
   clear, and not the panel around it. In examples/bungalow.json, keep just "Roof, east" (6 by 8 m),
   and deliver it at `[27, 15]`. The chosen place is (25.5, 9.5), north-south, which overlaps the
   waiting roof by 3.9 by 1.9 m if it lies as it will on the house. Should the panel's size count there?
3. **A `turning_room` that's too small to turn in is accepted.** It only has to be the driving length,
   but a crane that turns about its middle sweeps its diagonal: 8.39 m for one of 8 by 2.5 m. With
   the plan `["#...##", "#.....", "#...##", "##.###", "##R###", "##.###"]`, a crane that drives as
   3 by 1 m and a `turning_room` of 3, the way to (4.5, 1.5) turns at (2.5, 1.5), where its corners
   would go 8 cm into the boundary. At 3.2 that place is cut off. Should less than the diagonal be refused?
4. **Without `driving`, the report doesn't say that no way was checked.** The first job, with its
   driveway as `.` and no `driving`, walls the crane in and exits with 0.
5. **A panel may be set down in a trench.** Moving the bungalow's west gable to `[17.5, 20]` gives a
   plan. That may be a footing, or a typing mistake.

### What was tried
- 8,000 random jobs, against a new model written for this review: up to 18 by 16 cells and 12 panels,
  with and without `driving` and `max_used`, with tables that dip, and loads at the margin or 1 kg over.
  The exit codes, positions, tables, ways, maps and reasons all agreed. So did the 31 given cases.
- About 80 odd files: `max_used` out of range, of the wrong type, misspelt, misplaced or repeated;
  exponents and huge numbers; a byte-order mark, CR LF and other encodings; a job cut short, doubled or
  nested; and names with control characters or wide letters. Each was read rightly or refused with 2.
- A link, a folder, slow pipes, the report fed back in, and a full disk for the output.
- Size: the margin example in cells of 10 cm takes about a second or less with 400 panels, 400 positions
  or 400 impossible lifts, and 11 s if those lifts have a table of 1,601 rows. A million cells with
  `driving` and 40 positions take 5 s. 20,000 panels, 100,000 rows, and lengths and weights at their
  limits take a moment.
