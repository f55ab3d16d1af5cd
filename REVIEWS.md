# Reviews

## 2027-01-09, at b50b047 (after `max_used`)

No bug found.

### For the owner to decide
Each of these follows README.md or NOTES.md, but gives a plan that could fail on site, with no warning.

1. **A wall across a driveway that's drawn as `R` can shut the crane in.** Any road cell is a start,
   even one that a panel has cut off from the street. Take cells of 1 m, the plan
   `["R#####", "RRRR..", "R#####"]`, a crane of 1 by 1 m that drives and turns in 1 m and reaches 0 to
   4 m, and a wall of size `[0.2, 3]` from `[6, 1.5]` to `[1.5, 1.5]`. The crane is put behind the
   wall, with "Way in and out: 1 m from the road at (3.5, 1.5)". With the driveway drawn as `.`, it
   rightly says that there's no plan. Should a start have to join the edge of the plan?
2. **The crane may stand on the panel that it's about to pick up.** Only the delivery point is kept
   clear, and not the panel around it. In examples/bungalow.json, keep just "Roof, east" (6 by 8 m),
   and deliver it at `[27, 15]`. The chosen place is (25.5, 9.5), north-south, which overlaps the
   waiting roof by 3.9 by 1.9 m if it lies as it will on the house. Should the panel's size count there?
3. **A `turning_room` that's too small to turn in is accepted.** It only has to be the driving length,
   but a crane that turns about its middle sweeps its diagonal: 8.39 m for one of 8 by 2.5 m. With
   the plan `["#...##", "#.....", "#...##", "##.###", "##R###", "##.###"]`, a crane that drives as
   3 by 1 m and a `turning_room` of 3, the way to (4.5, 1.5) turns at (2.5, 1.5), where its corners
   would go 8 cm into the boundary. At 3.2 that place is cut off. Should less than the diagonal be refused?
4. **Without `driving`, the report doesn't say that no way was checked.** The first job, with its
   driveway as `.` and no `driving`, walls the crane in and exits with 0.
5. **A panel may be set down in a trench.** Moving the bungalow's west gable to `[17.5, 20]` gives a
   plan. That may be a footing, or a typing mistake.

### What was tried
- 8,000 random jobs, against a new model written for this review: up to 18 by 16 cells and 12 panels,
  with and without `driving` and `max_used`, with tables that dip, and loads at the margin or 1 kg over.
  The exit codes, positions, tables, ways, maps and reasons all agreed. So did the 31 given cases.
- About 80 odd files: `max_used` out of range, of the wrong type, misspelt, misplaced or repeated;
  exponents and huge numbers; a byte-order mark, CR LF and other encodings; a job cut short, doubled or
  nested; and names with control characters or wide letters. Each was read rightly or refused with 2.
- A link, a folder, slow pipes, the report fed back in, and a full disk for the output.
- Size: the margin example in cells of 10 cm takes about a second or less with 400 panels, 400 positions
  or 400 impossible lifts, and 11 s if those lifts have a table of 1,601 rows. A million cells with
  `driving` and 40 positions take 5 s. 20,000 panels, 100,000 rows, and lengths and weights at their
  limits take a moment.
