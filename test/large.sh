#!/bin/sh
# Plans a job far larger than a house: 100 m square, with 400 panels. They're in four groups, one
# in each corner, and no place reaches two groups.
set -eu

cells_per_metre=${1:-4}

# The first argument is the weight of the last panel. With a second, the crane has to drive in from a
# road along the south edge, which the trench cuts in two.
write_job() {
  awk -v last_weight="$1" -v drives="${2:-}" -v scale="$cells_per_metre" 'BEGIN {
    printf "{\"site\": {\"cell_size\": %s, \"trench_clearance\": 2, \"plan\": [\n", 1 / scale
    for (y = 0; y < 100 * scale; y++) {
      row = ""
      for (x = 0; x < 100 * scale; x++) {
        ground = drives && y >= 94 * scale ? "R" : "."
        row = row (int(x / scale) == 50 ? "T" : x < scale || y < scale ? "#" : ground)
      }
      printf "%s\"%s\"\n", y ? "," : "", row
    }
    printf "]}, \"crane\": {\"length\": 8, \"width\": 6, \"rigging\": 150, "
    if (drives) printf "\"driving\": {\"length\": 9, \"width\": 2.5, \"turning_room\": 10}, "
    printf "\"loads\": [\n"
    for (reach = 3; reach <= 30; reach++) {
      printf "%s{\"reach\": %d, \"capacity\": %d}\n", (reach > 3 ? "," : ""), reach, 60000 / reach
    }
    printf "]}, \"panels\": [\n"
    for (i = 0; i < 400; i++) {
      x = int(i / 100) % 2 * 70 + 10
      y = int(i / 200) * 70 + 10
      printf "%s{\"name\": \"P%d\", \"weight\": %d, ", i ? "," : "", i, i == 399 ? last_weight : 1500
      printf "\"delivery\": [%d, %d], \"position\": [%d, %d], \"size\": [1, 0.2]}\n", \
        x - 3, y, x + i % 10, y + int(i / 10) % 10
    }
    print "]}"
  }' > job.json
}

for drives in '' yes; do
  if [ "$drives" ]; then ways=4; else ways=0; fi

  write_job 1500 $drives
  "$PROGRAM" job.json > out
  [ "$(head -n 1 out)" = "400 lifts from 4 crane positions." ]
  [ "$(grep '^Position' out | cut -d , -f 1 | tr '\n' ';')" = \
    "Position 1: lifts 1 to 100;Position 2: lifts 101 to 200;Position 3: lifts 201 to 300;Position 4: lifts 301 to 400;" ]
  [ "$(grep -c '^Way in and out' out)" -eq "$ways" ]

  write_job 50000 $drives
  code=0
  "$PROGRAM" job.json > out || code=$?
  [ "$code" = 1 ]
  grep -q '^No place suits lift 400 (P399): the load is 50,150 kg' out
  [ "$(wc -l < out)" -eq 2 ]
done

# The hardest lifts are 1,650 kg where the table gives 4,615 kg, which is between 35% and 36%.
with_margin() { sed "s/\"rigging\": 150,/& \"max_used\": $1,/" job.json > margin.json; }

write_job 1500
with_margin 36
"$PROGRAM" margin.json > out
[ "$(head -n 1 out)" = "400 lifts from 4 crane positions." ]
[ "$(awk '/%$/ && $NF + 0 <= 36' out | wc -l)" -eq 400 ]

with_margin 35
code=0
"$PROGRAM" margin.json > out || code=$?
[ "$code" = 1 ]
grep -q 'the load is 1,650 kg, and the best place can carry 1,615 kg.$' out
