#!/bin/sh
# Plans tiny jobs that are stretched a long way in one direction. Each takes a second or two if the
# work grows in step with the job, and minutes if it grows with its square.
set -eu

ulimit -t 30  # Seconds of processor time, for each program that this runs.

# The arguments are the numbers of columns, rows and panels. The load table isn't stretched: the
# quick build of `stet test --scripts` compares every pair of its rows, though a real build doesn't.
expect_plan() {
  awk -v columns="$1" -v rows="$2" -v panels="$3" 'BEGIN {
    printf "{\"site\": {\"cell_size\": 0.01, \"trench_clearance\": 0, \"plan\": [\n"
    for (y = 0; y < rows; y++) {
      printf "%s\"", y ? "," : ""
      for (x = 0; x < columns; x++) printf "%s", x || y ? "#" : "."
      printf "\"\n"
    }
    printf "]}, \"crane\": {\"length\": 0.002, \"width\": 0.002, \"rigging\": 0, \"loads\": [\n"
    printf "{\"reach\": 0, \"capacity\": 500}, {\"reach\": 5, \"capacity\": 500}"
    printf "]}, \"panels\": [\n"
    for (i = 0; i < panels; i++) {
      printf "%s{\"name\": \"P\", \"weight\": 500, ", i ? "," : ""
      printf "\"delivery\": [-1, 0], \"position\": [0, 0], \"size\": [0.002, 0.002]}\n"
    }
    print "]}"
  }' > job.json

  "$PROGRAM" job.json > out || { echo "no plan in time for the size $*"; exit 1; }
  grep -q '^Position 1: lift.*, from (0.005, 0.005), lying east-west$' out
}

# A lane of one cell's width winds from a road in the north-west corner to the south edge, where
# the panel goes. The arguments are the numbers of columns and of bends, which has to be even.
expect_way() {
  awk -v columns="$1" -v bends="$2" 'BEGIN {
    printf "{\"site\": {\"cell_size\": 0.01, \"trench_clearance\": 0, \"plan\": [\n"
    for (y = 0; y <= 2 * bends; y++) {
      printf "%s\"", y ? "," : ""
      gap = y % 4 == 1 ? columns - 1 : 0
      for (x = 0; x < columns; x++) printf "%s", x + y == 0 ? "R" : y % 2 == 0 || x == gap ? "." : "#"
      printf "\"\n"
    }
    printf "]}, \"crane\": {\"length\": 0.002, \"width\": 0.002, \"rigging\": 0,\n"
    printf "\"driving\": {\"length\": 0.008, \"width\": 0.006, \"turning_room\": 0.01},\n"
    printf "\"loads\": [{\"reach\": 0, \"capacity\": 500}, {\"reach\": 0.015, \"capacity\": 500}]},\n"
    end = sprintf("[%.3f, %.3f]", columns / 100, bends / 50 + 0.005)
    printf "\"panels\": [{\"name\": \"P\", \"weight\": 500, \"size\": [0.002, 0.002],\n"
    printf "\"delivery\": %s, \"position\": %s}]}\n", end, end
  }' > job.json

  "$PROGRAM" job.json > out || { echo "no way in time for the size $*"; exit 1; }
  [ "$(grep '^Way in and out' out | tr -cd '(' | wc -c)" -eq $((1 + 2 * $2)) ]
}

# Every panel covers all the plan but its one road cell, so looking for a road under each mustn't go
# by its cells or its rows. The arguments are the numbers of rows and panels.
expect_no_plan() {
  awk -v rows="$1" -v panels="$2" 'BEGIN {
    printf "{\"site\": {\"cell_size\": 0.01, \"trench_clearance\": 0, \"plan\": [\"R\"\n"
    for (y = 1; y < rows; y++) print ",\"#\""
    printf "]}, \"crane\": {\"length\": 0.002, \"width\": 0.002, \"rigging\": 0,\n"
    printf "\"driving\": {\"length\": 0.008, \"width\": 0.006, \"turning_room\": 0.01},\n"
    printf "\"loads\": [{\"reach\": 0, \"capacity\": 500}]}, \"panels\": [\n"
    for (i = 0; i < panels; i++) {
      printf "%s{\"name\": \"P\", \"weight\": 500, \"delivery\": [-1, 0], ", i ? "," : ""
      printf "\"position\": [0, %.3f], \"size\": [1, %.2f]}\n", (rows + 1) / 200, (rows - 1) / 100
    }
    print "]}"
  }' > job.json

  code=0
  "$PROGRAM" job.json > out || code=$?
  [ "$code" = 1 ] || { echo "exit code $code for the size $*"; exit 1; }
  grep -q 'fits nowhere on the firm ground' out
}

expect_plan 1 500000 1
expect_plan 1 1 200000
expect_plan 2000000 1 1
expect_way 500000 0
expect_way 3 100000
expect_no_plan 500000 200000
