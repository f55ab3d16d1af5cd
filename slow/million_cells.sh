#!/bin/sh
# Runs the large job in 10 cm cells. Start it in an empty folder, with the built program in $PROGRAM.
set -eu

"$(dirname "$0")/../test/large.sh" 10
