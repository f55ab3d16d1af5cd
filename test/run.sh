#!/bin/sh
# Tests the output and exit codes of the built program, $PROGRAM. It runs in an empty folder.
set -eu

# Runs a command, saves what it prints in the files out and err, and checks its exit code.
expect_exit() {
  expected_code=$1
  shift
  code=0
  "$@" > out 2> err || code=$?
  if [ "$code" != "$expected_code" ]; then
    echo "$*: expected exit code $expected_code, but got $code: $(cat err)"
    exit 1
  fi
}

expect_text() {
  grep -qF -- "$2" "$1" || { echo "expected '$2' in $1, but got: $(cat "$1")"; exit 1; }
}

examples=$(dirname "$0")/../examples

expect_exit 0 "$PROGRAM" "$examples/bungalow.json"
diff "$examples/bungalow.txt" out

expect_exit 0 "$PROGRAM" "$examples/gates.json"
diff "$examples/gates.txt" out

expect_exit 0 "$PROGRAM" "$examples/margin.json"
diff "$examples/margin.txt" out

# README.md's first job has to run as it's shown.
readme_block() { sed -n "/^\`\`\`$1\$/,/^\`\`\`\$/p" "$examples/../README.md" | grep -v '^```'; }
readme_block json > job.json
readme_block text > shown
expect_exit 0 "$PROGRAM" job.json
diff shown out

sed 's/"weight": 600/"weight": 60000/' "$examples/bungalow.json" > heavy.json
expect_exit 1 "$PROGRAM" heavy.json
expect_text out "There's no plan."

# Output that's lost exits with 3, whether it was a plan, the reasons for having none or the help.
with_output_closed() { "$@" >&-; }
for argument in "$examples/bungalow.json" heavy.json --help -h; do
  expect_exit 3 with_output_closed "$PROGRAM" "$argument"
  expect_text err 'the output is incomplete'
done

expect_exit 2 "$PROGRAM" missing
expect_text err 'no such file or folder'

expect_exit 0 "$PROGRAM" --help
expect_text out usage
