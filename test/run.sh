#!/bin/sh
# Tests the output and exit codes of the built program, $PROGRAM. It runs in an empty folder.
set -eu

# Runs a command, saves what it prints in the files out and err, and checks its exit code.
expect_exit() {
  expected_code=$1
  shift
  code=0
  "$@" > out 2> err || code=$?
  if [ "$code" != "$expected_code" ]; then
    echo "$*: expected exit code $expected_code, but got $code: $(cat err)"
    exit 1
  fi
}

expect_text() {
  grep -qF -- "$2" "$1" || { echo "expected '$2' in $1, but got: $(cat "$1")"; exit 1; }
}

examples=$(dirname "$0")/../examples

expect_exit 0 "$PROGRAM" "$examples/warehouse.json"
expect_text out '9 of 13 rows kept, on 32 platforms'

expect_exit 0 "$PROGRAM" "$examples/school-hall.json" --out plans/hall
expect_text plans/hall/section.svg 'Row 8 is removed: on 1400 mm platforms, headroom would be 100 mm short.'
expect_text plans/hall/platforms.csv '1200,2000,1000,2,2,7'

expect_exit 0 "$PROGRAM" "$examples/gym.json" --out plans/gym
expect_text plans/gym/seating.svg '127 seats, 500 wide, staggered.'

expect_exit 0 "$PROGRAM" "$examples/gym.json" --out new/.
diff -r plans/gym new

touch taken
expect_exit 3 "$PROGRAM" "$examples/warehouse.json" --out taken
expect_text err "isn't a folder"

echo '{}' > empty.json
expect_exit 1 "$PROGRAM" empty.json
expect_text err room

expect_exit 2 "$PROGRAM" missing
expect_text err 'no such file or folder'

expect_exit 0 "$PROGRAM" --help
expect_text out usage
