#!/bin/sh
# Tests the output and exit codes of the built program, $PROGRAM. It runs in an empty folder.
set -eu

# Runs a command, saves what it prints in the files out and err, and checks its exit code.
expect_exit() {
  expected_code=$1
  shift
  code=0
  "$@" > out 2> err || code=$?
  if [ "$code" != "$expected_code" ]; then
    echo "$*: expected exit code $expected_code, but got $code: $(cat err)"
    exit 1
  fi
}

expect_text() {
  grep -qF -- "$2" "$1" || { echo "expected '$2' in $1, but got: $(cat "$1")"; exit 1; }
}

examples=$(dirname "$0")/../examples

expect_exit 0 "$PROGRAM" "$examples/warehouse.json"
expect_text out '9 of 13 rows kept, on 32 platforms'

expect_exit 0 "$PROGRAM" "$examples/school-hall.json" --out plans/hall
expect_text plans/hall/section.svg 'Row 8 is removed: on 1400 mm platforms, headroom would be 100 mm short.'
expect_text plans/hall/platforms.csv '1200,2000,1000,2,2,7'

expect_exit 0 "$PROGRAM" "$examples/gym.json" --out plans/gym
expect_text plans/gym/seating.svg '127 seats, 500 wide, staggered.'

expect_exit 0 "$PROGRAM" "$examples/gym.json" --out new/.
diff -r plans/gym new

# The longest room, filled with shallow rows, and a thousand heights to choose from.
stock=$(seq 500 500 500000 | sed 's/.*/{"height": &, "count": 8}/' | paste -sd, -)
cat > hangar.json <<END
{
  "room": {"length": 1000000, "width": 1000000, "height": 1000000},
  "screen": {"width": 8000, "height": 4000, "bottom": 2000},
  "projector": {"distance": 1000000, "height": 1000000},
  "people": {"eye_height": 1150, "head_height": 1151},
  "pictures": [{"name": "Flat", "shape": "1.85:1"}],
  "platforms": {"depth": 200, "stock": [$stock]}
}
END
expect_exit 0 "$PROGRAM" hangar.json --out plans/hangar
expect_text out 'of 4,960 rows kept'

# The same, with a lower screen and rows half as deep, when no height has enough for a row.
sed 's/"count": 8/"count": 3/g; s/"bottom": 2000/"bottom": 500/; s/"depth": 200/"depth": 100/' \
  hangar.json > sold-out.json
expect_exit 0 timeout 10 "$PROGRAM" sold-out.json
expect_text out '1 of 9,920 rows kept'

expect_exit 3 "$PROGRAM" "$examples/warehouse.json" --out hangar.json
expect_text err "isn't a folder"

echo '{}' > empty.json
expect_exit 1 "$PROGRAM" empty.json
expect_text err room

expect_exit 2 "$PROGRAM" missing
expect_text err 'no such file or folder'

expect_exit 0 "$PROGRAM" --help
expect_text out usage
