#!/bin/sh
# Tests the output and exit codes of the built program, $PROGRAM. It runs in an empty folder.
set -eu
. "$(dirname "$0")/tools.sh"

expect_text() {
  grep -qF -- "$2" "$1" || { echo "expected '$2' in $1, but got: $(cat "$1")"; exit 1; }
}

example=$tests/../example

expect_exit 3 "$PROGRAM" "$example/observatory.json" "$example/pump.json"
diff "$example/pump.txt" out

expect_exit 1 "$PROGRAM" "$example/busy.json" --audit
diff "$example/busy_audit.txt" out
expect_exit 1 "$PROGRAM" "$example/busy.json" "$example/pump.json" --make-room
diff "$example/busy_refits.txt" out

# Once the refit in that report is recorded, there's room, and the pump gets its conditions.
sed 's/"name": "gate motor",/& "enclosure": "steel cabinet",/' "$example/busy.json" > refitted.json
expect_exit 0 "$PROGRAM" refitted.json --audit
expect_exit 3 "$PROGRAM" refitted.json "$example/pump.json"

# The device passes once it's moved to the farmhouse, as that report says.
sed 's/"east_m": 3000, "north_m": 0/"east_m": 9000, "north_m": 0/' "$example/pump.json" > moved.json
expect_exit 0 "$PROGRAM" "$example/observatory.json" moved.json --json
expect_text out '"verdict": "permit"'

# If M002 is 15 dB stricter, the weather station fills it, and only a refit lets the pump in there.
sed 's/"name": "M002",/& "stricter_db": 15,/' "$example/observatory.json" > stricter.json
expect_exit 1 "$PROGRAM" stricter.json --audit
expect_text out 'limit -185.00 dBm; full, with no room'
expect_exit 1 "$PROGRAM" stricter.json moved.json --make-room
expect_text out 'in welded box (margin'

expect_exit 2 "$PROGRAM" "$example/observatory.json" missing
expect_text err 'no such file or folder'

# A permit that couldn't be written mustn't look like success.
if [ -w /dev/full ]; then
  expect_exit 4 sh -c '"$0" "$1" moved.json > /dev/full' "$PROGRAM" "$example/observatory.json"
  expect_text err 'the report is incomplete'
fi
