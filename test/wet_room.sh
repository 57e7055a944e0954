#!/bin/sh
# Compares 2,000 drains in one room, which is the load that the program is tuned on. The checksum is
# of a report whose comparison is from a version that worked out each drain by itself.
set -eu

awk -f "$(dirname "$0")/wet_room.awk" > job.json
"$PROGRAM" job.json > out
test "$(cksum < out)" = "1303077541 114973" || { echo "the report has changed:"; head out; exit 1; }
