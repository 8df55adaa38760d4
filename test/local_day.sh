#!/bin/sh
# Checks that the built program takes "today" from the local time zone.
set -e

echo '{"policy": {"reviews": ["2020-01-01"], "dispatch": {"badge": 1, "window_months": [3]}}}' > new.json

# These zones are 26 hours apart, so their dates always differ.
for zone in EAST-14 WEST+12; do
  before=$(TZ=$zone date +%F)
  TZ=$zone "$PROGRAM" new.json > out
  # Midnight may have passed in between.
  grep -qF "Standing on $before:" out || grep -qF "Standing on $(TZ=$zone date +%F):" out ||
    { echo "expected the date in $zone in:"; head -n 20 out; exit 1; }
done

# With no TZ, the program has to be allowed to read the machine's zone.
(unset TZ; "$PROGRAM" new.json > out)
