#!/bin/sh
# Checks that long scenarios are played in seconds.
set -eu
. "$(dirname "$0")/timing"

echo 'traffic 500000 writes to 50000 products over 3d' > scenario
play_within 30

# A year of traffic, an hour to a line.
awk 'BEGIN {
  for (hour = 0; hour < 8760; hour++) print "traffic 50 writes to 20 products over 1h\nwait 1h"
}' > scenario
play_within 30

# The time that a write takes mustn't grow with the rest of the scenario. So each run below has the
# same number of writes as this plain one, and gets ten times as long, and a second to spare.
writes=100000
echo "traffic $writes writes to 10 products over 1d" > scenario
set_pace 10

# Catalogs and logs of each size. The straggler leaves in the middle of a transfer, so that the
# leader keeps an old snapshot for it, and comes back when the writes have ended.
for products in 1000 1000000; do
  for budget in 100 4000 1000000; do
    traffic="budget $budget\npatience 1d\ntraffic $writes writes to $products products over 1d"
    straggler='crash 3\nwait 12h\nrestart 3\nwait until 3 has 50%\ncrash 3\nwait 12h\nrestart 3'
    for faults in '' "$straggler"; do
      printf '%b\n' "$traffic" "$faults" > scenario
      keep_pace
    done
  done
done

# The writes are split over many lines, whose traffic has ended by the next line, overlaps with a few
# others, or all goes on at once.
for lines in 100 20000; do
  for duration in 0s 1m 1h 1y; do
    awk -v lines=$lines -v line="traffic $((writes / lines)) writes to 10 products over $duration" \
      'BEGIN { while (lines--) print line "\nwait 1m" }' > scenario
    keep_pace
  done
done
