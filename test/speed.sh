#!/bin/sh
# Checks that long scenarios are played in seconds. It counts processor time, which other load on the
# machine hardly changes.
set -eu

# Plays the file `scenario`, in which every node catches up, within $1 seconds.
play_within() {
  (ulimit -t "$1" && exec "$PROGRAM" scenario --brief > out) && return
  echo "this failed, or took over $1 seconds:"
  head scenario
  exit 1
}

echo 'traffic 500000 writes to 50000 products over 3d' > scenario
play_within 30
