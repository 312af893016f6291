#!/bin/sh
# Checks that a transfer takes time for the records that it sends, and not for those that it doesn't.
set -eu
. "$(dirname "$0")/timing"

# Writes a scenario with the patience $1, in which lost messages can end many transfers early.
lossy() {
  cat > scenario <<END
patience $1
loss 5%
crash 3
traffic 500000 writes to 200000 products over 1d
wait 2d
traffic 500000 writes to 200000 products over 1h
restart 3
END
}

lossy 1h
set_pace
lossy 0s
keep_pace
test "$(grep -c '^Transfer' out)" = 6270
