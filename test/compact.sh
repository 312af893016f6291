#!/bin/sh
# Compacts a very long log once, and then a large catalog after every write. A compaction mustn't take
# longer for the records that haven't changed, so this takes seconds.
set -eu
. "$(dirname "$0")/timing"

awk 'BEGIN {
  print "budget 4294967295\nchunk 16000\ncrash 3"
  print "traffic 500000 writes to 50000 products over 1h\nwait 2h"
  print "compact 1\ncompact 2\nrestart 3\nwait 1h"
  for (i = 1; i <= 100000; i++) print "put tea 450", i, "Tea\nwait 1s\ncompact 1\ncompact 2\ncompact 3"
}' > scenario

play_within 60
grep -q '^Catalog of nodes 1, 2, 3: .* at position 600,000$' out
test "$(grep -c '^Transfer' out)" = 1
grep -q '^Transfer 1: snapshot at 500,000 .* to node 3$' out

# Each node's entries, log, snapshot position, and snapshots taken and installed.
cat > expected <<END
1 0 0 600,000 100,001 0
2 0 0 600,000 100,001 0
3 0 0 600,000 100,000 1
END
awk 'NF == 10 && $1 ~ /^[123]$/ { print $1, $2, $3, $6, $7, $8 }' out | cmp - expected
