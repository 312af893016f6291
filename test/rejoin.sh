#!/bin/sh
# A node is cut off for ten seconds, amid 28 writes a second to 5,000 products. It has to be back
# after one snapshot, long before the writes end.
set -eu

cat > scenario <<END
traffic 20000 writes to 5000 products over 2h
wait 2h
traffic 100000 writes to 5000 products over 1h
wait 1m
disconnect 3
wait 10s
reconnect 3
END

"$PROGRAM" scenario --brief > out
transfers=$(grep -c '^Transfer' out)
test "$transfers" = 1 || { echo "expected one transfer, but got $transfers"; exit 1; }
grep -q '^  0d 02:01:.*  installed$' out
grep -q '^Catalog of nodes 1, 2, 3: .* at position 120,000$' out
