#!/bin/sh
# Replaces a dead follower again and again, until every node number has been used. Each new node needs
# a snapshot. A step mustn't take longer for all the nodes that have retired, so this takes seconds.
set -eu
. "$(dirname "$0")/timing"

awk 'BEGIN {
  print "budget 100\ntraffic 20 writes to 5 products over 20s\nwait 1m\nloss 5%\nrepeat 5%"
  for (node = 4; node <= 65535; node++) {
    print "crash", node - 2
    print "put tea 450", node, "Tea"
    print "join", node
    print "wait until", node, "is a member"
    print "retire", node - 2
    print "wait 1m"
  }
}' > scenario

play_within 60
grep -q '^Members at the end: 1, 65534, 65535$' out
grep -q '^Catalog of nodes 1, 65534, 65535: .* at position 65,552$' out
test "$(grep -c '  node [0-9]* retired$' out)" = 65532
test "$(grep -c '  installed$' out)" = 65532
