#!/bin/sh
# Checks that a transfer that ends early takes time for the records that it sent, and not for the rest.
set -eu
. "$(dirname "$0")/timing"

# Writes a scenario with the patience $1, in which lost messages can end many transfers early.
lossy() {
  cat > scenario <<END
patience $1
loss 5%
crash 3
traffic 500000 writes to 200000 products over 1d
wait 2d
traffic 500000 writes to 200000 products over 1h
restart 3
END
}

lossy 1h
set_pace 3
lossy 0s
keep_pace
test "$(grep -c '^Transfer' out)" = 6270

# Writes a scenario with 100,000 writes to $1 products, and then 2,000 transfers. Each is set off by the
# lines $2, gets its first chunk through, and ends with the lines $3. NEW is the next unused node.
cut_short() {
  awk -v products="$1" -v lines="$2\n$3" 'BEGIN {
    print "patience 0s\nchunk 100\ncrash 3"
    print "traffic 100000 writes to " products " products over 1h\nwait 2h\ndisconnect 3\nrestart 3"
    for (node = 4; node < 2004; node++) {
      round = lines
      gsub(/NEW/, node, round)
      print round
    }
    print "restart 3\nreconnect 3"
  }' > scenario
}

# However such transfers end, the catalog's size hardly matters.
compare_sizes() {
  cut_short 1000 "$1" "$2"
  set_pace 3
  cut_short 1000000 "$1" "$2"
  keep_pace
  test "$(grep -c '  abandoned, ' out)" = 2000
}

newer_snapshot='traffic 5 writes to 1000 products over 0s\nwait 100ms\ncompact 1'
silence="$newer_snapshot\nwait 11s"
for meanwhile in '' "$newer_snapshot\nwait 50ms"; do
  compare_sizes 'reconnect 3\nwait until 3 has 0%' "$meanwhile\ndisconnect 3\n$silence"
  compare_sizes 'reconnect 3\nrestart 3\nwait until 3 has 0%' "$meanwhile\ncrash 3\nrestart 1\n$silence"
  compare_sizes 'join NEW\nwait until NEW has 0%' "$meanwhile\nretire NEW"
done
