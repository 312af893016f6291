#!/bin/sh
# Checks that restarts take about as long as disconnections.
set -eu
. "$(dirname "$0")/timing"

# Writes a scenario with the lines $1, and then $2 rounds of a wait of $3 and the lines $4.
rounds() {
  printf '%b\n' "$1" > scenario
  awk -v count="$2" -v lines="wait $3\n$4" 'BEGIN { while (count--) print lines }' >> scenario
}

large_catalog='traffic 500000 writes to 200000 products over 1d\nwait 1d'
rounds "$large_catalog" 8760 1h 'disconnect 2\nreconnect 2'
set_pace 3
rounds "$large_catalog" 8760 1h 'restart 2'
keep_pace

long_log='budget 100000000\ntraffic 200000 writes to 20 products over 1d\nwait 1d'
rounds "$long_log" 500 1h 'disconnect 2\nreconnect 2'
set_pace 3
rounds "$long_log" 500 1h 'restart 2'
keep_pace

# Nothing that a node holds may slow any way of stopping it. Each state is large in one way.
catalog='traffic 100000 writes to 100000 products over 1h\nwait 1h'
log='budget 100000000\ntraffic 100000 writes to 20 products over 1h\nwait 1h'
transfer="patience 1y\ncrash 3\n$catalog\nrestart 3\nwait until 3 has 90%\ndisconnect 3"
kept_entries="$transfer\ntraffic 40000 writes to 20 products over 1h\nwait 1h"
retired_nodes=$(awk 'BEGIN {
  for (node = 4; node <= 65535; node++) print "join " node "\nretire " node "\nwait 1s"
}')

for state in "$catalog" "$log" "$kept_entries" "$retired_nodes"; do
  rounds "$state" 20000 1s 'disconnect 2\nput tea 1 1 Tea\nwait 1s\nreconnect 2'
  echo 'reconnect 3' >> scenario
  set_pace 3
  for node in 1 2 3; do
    power_cut="crash $node after 0 saves\nput tea 1 1 Tea\nwait 1s\nrestart $node"
    rounds "$state" 20000 1s "$power_cut\nrestart $node\ncrash $node\ncrash $node\nrestart $node"
    echo 'reconnect 3' >> scenario
    keep_pace
  done
done
