#!/bin/sh
# Checks that restarts take about as long as disconnections.
set -eu
. "$(dirname "$0")/timing"

# Writes a scenario with the lines $1, and then $2 rounds of the lines $3, an hour apart.
rounds() {
  printf '%b\n' "$1" > scenario
  awk -v count="$2" -v lines="$3" 'BEGIN { while (count--) print "wait 1h\n" lines }' >> scenario
}

large_catalog='traffic 500000 writes to 200000 products over 1d\nwait 1d'
rounds "$large_catalog" 8760 'disconnect 2\nreconnect 2'
set_pace
rounds "$large_catalog" 8760 'restart 2'
keep_pace

long_log='budget 100000000\ntraffic 200000 writes to 20 products over 1d\nwait 1d'
rounds "$long_log" 500 'disconnect 2\nreconnect 2'
set_pace
rounds "$long_log" 500 'restart 2'
keep_pace
