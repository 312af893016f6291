# Three stragglers, and what the leader sends each of them.
nodes 7
budget 4000
chunk 100
traffic 200 writes to 8 products over 200m

# Node 5 misses so much that its next entry is trimmed.
disconnect 5

# Node 6's entries are still in the log, but the snapshot is smaller.
wait 2h
disconnect 6

# Node 7 misses only a few, and gets them as entries.
wait 78m
disconnect 7

wait 5m
reconnect 5
reconnect 6
reconnect 7
