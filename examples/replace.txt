# Node 3 dies, and node 4 replaces it.
budget 100
chunk 40
delay 10ms 10ms
put a 100 1 Toy
wait 1s

# The log is trimmed, so a new node will need a snapshot.
crash 3
put b 100 1 Toy
put c 100 1 Toy
put d 100 1 Toy
put e 100 1 Toy
put f 100 1 Toy
put g 100 1 Toy
wait 1s

join 4
wait until 4 is a member
retire 3
adjust a 5
