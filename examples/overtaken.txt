# A late copy of some entries races a snapshot to node 3. The seed decides how late the copy is.
budget 200
chunk 200
delay 10ms 10ms

# Ten entries of 20 bytes fill the log while node 3 is down.
crash 3
put a 100 1 Toy
put b 100 1 Toy
put c 100 1 Toy
put d 100 1 Toy
put e 100 1 Toy
put f 100 1 Toy
put g 100 1 Toy
put h 100 1 Toy
put i 100 1 Toy
put j 100 1 Toy
wait 1s

# The restarted leader probes at once, and then sends all ten. The network repeats that message.
restart 3
restart 1
wait 15ms
repeat 100%
wait 5ms
repeat 0%

# Node 3 misses the first copy, and the next write brings a snapshot and trims the first entry.
crash 3
put k 100 1 Toy
wait 10ms
restart 3
