# Node 3 is gone for three days. Its transfer then suffers lost messages, its own crash and the
# leader's, while writes keep arriving.
budget 2000
chunk 100
loss 10%
repeat 5%

traffic 5000 writes to 24 products over 4d
wait 1h
crash 3
wait 3d
restart 3

wait until 3 has 30%
crash 3
wait 5m
restart 3

wait until 3 has 70%
crash 1
wait 2m
restart 1
