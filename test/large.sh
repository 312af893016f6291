#!/bin/sh
# Plays 500,000 writes to 50,000 products, with a node that's gone for three days and a transfer that
# both ends crash in. The final catalog has to equal the one that awk works out from the same writes.
set -eu

awk 'BEGIN {
  print "nodes 5\nbudget 2000000\nchunk 16000\nloss 10%\nrepeat 5%\ncrash 3"
  srand(1)
  for (i = 1; i <= 500000; i++) {
    sku = sprintf("p%05d", int(rand() * 50000))
    kind = rand()
    if (kind < 0.1) {
      print "remove", sku
      delete stock[sku]
    } else if (kind < 0.4) {
      change = int(rand() * 41) - 20
      print "adjust", sku, change
      if ((sku in stock) && stock[sku] + change >= 0) stock[sku] += change
    } else {
      stock[sku] = int(rand() * 50)
      name[sku] = "n" i
      print "put", sku, 100, stock[sku], name[sku]
    }
    if (i % 100 == 0) print "wait 65s"
    if (i == 400000) print "restart 3\nwait until 3 has 30%\nrestart 3"
    if (i == 400000) print "wait until 3 has 60%\nrestart 1"
  }
  for (sku in stock) print sku, "1.00", stock[sku], name[sku] > "unsorted"
}' > scenario
LC_ALL=C sort unsorted > expected

"$PROGRAM" scenario > out
grep -q '^Catalog of nodes 1, 2, 3, 4, 5: .* at position 500,000$' out
test "$(grep -c '^Transfer' out)" = 1
test "$(grep -c 'resumed with' out)" = 2
awk '$1 ~ /^p[0-9]/ { print $1, $2, $3, $4 }' out | cmp - expected
