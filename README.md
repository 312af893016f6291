# Catching up by snapshot

`catchup` simulates replicas of a product catalog. Each one saves snapshots and trims its log to stay
within a space budget. The leader brings a straggler back with entries or with a snapshot, which it
sends in chunks and resumes after lost messages and crashes, while new writes keep arriving. The
command plays a scenario, and reports each transfer, the space used and the final catalogs.

    stet build
    tmp/main examples/straggler.txt --brief
    tmp/main examples/choices.txt --seed 7
    echo 'put tea 450 12 Green tea' | tmp/main

The first run prints this. Without `--brief`, it lists every record too.

    Ended at 3d 23:58:51.051
    Writes: 5,000 made, 5,000 confirmed
    Messages: 56,643 sent, 5,712 lost, 2,603 repeated

    Transfer 1: snapshot at 3,785 (17 records, 600 bytes) to node 3
      3d 01:00:13.852  started, as entry 54 was trimmed
      3d 01:00:13.996  node 3 crashed
      3d 01:05:14.462  resumed with 6 records already saved
      3d 01:05:14.532  node 1 crashed
      3d 01:07:14.596  resumed with 12 records already saved
      3d 01:07:14.655  installed
      sent 671 bytes in 10 chunks, resumed 3 times

    Space in bytes, with a budget of 2,000 for each log
      node  entries    log  peak log  snapshot     at  taken  installed   disk  peak disk
         1       63  1,968     2,000       775  4,973    150          0  2,743      3,646
         2       63  1,968     2,000       775  4,973    150          0  2,743      3,646
         3       63  1,968     2,000       775  4,973     37          1  2,743      3,611

    Catalog of nodes 1, 2, 3: 24 products at position 5,000

`at` is the position of the node's snapshot, and `taken` and `installed` count snapshots. `disk` adds
up the log, that snapshot, a partly received one, and older ones that are still being sent.

The same scenario and `--seed` always give the same run. The exit code is 0 if every node has applied
every write, 1 if not, 2 if the scenario can't be read or played, and 3 if output was lost.

## Scenarios
A scenario has a setting or a command on each line, with the settings first. A line that starts with
`#` is a comment. Durations look like `250ms`, `90s` or `3d`.

| Setting, with its default | What it sets |
|-|-|
| `nodes 3` | How many nodes there are. Node 1 leads |
| `budget 4000` | The most bytes that each log may take |
| `chunk 500` | The most bytes of records or entries in a message, which always has room for one |
| `delay 5ms 20ms` | The shortest and longest time that a message takes |
| `patience 1h` | How long the leader keeps an old snapshot for a follower that has gone silent |

| Command | What it does |
|-|-|
| `put tea 450 12 Green tea` | Adds or replaces a product: its SKU, price in cents, stock and name |
| `adjust tea -3`, `remove tea` | Changes a product's stock, or removes the product |
| `traffic 5000 writes to 24 products over 4d` | Starts random writes, which go on in the background |
| `wait 3d` | Lets time pass. Only waits do |
| `wait until 3 has 40%` | Waits until node 3 has that much of a snapshot, or has installed one |
| `crash 3` | Stops a node, which keeps only its disk |
| `crash 3 after 5 saves` | Cuts its power in the middle of its work, just before its sixth save from now |
| `restart 3` | Starts a node, after crashing it if it's up |
| `disconnect 3`, `reconnect 3` | Cuts a node off from the others, or joins it again |
| `loss 10%`, `repeat 5%` | Sets how many messages are lost, or also arrive a second time, from now on |

After the last line, the run goes on until the traffic has ended and the leader has done all that it
can for the nodes that it can reach. NOTES.md has the finer rules.

## What's proved
These hold for any order of writes, losses, repeats, crashes and restarts. They're proved of the
simulated disk, on which each save, including the install of a snapshot, happens whole or not at all.
- Every node's working catalog, restored or not, equals record for record a replay of the client's
  writes up to that node's position. So does every saved snapshot, at its own position.
- A partly received snapshot never replaces a working catalog.
- An entry is trimmed only when the node's saved snapshot covers it.
- No log takes more than the budget.
- No catalog returns to an earlier position. Saved chunks survive a crash, and go only for a newer
  snapshot or once the node has reached their position.

## What's only tested
- That nodes do catch up once the faults are mended, and that a write is applied only after a majority
  has saved it. Clusters of 1 to 5 nodes are checked after every step of runs with random faults.
- The leader's choice between entries and a snapshot, and that it resumes from the saved chunks.
- Reading scenarios, the sizes of entries and records, and the report with its statistics.
- A run of 500,000 writes to 50,000 products, whose final catalog is compared with one from awk.

Indexes, arithmetic and log positions that the compiler can't show to be in range are checked at run
time.

## The code
The nodes' rules are in src/leader.stet, follower.stet and replica.stet, which build on disk.stet,
log.stet, snapshot.stet and catalog.stet. cluster.stet joins the nodes by network.stet, and
simulation.stet drives them.
