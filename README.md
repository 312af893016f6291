# Catching up by snapshot

`catchup` shows how a replicated product catalog brings back a node that has been away for too long.
You write a scenario of writes and faults, and it plays that on a simulated cluster, with a
simulated network, disks and clock. It then reports how each node caught up, the space that it used
and its final catalog. Days of simulated time usually take less than a second.

## How the cluster works
Every node has its own copy of the catalog. Node 1 is the *leader*, and the others are *followers*.
The leader adds each write to its *log* as an *entry*, whose *position* is its number in the log,
and sends it to the followers. A write is *confirmed* once a majority of the *members*, which are
the nodes that have a vote, have saved it. Only then is it applied to a catalog.

A log may take no more than a *budget* of bytes. So each node now and then saves a *snapshot*, which
is a full copy of its catalog at one position, with a *record* for each product. It can then *trim*
the entries that the snapshot covers from its log.

A follower that has fallen behind is a *straggler*. If the entries that it needs are trimmed, or
would take more room than a snapshot, the leader sends it the snapshot. That's a *transfer*. It goes
in pieces called *chunks*, and resumes after lost messages and crashes. When a follower doesn't
answer, the leader *probes* it, by asking how far it has got. The straggler *installs* the snapshot
once it has every chunk.

Writes keep arriving during a transfer, so the leader may trim the entries that the straggler will
need next. It stores those outside its log, up to a limit, so that one snapshot is enough. They're
called *kept entries*.

## Running it
This scenario is in examples/straggler.txt.

    # Node 3 is gone for three days. Its transfer then suffers lost messages, its own crash and the
    # leader's, while writes keep arriving.
    budget 2000
    chunk 100
    loss 10%
    repeat 5%

    traffic 5000 writes to 24 products over 4d
    wait 1h
    crash 3
    wait 3d
    restart 3

    wait until 3 has 30%
    crash 3
    wait 5m
    restart 3

    wait until 3 has 70%
    crash 1
    wait 2m
    restart 1

Build the program, and play the scenario.

    stet build
    tmp/main examples/straggler.txt --brief

It prints this report.

    Ended at 3d 23:58:51.051
    Writes: 5,000 made, 5,000 confirmed
    Messages: 56,643 sent, 5,712 lost, 2,603 repeated

    Transfer 1: snapshot at 3,785 (17 records, 600 bytes) to node 3
      3d 01:00:13.852  started, as entry 54 was trimmed
      3d 01:00:13.996  node 3 crashed
      3d 01:05:14.462  resumed with 6 records already saved
      3d 01:05:14.532  node 1 crashed
      3d 01:07:14.596  resumed with 12 records already saved
      3d 01:07:14.655  installed
      sent 671 bytes in 10 chunks, resumed 3 times

    Space in bytes, with a budget of 2,000 for each log
      node  entries    log  peak log  snapshot     at  taken  installed   disk  peak disk
         1       63  1,968     2,000       775  4,973    150          0  2,743      3,646
         2       63  1,968     2,000       775  4,973    150          0  2,743      3,646
         3       63  1,968     2,000       775  4,973     37          1  2,743      3,611

    Catalog of nodes 1, 2, 3: 24 products at position 5,000

Node 3 came back after three days, and got one snapshot although both ends crashed on the way. All
three nodes ended with the same catalog.

In the table of space, `entries` and `log` are the number and the size of the entries in the node's
log. `snapshot` and `at` are the size and the position of its latest snapshot. `taken` counts the
snapshots that it made itself, and `installed` those that it received. `disk` adds up the log, the
latest snapshot, a partly received one, older ones that are still being sent, and the kept entries.
The budget covers the log alone, so a disk can take much more.

Without `--brief`, the report lists every record too. With no file, the program reads the scenario
from standard input. `--seed N` chooses other delays, losses and random writes, and the same
scenario and seed always give the same run. There are three more scenarios in examples/.

The exit code is 0 if every node that isn't retired has applied every write and no change of members
is unfinished, and 1 if not. It's 2 if the scenario can't be read or played, and 3 if output was
lost.

## Writing a scenario
A scenario has a setting or a command on each line, with the settings first. A line ends at a line
feed, a carriage return or the two together, and at nothing else. One file may mix them. A line that
starts with `#` is a comment. Durations look like `250ms`, `90s` or `3d`.

| Setting, with its default | What it sets |
|-|-|
| `nodes 3` | How many nodes start as members. Node 1 always leads |
| `budget 4000` | The most bytes that each log may take |
| `chunk 500` | The most bytes of records or entries in a message, which always has room for one |
| `delay 5ms 20ms` | The shortest and longest time that a message takes |
| `patience 1h` | How long the leader holds an old snapshot and kept entries for a follower that has gone silent |

| Command | What it does |
|-|-|
| `put tea 450 12 Green tea` | Adds or replaces a product: its SKU (the product's code), price in cents, stock and name. The name is the rest of the line, `#` included, with single spaces between its words |
| `adjust tea -3`, `remove tea` | Changes a product's stock, or removes the product |
| `traffic 5000 writes to 24 products over 4d` | Starts random writes, which go on in the background |
| `wait 3d` | Lets time pass. Only waits do |
| `wait until 3 has 40%` | Waits until node 3 has that much of a snapshot that the leader is still sending it, or installs one during the wait. It counts records, not bytes |
| `wait until 4 is a member` | Waits until node 4 counts toward a majority, unless it does already |
| `crash 3` | Stops any node, even the leader. It loses all that isn't on its disk |
| `crash 3 after 5 saves` | Cuts its power in the middle of its work, just before its sixth save from now |
| `restart 3` | Starts a node, after crashing it if it's up |
| `disconnect 3`, `reconnect 3` | Cuts a node off from the others, or connects it again |
| `join 4` | Starts a node with an empty disk and the next unused number. It's a *learner*, which doesn't count toward a majority, until it shows that it has every confirmed write |
| `retire 3` | Asks to take a node out for good. A member goes once a majority of the other members are known to have every confirmed write |
| `compact 2` | Has a node save a snapshot of its catalog and trim its log at once, unless it's down or retired. Only entries that it hasn't applied yet stay |
| `loss 10%`, `repeat 5%` | Sets how many messages are lost, or also arrive a second time, from now on |

After the last line, the run goes on until the traffic has ended and the leader has done all that it
can for the nodes that it can reach. NOTES.md has the finer rules.

If a scenario has a `join` or a `retire`, as examples/replace.txt does, the report has one more
section before the transfers. It lists the members at the end, the time of each change, and any node
that's still a learner or still waiting to retire. A retired node keeps its row of space, and its
catalog is labeled as in `3 (retired)`.

No scenario is refused for the time that it would take, and some take long:
- The time grows with the square of the number of nodes. A thousand writes take under a second on
  100 nodes, and about ten seconds on 400.
- It grows in step with the length of an absence, since every probe of the missing node is played.
  In a cluster of three, each year away takes almost a second. A retired node isn't probed.
- Heavy loss makes a run slow, since every lost message is followed by probes. With `loss 99%`,
  5,000 writes take about a minute.

## What's proved
`stet prove` checks everything in this section. The proofs stop at the simulated disk, on which each
save happens whole or not at all, and they suppose that no message is damaged. They take the size of
one entry or record as the code gives it, and say nothing of a run that panics.

### For a whole cluster
These hold for a cluster of any size, in any order of writes, losses, repeats, crashes, restarts,
joins, retirements and compactions. The numbers are those of the rules in NOTES.md, and each item
says how much of its rule is proved.
1. A partly received snapshot never replaces a working catalog.
2. An entry is trimmed only when the node's saved snapshot covers it.
3. Every copy of the catalog is right, and a crash takes nothing back:
   - A node's working catalog equals, record for record, a replay of the writes up to its position.
     So does every saved snapshot, and every chunk has just the records of such a replay.
   - A node's catalog is always the one that it would recover from its disk, even after a power cut.
   - A crash leaves every disk as it was, and so too the members and the requests to change them. A
     retired node stays retired, with its disk as it was.
   - No catalog or log returns to an earlier position. Saved chunks go only for a newer snapshot, or
     once the node has reached their position.
4. No log takes more than the budget.
5. A majority of the current members have always saved every write that's confirmed or in any
   catalog, as an entry or in a snapshot. If any half of the members were lost, one of the other
   members would still have every write that was applied.
6. A leader that's up never stops trying. A message or a timeout is due until every recorded change
   of members is made, and every node that isn't retired has applied every write. If the cluster
   settles with those nodes up and connected, all of that is done. Both suppose that no write is
   larger than half the budget.

### For one decision at a time
Each of these is proved of the code that makes one decision, whenever it's called, and not of a
whole run.

**Writes and the log**
- Trimming can always make room. A node refuses an entry only if that would take its unconfirmed
  entries past half the budget. The leader holds up a write that fits in that half only until it
  knows that a majority has its whole log (rule 7).
- As an entry is added, a snapshot is saved when NOTES.md says, and no more is trimmed than that
  entry needs.

**Members**
- A learner never holds up or confirms a write (rule 7). The leader confirms just what a majority of
  the members are known to have, and neither a learner's joining nor its log changes that majority.
- A learner becomes a member only when its latest answer shows that it has every confirmed write.
- A node retires only on request. Of the recorded requests that NOTES.md allows, the first goes
  first.
- When the leader changes the members, it makes every change that's allowed, unless its power fails.
- A retirement frees the node's transfer and kept entries, and the leader sends it no more requests.

**Compacting**
- Compacting changes no record of the node's catalog, even if the power fails partway. It takes no
  time, sends no message, and leaves alone the node's saved chunks and the snapshots that it's
  sending.
- On a node that's down or retired, it does nothing.
- A running node that keeps its power ends with a snapshot at its catalog's position, and a log of
  just the entries that it hasn't applied. It takes one snapshot, or none if its latest was there
  already.

**Transfers and kept entries**
- The leader chooses between entries and a snapshot as NOTES.md says, by the true sums of their
  sizes. It counts the entries that are kept for that follower, and for no other.
- A follower reports the chunks that it has saved. The leader's next chunk starts there, from the
  transfer's own snapshot, however many newer ones have been saved (rule 3). The follower's disk
  never ignores the chunk that it needs next.
- A batch of entries or a chunk keeps to the size that it's given unless it has just one item, and
  is never empty while there's something left to send.
- Each transfer starts the keeping of entries afresh for its follower. After that, the follower's
  answers free just those of its kept entries that it has, and end the keeping once it has reached
  the latest snapshot.
- Trimming an entry ends a follower's keeping just when that entry would take it past its limit, and
  ends no transfer.
- A disk stores the trimmed entries that are kept for some follower, and no others.

**Waits and the exit code**
- A `wait until … has` succeeds only after an install, or with enough of the snapshot that the
  leader is sending to that node. A `wait until … is a member` succeeds only if the node is one.
- The condition for exit code 0 holds just when every node that isn't retired is a member and has
  applied every write, and none is waiting to retire.

## What's only tested
Nothing in this section is proved. `stet test --scripts` runs these tests.

The proofs of single decisions rely on these things:
- The nodes make those decisions at the right moments, and act on the answers, entries and chunks
  that reach them. The leader changes the members before it confirms or sends more, and never while
  it's down.
- Every request to retire is recorded, in order, and stays until it's met.
- Freeing one follower's transfer or kept entries leaves those of the others alone.
- The size that the leader uses for a message is the scenario's `chunk`. That size limits batches
  and chunks, and figures in the choice of a snapshot and in the limit on kept entries.

Other tests cover whole runs, and the rest of the program:
- Once the faults are mended, the cluster does settle and the nodes do catch up, with or without a
  restart (rule 6). Clusters of 1 to 5 nodes are checked after every step of runs with random
  faults, joins, retirements and compactions. Other runs race late entries against snapshots.
- One snapshot brings a straggler back while the writes go on (rule 8), and nothing is kept once
  every follower is up to date (rule 9). What two stragglers are sent, and the space that's taken
  for them, are compared with a plain model, with and without compacting.
- Probes, timeouts and the patience work as NOTES.md says, and so does each fault command, including
  which changes of members and which steps of a compaction count as a save.
- A `wait until` waits no longer than it has to.
- Scenarios are read with any mix of line endings, and their writes are made in order. A write or
  traffic that's too large is refused, and so is a wrong `join`, `retire` or `compact`.
- The size of an entry or a record is right, and so are the report and the exit codes.

The scripts in test/ play large scenarios on the built program:
- One makes 500,000 writes to 50,000 products, and compares the final catalog with one from awk.
- One replaces a follower 65,532 times.
- One compacts a log of 500,000 entries, and then every node after each of 100,000 writes.
- Others compare times. A write takes about as long whatever the catalog's size, the budget or the
  number of `traffic` lines. A crash and a restart take about as long as a disconnection, whatever
  the node holds. Thousands of transfers that end early take about as long whatever the catalog's
  size.

## What's checked at run time
The program panics if an index, a sum or a log position is out of range, where the compiler couldn't
rule that out. It also checks that a chunk is read only during a transfer, that a transfer doesn't
run out of records early, that requests go only to followers, and that only a follower is asked to
retire, and only once.

## The code
All of it is in src/.
- main.stet is the command. scenario.stet reads a scenario, simulation.stet plays it, and
  report.stet describes the run.
- cluster.stet joins the nodes by network.stet. The claims about a whole cluster are at its top.
- leader.stet and follower.stet have the nodes' rules, and replica.stet has those that they share.
  The leader's are in four parts in leader/, for confirming writes, changing the members, probing
  and sending. roster.stet is its record of the members.
- disk.stet is what a node saves, and builds on log.stet, snapshot.stet and catalog.stet.
  reservation.stet has the states of what the leader holds for a straggler. outgoing.stet reads a
  transfer's chunks from a snapshot that newer ones have replaced.
- The lemmas are in proofs/.

A module's tests are beside it. Subjects that span several modules have their own files, which are
compacting.tests, faults.tests, keeping.tests, members.tests, stragglers.tests and waits.tests. The
helpers that they share are in playing.tests and samples.tests, apart from `run_tool`, which is in
main.tests.
