# Catching up by snapshot

`catchup` simulates replicas of a product catalog. Each one saves snapshots and trims its log to stay
within a space budget. The leader brings a straggler back with entries or with a snapshot, which it
sends in chunks and resumes after lost messages and crashes, while new writes keep arriving. It
keeps the entries that are trimmed meanwhile, up to a limit, so that the straggler can go on from that
one snapshot. New nodes can join, old ones can retire, and any can be compacted by hand. The command
plays a scenario, and reports each transfer, the space used and the final catalogs.

    stet build
    tmp/main examples/straggler.txt --brief
    tmp/main examples/choices.txt --seed 7
    tmp/main examples/overtaken.txt
    tmp/main examples/replace.txt
    echo 'put tea 450 12 Green tea' | tmp/main

The first run prints this. Without `--brief`, it lists every record too.

    Ended at 3d 23:58:51.051
    Writes: 5,000 made, 5,000 confirmed
    Messages: 56,643 sent, 5,712 lost, 2,603 repeated

    Transfer 1: snapshot at 3,785 (17 records, 600 bytes) to node 3
      3d 01:00:13.852  started, as entry 54 was trimmed
      3d 01:00:13.996  node 3 crashed
      3d 01:05:14.462  resumed with 6 records already saved
      3d 01:05:14.532  node 1 crashed
      3d 01:07:14.596  resumed with 12 records already saved
      3d 01:07:14.655  installed
      sent 671 bytes in 10 chunks, resumed 3 times

    Space in bytes, with a budget of 2,000 for each log
      node  entries    log  peak log  snapshot     at  taken  installed   disk  peak disk
         1       63  1,968     2,000       775  4,973    150          0  2,743      3,646
         2       63  1,968     2,000       775  4,973    150          0  2,743      3,646
         3       63  1,968     2,000       775  4,973     37          1  2,743      3,611

    Catalog of nodes 1, 2, 3: 24 products at position 5,000

`at` is the position of the node's snapshot, and `taken` and `installed` count snapshots. `disk` adds
up the log, that snapshot, a partly received one, older ones that are still being sent, and the
entries that are kept for stragglers.

If a scenario has a `join` or a `retire`, as examples/replace.txt does, this section comes before the
transfers. It ends with any node that's still a learner or still waiting to retire. A retired node
keeps its row of space, and its catalog is labeled `3 (retired)`.

    Members at the end: 1, 2, 4
      0d 00:00:02.000  node 4 started as a learner
      0d 00:00:02.100  node 4 became a member
      0d 00:00:02.100  node 3 was asked to retire
      0d 00:00:02.100  node 3 retired

The same scenario and `--seed` always give the same run. The exit code is 0 if every node that isn't
retired has applied every write and no change of members is unfinished, 1 if not, 2 if the scenario
can't be read or played, and 3 if output was lost.

## Scenarios
A scenario has a setting or a command on each line, with the settings first. A line ends at a line
feed, a carriage return or the two together, and at nothing else. One file may mix them. A line that
starts with `#` is a comment. Durations look like `250ms`, `90s` or `3d`.

| Setting, with its default | What it sets |
|-|-|
| `nodes 3` | How many nodes start as members. Node 1 always leads |
| `budget 4000` | The most bytes that each log may take |
| `chunk 500` | The most bytes of records or entries in a message, which always has room for one |
| `delay 5ms 20ms` | The shortest and longest time that a message takes |
| `patience 1h` | How long the leader keeps an old snapshot, and trimmed entries, for a follower that has gone silent |

| Command | What it does |
|-|-|
| `put tea 450 12 Green tea` | Adds or replaces a product: its SKU, price in cents, stock and name. The name is the rest of the line, `#` included, with single spaces between its words |
| `adjust tea -3`, `remove tea` | Changes a product's stock, or removes the product |
| `traffic 5000 writes to 24 products over 4d` | Starts random writes, which go on in the background |
| `wait 3d` | Lets time pass. Only waits do |
| `wait until 3 has 40%` | Waits until node 3 has that much of a snapshot that the leader is still sending it, or installs one during the wait. It counts records, not bytes |
| `wait until 4 is a member` | Waits until node 4 counts toward a majority, unless it does already |
| `crash 3` | Stops a node, which keeps only its disk |
| `crash 3 after 5 saves` | Cuts its power in the middle of its work, just before its sixth save from now |
| `restart 3` | Starts a node, after crashing it if it's up |
| `disconnect 3`, `reconnect 3` | Cuts a node off from the others, or connects it again |
| `join 4` | Starts a node with an empty disk and the next unused number. It's a learner, which doesn't count toward a majority, until it shows that it has every confirmed write |
| `retire 3` | Asks to take a node out for good. A member goes once a majority of the other members are known to have every confirmed write |
| `compact 2` | Has a node save a snapshot of its catalog and trim its log at once, unless it's down or retired. Only entries that it hasn't applied yet stay |
| `loss 10%`, `repeat 5%` | Sets how many messages are lost, or also arrive a second time, from now on |

After the last line, the run goes on until the traffic has ended and the leader has done all that it
can for the nodes that it can reach. NOTES.md has the finer rules.

A run's time grows with the square of the number of nodes: 1,000 writes take under a second on 100
nodes, and about ten seconds on 400. It also grows in step with the length of an absence, since every
probe of the missing node is played. In a cluster of three, each year away takes almost a second.
A retired node isn't probed, and replacing one follower after another until all 65,535 numbers are used
takes about five seconds. Heavy loss makes a run slow, since every lost message is followed by probes:
with `loss 99%`, 5,000 writes take about a minute.

## What's proved
These hold for a whole cluster of any size, in any order of writes, losses, repeats, crashes,
restarts, joins, retirements and compactions. The numbers are those of the rules in NOTES.md.
1. A partly received snapshot never replaces a working catalog.
2. An entry is trimmed only when the node's saved snapshot covers it.
3. Every node's working catalog equals record for record a replay of the client's writes up to that
   node's position, even if it was restored by a snapshot and kept entries. So does every saved
   snapshot, at its own position. A node's catalog is also always the one that it would recover from
   its disk, even after a power cut, which is why the simulation needn't rebuild it at a restart.
   A crash leaves every disk as it was, with its chunks and the snapshots and entries that it keeps
   for followers. So too the members, and the requests to change them. No catalog or log returns to an
   earlier position, and saved chunks go only for a newer snapshot or once the node has reached their
   position. A retired node stays retired, with its disk as it was.
4. No log takes more than the budget. Snapshots and the entries kept for stragglers are outside it, so
   a disk can take much more.
5. A majority of the current members have always saved every write that's confirmed or in any catalog,
   as an entry or in a snapshot. If any half of the members were lost, one of the other members would
   still have every write that was applied.
6. A leader that's up never stops trying: a message or a timeout is due until every recorded change of
   members is made, and every node that isn't retired has applied every write. If the cluster settles
   with those nodes up and connected, all of that is done. Both suppose that no write is larger than
   half the budget. That a cluster does settle is only tested.

The rest are proved of one decision at a time. Four things that they rely on are only tested:
- The nodes make these decisions at the right moments, and act on the answers, entries and chunks that
  reach them.
- Every request to retire is recorded, in order, and stays until it's met.
- Freeing what's kept for one follower leaves the others' transfers and kept entries alone.
- The size that the leader uses for a message is the scenario's `chunk`. That size limits batches and
  chunks, and figures in the choice of a snapshot and in the limit on kept entries.

**Writes and the log**
- Trimming can always make room. A node refuses an entry only if that would take its unconfirmed
  entries past half the budget. The leader holds up a write that fits in that half only until it
  knows that a majority has its whole log.
- As an entry is added, a snapshot is saved when NOTES.md says, and no more is trimmed than that entry
  needs.

**Members**
- A learner never holds up or confirms a write (rule 7). The leader confirms just what a majority of
  the members are known to have, and neither a learner's joining nor its log changes that majority.
- A learner becomes a member only when its latest answer shows that it has every confirmed write.
- A node retires only on request. Of the recorded requests that NOTES.md allows, the first goes first.
- When the leader changes the members, it makes every change that's allowed. That it does so before it
  confirms or sends more, and never while it's down, is only tested.
- A retirement frees the node's transfer and kept entries, and the leader sends it no more requests.

**Compacting**
- It changes no record of the node's catalog, even if the power fails partway. It takes no time, sends
  no message, and leaves alone the node's saved chunks and the snapshots that it's sending.
- On a node that's down or retired, it does nothing.
- A running node that keeps its power ends with a snapshot at its catalog's position, and a log of just
  the entries that it hasn't applied. It takes one snapshot, or none if its latest was there already.

**Transfers and kept entries**
- The leader chooses between entries and a snapshot as NOTES.md says, by the true sums of their sizes.
  It counts the entries that are kept for that follower, and for no other.
- Every chunk has just the records that its transfer's snapshot had there, however many newer snapshots
  have been saved since (rule 3).
- A follower reports the chunks that it has saved. The leader's next chunk starts there, from the same
  snapshot, and the follower's disk never ignores the chunk that it needs next.
- A batch or a chunk keeps to the size of a message unless it has just one item, and is never empty
  while there's something left to send.
- Each transfer starts the keeping of entries afresh for its follower. After that, the follower's
  answers free just those of its kept entries that it has, and end the keeping once it has reached the
  latest snapshot.
- Trimming an entry ends a follower's keeping just when that entry would take it past its limit.
- A disk stores the trimmed entries that are kept for some follower, and no others.

**Waits and the exit code**
- A `wait until … has` succeeds only after an install, or with enough of the snapshot that the leader
  is sending to that node. A `wait until … is a member` succeeds only if the node is one. That they
  wait no longer than that is only tested.
- The test behind exit code 0 passes just when every node that isn't retired is a member and has
  applied every write, and none is waiting to retire.

The proofs stop at the simulated disk, on which each save, including the install of a snapshot or a
change of members, happens whole or not at all. Messages are never damaged. The size of one entry or
record is taken as the code gives it, and the proofs say nothing of a run that panics.

## What's only tested
- That nodes do catch up once the faults are mended, with or without a restart. Clusters of 1 to 5
  nodes are checked after every step of runs with random faults. So are runs in which nodes join and
  retire, where every change has to finish, and runs in which they compact at random. Other runs race
  late entries against snapshots, and reach transfers that end either way.
- Rules 8 and 9 over a whole run: that one snapshot brings a straggler back while the writes go on, and
  that nothing is kept once every follower is up to date. What two stragglers are sent, and the space
  that's taken for them, are compared with a plain model, with and without compacting.
- Probes, timeouts and the patience, including the keeping that it ends, and what each fault command
  does, including which changes of members and which steps of a compaction count as a save.
- Reading scenarios with any mix of line endings, refusing a write or traffic that's too large or a
  wrong `join`, `retire` or `compact`, and making their writes in order.
- The size of one entry or record, and the report with its members, transfers, space, catalogs and
  exit codes.
- A run of 500,000 writes to 50,000 products, whose final catalog is compared with one from awk.
- A run that replaces a follower 65,532 times.
- A run that compacts a log of 500,000 entries, and then every node after each of 100,000 writes.
- That a write takes about as long whatever the catalog's size, the budget or the number of `traffic`
  lines.
- That a crash and a restart take about as long as a disconnection, whatever the node holds, and that
  thousands of transfers that end early take about as long whatever the catalog's size.

## What's checked at run time
Indexes, arithmetic and log positions that the compiler can't show to be in range, that a transfer
doesn't run out of records early, and that only a follower is asked to retire, and only once.

## The code
The nodes' rules are in src/leader.stet, follower.stet and replica.stet, which build on disk.stet,
log.stet, snapshot.stet and catalog.stet. outgoing.stet reads a transfer's chunks from a snapshot that
newer ones have replaced. roster.stet is the leader's record of the members.
cluster.stet joins the nodes by network.stet, and simulation.stet drives them. The claims about a whole
cluster are at the top of cluster.stet, and the lemmas are in src/proofs/.
