# Notes

## Open questions about the spec
- **Who leads?** The spec speaks of "the leader" and never of elections, so node 1 always leads. It
  can crash and restart like any other node, and writes wait while it's down.
- **What does the space budget cover?** It's taken to cover the log alone, since a snapshot has to
  be as large as the catalog. The report gives the space of the whole disk beside it. Nothing limits
  that: a leader with two stalled transfers holds four copies of the catalog as it saves a snapshot.
- **May a straggler hold up new writes?** It's taken that it may not, unless a majority needs it.
  So if the log is trimmed past a snapshot while that is being sent, the straggler finishes it and
  then needs a newer one. It gets back to following entries once a transfer outruns the trimming, which
  may be never while writes go on. With the default settings and 28 writes a second to 5,000
  products, a node that's cut off for 10 seconds is sent one snapshot after another until the writes
  end. The alternatives are to slow the writes, or to let the leader's log pass its budget meanwhile.
- **Should the chunks of an abandoned transfer count toward a `wait until`?** They do, as the node
  still has them. So if node 3 left with 60% and comes back days later, `wait until 3 has 30%` ends at
  once, and a crash on the next line misses the new transfer. It could count only the current one.
- **Should an adjustment that changes nothing be reported?** It isn't. One that oversells a product or
  misspells its SKU counts as confirmed, like any other write.
- **How large a cluster, and how long an absence?** The spec says "several nodes" and "days", and
  nothing stops a scenario from going far past both. A run's time grows with the square of the number
  of nodes: 1,000 writes take a second on 100 nodes, and over a minute on 1,000. Each year that a node
  is away takes about a second, as every probe of it is played.

## Rules that must always hold
1. A partly received snapshot never replaces a working catalog.
2. An entry is trimmed only when a saved snapshot covers it.
3. A replica, restored or not, matches record for record one that applied the whole log to the same
   position.
4. No log ever takes more than its budget.
5. A crash takes nothing back: a catalog never returns to an earlier position, and a transfer goes
   on from the chunks that were saved.
6. A write reaches a catalog only after a majority of the nodes have saved it.
7. Once all the nodes are up and connected, every write reaches every catalog, once and in order.

## Other rules
- An entry or a record counts as 16 bytes, and those of its SKU and any name.
- A node saves a snapshot before its next entry, once the confirmed entries that no snapshot covers
  take more than half the budget. It trims no more than it needs to for that entry.
- Unconfirmed entries may take the other half. Further writes wait at the client, in order, and a
  scenario with a write larger than half the budget is refused.
- The leader sends its latest snapshot if the follower's next entry is trimmed, or if the missing
  entries that the snapshot covers take more bytes than both the snapshot and one message.
- A transfer keeps its snapshot even after a newer one is saved. It's abandoned only if there is a
  newer one and the follower has been silent for the `patience`, which starts again if the leader
  crashes.
- A transfer is dropped if a late copy of some entries brings the follower to the snapshot's position
  first.
- The leader has one request out to each follower at a time. After twice the longest delay with no
  answer, it probes, and doubles the wait up to 10 seconds. So a node that comes back may take that
  long to be noticed.
- The report's transfers are those of snapshots. "Resumed" counts each time that one went on after a
  probe, whether for a crash or a lost message.
- An adjustment changes nothing if the product is missing, or if the stock would go below 0 or past
  4,294,967,295. It still takes a position in the log.
- A message is dropped if either end is down or disconnected when it arrives. The report's "lost"
  counts only those that `loss` took. A repeated message may take 20 times the longest delay.
- `loss` is at most 99%, since a run with more would never settle. A run stops with an error if its
  clock would pass 10,000 years, or if everything settles during a `wait until`.
- A `crash … after` that hasn't happened yet is called off by any other crash of that node.
- A node that's down is reported with the catalog that it would recover from its disk.
