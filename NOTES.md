# Notes

## Open questions about the spec
None.

## Rules that must always hold
1. A partly received snapshot never replaces a working catalog.
2. An entry is trimmed only when a saved snapshot covers it.
3. A replica matches record for record one that applied the whole log to the same position, even if
   it was restored by a snapshot and kept entries.
4. No log ever takes more than its budget.
5. A crash takes nothing back: a catalog never returns to an earlier position, and a transfer goes
   on from the chunks that were saved.
6. A write reaches a catalog only after a majority of the nodes have saved it.
7. Once all the nodes are up and connected, every write reaches every catalog, once and in order.
8. A follower that has installed a snapshot needs no second one for want of a trimmed entry, unless
   the keeping of its entries ended in one of the ways below.
9. The leader never keeps an entry that takes a follower's kept entries past their limit, and keeps
   none once every follower has answered that it's up to date.

## Entries kept for a straggler
- A straggler never holds up a write, unless a majority needs it. Instead, from the start of a
  transfer, the leader keeps for that follower every entry after the transfer's snapshot that the log
  trims.
- In choosing between entries and a snapshot, and in filling a batch, they count as part of the log
  for that follower, and for no other. One batch may hold both kinds.
- A kept entry goes once the follower's answer shows that it has it, and one that it has shown already
  isn't kept. Keeping ends when an answer shows that its log has reached the latest snapshot.
- Keeping also ends, and all that's kept for that follower goes, in three cases:
  - Its transfer is abandoned.
  - Its transfer is over, and it has been silent for the `patience`. The leader looks as it probes,
    and takes a transfer to be over only when an answer has shown that.
  - One more entry would make its kept entries take more bytes than both the latest snapshot and one
    message. That's their limit. A transfer under way still finishes, and a newer one follows.
- The limit is looked at only as an entry is trimmed. So if the catalog shrinks, a smaller snapshot
  frees nothing until the next trim.
- Once keeping has ended, only a new transfer starts it again. A new transfer always starts it afresh,
  so entries that were kept for an earlier one go.
- Kept entries, and the keeping itself, outlast a crash of the leader.
- They count in the leader's `disk` and `peak disk`, each once however many followers it's kept for.
  They don't count in `entries`, `log` or `peak log`.
- For `crash … after`, keeping starts in the same save as its transfer, and an entry is kept in the
  save that trims it. All that one answer or silence frees goes in one save.

## Other rules
- Node 1 always leads. It can crash and restart like any other node, and writes wait while it's down.
- The budget covers the log alone. The report gives the space of the whole disk beside it.
- A scenario isn't refused for the time that it would take. It may have up to 65,535 nodes, and an
  absence may last as long as the clock does.
- An entry or a record counts as 16 bytes, and those of its SKU and any name.
- A node saves a snapshot before its next entry, once the confirmed entries that no snapshot covers
  take more than half the budget. It trims no more than it needs to for that entry.
- Unconfirmed entries may take the other half. Further writes wait at the client, in order, and a
  scenario with a write larger than half the budget is refused.
- The leader sends its latest snapshot if the follower's next entry is trimmed, or if the missing
  entries that the snapshot covers take more bytes than both the snapshot and one message.
- A transfer keeps its snapshot even after a newer one is saved. It's abandoned only if there is a
  newer one and the follower has been silent for the `patience`, which starts again if the leader
  crashes.
- A transfer is dropped if a late copy of some entries brings the follower to the snapshot's position
  first.
- The leader has one request out to each follower at a time. After twice the longest delay with no
  answer, it probes, and doubles the wait up to 10 seconds. So a node that comes back may take that
  long to be noticed.
- The report's transfers are those of snapshots. "Resumed" counts each time that one went on after a
  probe, whether for a crash or a lost message.
- An adjustment changes nothing if the product is missing, or if the stock would go below 0 or past
  4,294,967,295. It's confirmed like any other write, at a position of its own, and isn't reported.
- A message is dropped if either end is down or disconnected when it arrives. The report's "lost"
  counts only those that `loss` took. A repeated message may take 20 times the longest delay.
- `loss` is at most 99%, since a run with more would never settle. A run stops with an error if its
  clock would pass 10,000 years, or if everything settles during a `wait until`.
- The chunks of an abandoned transfer stay on the node's disk until a newer snapshot replaces them or
  its log gets as far. A `wait until` doesn't count them. A transfer whose leader is down still counts.
- A `crash … after` that hasn't happened yet is called off by any other crash of that node.
- A node that's down is reported with the catalog that it would recover from its disk.
