# Notes

## Open questions about the spec
None.

## Rules that must always hold
1. A partly received snapshot never replaces a working catalog.
2. An entry is trimmed only when a saved snapshot covers it.
3. A replica matches record for record one that applied the whole log to the same position, even if
   it was restored by a snapshot and kept entries.
4. No log ever takes more than its budget.
5. A crash takes nothing back: a catalog never returns to an earlier position, and a transfer goes
   on from the chunks that were saved.
6. A write reaches a catalog only once it's confirmed. At every moment, a majority of the current
   members have saved every confirmed write.
7. Once the nodes that aren't retired are up and connected, every change of members finishes, and
   every write reaches each of their catalogs, once and in order.
8. A follower that has installed a snapshot needs no second one for want of a trimmed entry, unless
   the keeping of its entries ended in one of the ways below.
9. The leader never keeps an entry that takes a follower's kept entries past their limit, and keeps
   none once every follower that isn't retired has answered that it's up to date.
10. A learner never holds up or confirms a write.
11. A restarted node has exactly the catalog that it would recover from its disk, even after a power
    cut.
12. A transfer sends its own snapshot record for record, however many newer ones are saved meanwhile.

## Joining and retiring
- The nodes of the `nodes` setting start as members. A majority is always one of the current members.
- A node that joins has an empty disk, and is up and connected. It's a learner: a follower in every
  way, except that it neither counts toward a majority nor raises it. The leader probes it at once.
- A learner becomes a member once its latest answer shows that its log has every confirmed write. One
  that steady writes outrun stays a learner until it catches up. A one-member cluster confirms each
  write at once, so there steady writes can keep a learner from becoming a member until they pause.
- A learner that's asked to retire does so straight away. A member retires once a majority of the
  members that would remain are known to have every confirmed write, and until then counts as before.
  The leader goes by its own log and their latest answers, which its crash loses. Neither the scenario
  nor any write waits for a retirement.
- So a member may retire on the last answer of one that has since crashed, which can hold up writes.
- Until a write is confirmed, every member is known to have every confirmed write, whether it has
  answered or not. A learner must still answer first.
- A retired node stops, with its disk as it was. The leader sends it nothing more, messages on their
  way to or from it are dropped, and all that's kept for it goes. A transfer that it hasn't installed
  is abandoned. Crashing, restarting, disconnecting or reconnecting it does nothing.
- The leader makes each change as soon as it may, before it confirms or sends anything more. Learners
  become members first, in order of node. Then it makes the earliest requested retirement that's
  allowed, and repeats until none is. One that must wait doesn't hold up later ones.
- Nothing changes the members or retires a node while the leader is down. Requests wait for it, and
  they and the members outlast its crash. A leader that's only disconnected goes by the answers that it
  has.
- For `crash … after`, becoming a member is one save of the leader's, and so is a retirement with all
  that it frees. A `join` or a request to retire is no save, and the list of members takes no space.
- A member that's waiting to retire ends a `wait until … is a member` at once. A retired node never
  does, so that wait is an error once everything has settled.
- A scenario is refused for a `join` of any number but the next that was never used, for naming a node
  before its `join`, for `retire 1`, and for a second `retire` of one node.

## Entries kept for a straggler
- A straggler never holds up a write, unless a majority needs it. Instead, from the start of a
  transfer, the leader keeps for that follower every entry after the transfer's snapshot that the log
  trims.
- In choosing between entries and a snapshot, and in filling a batch, they count as part of the log
  for that follower, and for no other. One batch may hold both kinds.
- A kept entry goes once the follower's answer shows that it has it, and one that it has shown already
  isn't kept. Keeping ends when an answer shows that its log has reached the latest snapshot.
- Keeping also ends, and all that's kept for that follower goes, in four cases:
  - It retires.
  - Its transfer is abandoned.
  - Its transfer is over, and it has been silent for the `patience`. The leader looks as it probes,
    and takes a transfer to be over only when an answer has shown that.
  - One more entry would make its kept entries take more bytes than both the latest snapshot and one
    message. That's their limit. A transfer under way still finishes, and a newer one follows.
- The limit is looked at only as an entry is trimmed. So if the catalog shrinks, a smaller snapshot
  frees nothing until the next trim.
- Once keeping has ended, only a new transfer starts it again. A new transfer always starts it afresh,
  so entries that were kept for an earlier one go.
- Kept entries, and the keeping itself, outlast a crash of the leader.
- They count in the leader's `disk` and `peak disk`, each once however many followers it's kept for.
  They don't count in `entries`, `log` or `peak log`.
- For `crash … after`, keeping starts in the same save as its transfer, and an entry is kept in the
  save that trims it. All that one answer or silence frees goes in one save.

## Compacting
- `compact` has a node save a snapshot of its catalog, unless its latest is at that position already. A
  new node's empty snapshot is at position 0. It counts in `taken` and `peak disk` like any other.
- The node then trims every entry that the snapshot covers, oldest first. That's its whole log, but for
  any entries that it hasn't applied yet. Those wait for the usual rules or another `compact`.
- It changes no record of the node's catalog, takes no time, sends no message and adds no line to the
  report.
- It works on the leader, a member or a learner, connected or not. On a node that's down or retired it
  does nothing, then or later.
- It frees no partly received snapshot, and none that's being sent. An entry that it trims is kept for
  a straggler like any other, within the limit that the new snapshot sets. So `disk` may even grow.
- A follower whose next entry it trims gets the snapshot, unless that entry is kept for it. That's so
  even if the follower was never away, or has just installed what was then the latest snapshot.
- For `crash … after`, the snapshot is one save, and so is each trimmed entry. A node that loses power
  partway keeps what it had saved, and doesn't go on by itself when it restarts.
- A scenario is refused for a `compact` without exactly one node, or with one that doesn't exist or
  hasn't joined yet.

## Other rules
- Node 1 always leads. It can crash and restart like any other node, and writes wait while it's down.
- The budget covers the log alone. The report gives the space of the whole disk beside it.
- A scenario isn't refused for the time that it would take. It may have up to 65,535 nodes, counting
  those that join or retire, and an absence may last as long as the clock does.
- An entry or a record counts as 16 bytes, and those of its SKU and any name.
- A node saves a snapshot before its next entry, once the confirmed entries that no snapshot covers
  take more than half the budget. It trims no more than it needs to for that entry.
- Unconfirmed entries may take the other half. Further writes wait at the client, in order, and a
  scenario with a write larger than half the budget is refused.
- A `traffic` line is refused for its size just when a `put` of one of its products would take more than
  half the budget, whatever the seed or the number of writes. The message gives the largest such `put`.
- The leader sends its latest snapshot if the follower's next entry is trimmed, or if the missing
  entries that the snapshot covers take more bytes than both the snapshot and one message.
- A transfer keeps its snapshot even after a newer one is saved. It's abandoned only if the follower
  retires, or if there is a newer one and the follower has been silent for the `patience`, which starts
  again if the leader crashes.
- A transfer is dropped if a late copy of some entries brings the follower to the snapshot's position
  first.
- The leader has one request out to each follower at a time. After twice the longest delay with no
  answer, it probes, and doubles the wait up to 10 seconds. So a node that comes back may take that
  long to be noticed.
- The report's transfers are those of snapshots. "Resumed" counts each time that one went on after a
  probe, whether for a crash or a lost message.
- An adjustment changes nothing if the product is missing, or if the stock would go below 0 or past
  4,294,967,295. It's confirmed like any other write, at a position of its own, and isn't reported.
- A message is dropped if either end is down or disconnected when it arrives. The report's "lost"
  counts only those that `loss` took. A repeated message may take 20 times the longest delay.
- `loss` is at most 99%, since a run with more would never settle. A run stops with an error if its
  clock would pass 10,000 years, or if everything settles during a `wait until`.
- The chunks of an abandoned transfer stay on the node's disk until a newer snapshot replaces them or
  its log gets as far. A `wait until … has` doesn't count them. A transfer whose leader is down
  still counts.
- An abandoned transfer may still be installed, if its last chunk was on its way or saved already.
  Then the report shows both.
- A `crash … after` that hasn't happened yet is called off by any other crash of that node. One that
  never happens isn't reported.
- A node that's down is reported with the catalog that it would recover from its disk.
