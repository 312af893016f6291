# Notes

## Rules that must always hold
1. A partly received snapshot never replaces a working catalog.
2. An entry is trimmed only when a saved snapshot covers it.
3. Every copy of the catalog matches, record for record, a replica that applied the whole log to the
   same position, and no crash or power cut takes any of it back. So:
   - A node's catalog matches even if it was restored by a snapshot and kept entries. It never returns
     to an earlier position, and is always the one that the node would recover from its disk.
   - A transfer sends its own snapshot, however many newer ones are saved meanwhile, and goes on from
     the chunks that were saved.
4. No log ever takes more than its budget.
5. A write reaches a catalog only once it's confirmed. At every moment, a majority of the current
   members have saved every confirmed write.
6. Once the nodes that aren't retired are up and connected, every change of members finishes, and
   every write reaches each of their catalogs, once and in order.
7. A learner never holds up or confirms a write. A straggler holds one up only if a majority needs it.
8. A follower that has installed a snapshot needs no second one for want of a trimmed entry, unless
   the keeping of its entries ended in one of the ways below.
9. The leader never keeps an entry that takes a follower's kept entries past their limit, and keeps
   none once every follower that isn't retired has answered that it's up to date.

## Writes and the log
- An entry or a record counts as 16 bytes, and those of its SKU and any name.
- A node saves a snapshot before its next entry, once the confirmed entries that no snapshot covers
  take more than half the budget. It trims no more than it needs to for that entry.
- Unconfirmed entries may take the other half. Further writes wait at the client, in order, as they
  do while the leader is down.
- An adjustment changes nothing if the product is missing, or if the stock would go below 0 or past
  4,294,967,295. It's still confirmed, at a position of its own, and isn't reported.

## Messages and probes
- The leader has one request out to each follower at a time. After twice the longest delay with no
  answer, it probes, and doubles the wait up to 10 seconds. So a node that comes back may take that
  long to be noticed.
- A crash of the leader loses the followers' answers, and starts the `patience` again.
- A message is dropped if either end is down, disconnected or retired when it arrives.
- A repeated message may take 20 times the longest delay.

## Transfers
- The leader sends its latest snapshot if the follower's next entry is trimmed, or if the missing
  entries that the snapshot covers take more bytes than both the snapshot and one message.
- A transfer is abandoned only if the follower retires before it has installed the snapshot, or if
  there's a newer snapshot and the follower has been silent for the `patience`.
- An abandoned transfer may still be installed, if its last chunk was on its way or saved already.
  Then the report shows both. Otherwise its chunks stay on the node's disk until a newer snapshot
  replaces them or its log gets as far.
- A transfer is dropped if a late copy of some entries brings the follower to the snapshot's position
  first.

## Kept entries
- From the start of a transfer, the leader keeps for that follower every entry after the transfer's
  snapshot that the log trims. Only a new transfer starts the keeping, and always afresh, so entries
  that were kept for an earlier one go. The entries and the keeping outlast a crash of the leader.
- In choosing between entries and a snapshot, and in filling a batch, they count as part of the log
  for that follower, and for no other. One batch may hold both kinds.
- A kept entry goes once the follower's answer shows that it has it, and one that it has shown already
  isn't kept.
- Keeping ends, and all the entries that are kept for that follower go, in these cases:
  - An answer shows that its log has reached the latest snapshot.
  - It retires, or its transfer is abandoned.
  - Its transfer is over, and it has been silent for the `patience`. The leader looks as it probes,
    and takes a transfer to be over only when an answer has shown that.
  - One more entry would make its kept entries take more bytes than both the latest snapshot and one
    message. That's their limit. A transfer under way still finishes, and a newer one follows.
- The limit is looked at only as an entry is trimmed. So if the catalog shrinks, a smaller snapshot
  frees nothing until the next trim.

## Joining and retiring
- A node that joins is up and connected, and the leader probes it at once.
- Whether a node has every confirmed write goes by the leader's own log and each follower's latest
  answer, even while the leader is disconnected. Until a write is confirmed, every member is known to
  have them all, whether it has answered or not. A learner must still answer first.
- So a member may retire on the last answer of one that has since crashed, which can hold up writes.
- A learner that steady writes outrun stays a learner until it catches up. A one-member cluster
  confirms each write at once, so there that can last until the writes pause.
- A learner that's asked to retire does so straight away. A member counts toward a majority until it
  has retired, and neither the scenario nor any write waits for that.
- The leader makes each change as soon as it may, before it confirms or sends anything more. Learners
  become members first, in order of node. Then it makes the earliest requested retirement that's
  allowed, and repeats until none is. One that must wait doesn't hold up later ones.
- Nothing changes the members or retires a node while the leader is down. Requests wait for it, and
  they and the members outlast its crash.
- A retired node stops, with its disk as it was, and the leader sends it nothing more. Crashing,
  restarting, disconnecting or reconnecting it does nothing.

## Compacting
- `compact` saves no snapshot if the node's latest is at its catalog's position already. A new node's
  empty snapshot is at position 0.
- It works on the leader, a member or a learner, connected or not. On a node that's down or retired it
  does nothing, then or later.
- It changes no record of the node's catalog, sends no message and adds no line to the report.
- It frees no partly received snapshot, and none that's being sent. An entry that it trims is kept for
  a straggler like any other, within the limit that the new snapshot sets. So `disk` may even grow.
- A follower whose next entry it trims gets the snapshot, unless that entry is kept for it. That's so
  even if the follower was never away, or has just installed what was then the latest snapshot.
- It trims the oldest entry first. A node that loses power partway doesn't go on by itself when it
  restarts.

## Saves and power cuts
- For `crash … after`, each of these is one save:
  - Adding an entry to the log, or moving the confirmed position on.
  - Taking a snapshot, or trimming one entry, which is kept for any straggler in the same save.
  - Starting a transfer, together with the keeping of its entries.
  - Beginning to receive a snapshot, storing one of its chunks, or installing it.
  - Freeing all that one answer or silence frees.
  - Making a learner a member, or retiring a node with all that this frees.
- A `join` or a request to retire is no save.
- A `crash … after` that hasn't happened yet is called off by any other crash of that node. One that
  never happens isn't reported.

## Waits and errors
- A `wait until … has` doesn't count the chunks of an abandoned transfer. A transfer whose leader is
  down still counts.
- A member that's waiting to retire ends a `wait until … is a member` at once. A retired node never
  does.
- A run stops with an error if everything settles during a `wait until`, or if its clock would pass
  10,000 years.
- A scenario is refused for any of these:
  - A write that's larger than half the budget.
  - A `traffic` line, if a `put` of one of its products would be that large, whatever the seed or the
    number of writes. The message gives the largest such `put`.
  - A `loss` above 99%, since such a run would never settle.
  - More than 65,535 nodes, counting those that join or retire.
  - A node that doesn't exist or hasn't joined yet, or a `compact` without exactly one node.
  - A `join` of any number but the next that was never used.
  - `retire 1`, or a second `retire` of one node.

## The report
- "Lost" counts only the messages that `loss` took.
- "Resumed" counts each time that a transfer went on after a probe, whether for a crash or a lost
  message.
- A kept entry counts once in the leader's `disk` and `peak disk`, however many followers it's kept
  for, and not in `entries`, `log` or `peak log`. The list of members takes no space.
- A snapshot that `compact` saves counts in `taken` and `peak disk` like any other.
- A node that's down is reported with the catalog that it would recover from its disk.
