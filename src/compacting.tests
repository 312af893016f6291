// These tests play scenarios in which compacting meets writes on their way, transfers and crashes.
// Every message takes 10ms.
import ./cluster { Cluster }
import ./playing { fixed_settings, has_every_write, play, toys }
import ./transfers

// The lines start at 1s, when every node has applied four writes. A message has room for one.
fn after_four_toys(lines: Str) -> Cluster {
  play("{fixed_settings(chunk: 20)}\n{toys("abcd")}\nwait 1s\n{lines}")
}

// The position of the node's snapshot, and how many entries its log has.
fn held(cluster: Cluster, node: Int) -> (Int, Int) {
  disk = cluster.replica(node).disk
  (disk.snapshot.position, disk.log.last() - disk.log.trimmed)
}

// The positions of the snapshots that were sent, in order.
fn sent(cluster: Cluster) -> List<Int> {
  transfers.from_journal(cluster.journal).map(transfer => Int(transfer.position))
}

test "a leader that lacks a majority keeps its unconfirmed entry, and sends it later" {
  stuck = "crash 2\ncrash 3\nremove a\ncompact 1"
  expect held(after_four_toys(stuck), 1) == (4, 1)

  cluster = after_four_toys("{stuck}\nrestart 1\nrestart 2\nrestart 3")
  expect sent(cluster).is_empty() and held(cluster, 1) == (4, 1)
  for node in 1..=3 { expect has_every_write(cluster, node) }
}

test "a follower keeps an entry that only the leader knows to be confirmed" {
  cluster = after_four_toys("crash 3\nremove a\nwait 20ms\ncrash 1\ndisconnect 2\ncompact 2")
  expect cluster.replica(1).disk.confirmed == 5
  expect held(cluster, 2) == (4, 1) and cluster.replica(2).catalog.records().size == 4
}

test "a learner compacts what it has so far, and still becomes a member" {
  halfway = "join 4\nwait 50ms\ncompact 4"
  stopped = after_four_toys("{halfway}\ncrash 1")
  expect stopped.roster().is_learner(4) and held(stopped, 4) == (2, 0)
  cluster = after_four_toys(halfway)
  expect cluster.roster().is_member(4) and held(cluster, 4) == (2, 2)
}

test "a node that's waiting to retire compacts" {
  expect held(after_four_toys("crash 1\nretire 3\ncompact 3"), 3) == (4, 0)
}

test "compacting a node that's down does nothing, and spends none of its saves" {
  node = each(1, 2)
  cluster = after_four_toys(
    "crash {node}\ncrash {node} after 2 saves\ncompact {node}\nrestart {node}\nremove a"
  )
  expect held(cluster, node) == (0, 5) and cluster.machine(node).is_up
}

test "the snapshot is one save, and so is each trimmed entry" {
  node = each(1, 2)
  (saves, wanted) = each((0, (0, 4)), (1, (4, 4)), (2, (4, 3)), (4, (4, 1)), (5, (4, 0)))
  lines = "crash {node} after {saves} saves\ncompact {node}"
  cluster = after_four_toys(lines)
  expect held(cluster, node) == wanted and cluster.machine(node).is_up == (saves == 5)
  expect held(after_four_toys("{lines}\nrestart {node}\nwait 1h"), node) == wanted
}

test "compacting with nothing to do is no save" {
  node = each(1, 2)
  expect after_four_toys("compact {node}\ncrash {node} after 0 saves\ncompact {node}")
    .machine(node).is_up
}

test "a follower that was never away gets the snapshot if its next entry is trimmed" {
  expect sent(after_four_toys("join 4")).is_empty()
  cluster = after_four_toys("join 4\nwait 30ms\ncompact 1")
  expect sent(cluster) == [4] and has_every_write(cluster, 4)
}

// Node 4 stops with half of the snapshot at 4.
const midway = "compact 1\njoin 4\nwait until 4 has 50%\ndisconnect 4"

test "a transfer goes on from its chunks after either end has compacted" {
  cluster = after_four_toys("{midway}\n{toys("ef")}\nwait 1s\ncompact {each(1, 4)}\nreconnect 4")
  expect sent(cluster) == [4] and has_every_write(cluster, 4)

  // Node 4's answer to the second chunk was dropped, and a probe then showed that it has two.
  expect transfers.from_journal(cluster.journal)[0].chunks_sent == 4
}

test "the leader keeps what it trims for a straggler, and the snapshot that it's sending" {
  cluster = after_four_toys("{midway}\n{toys("ef")}\nwait 1s\ncompact 1")
  expect held(cluster, 1) == (6, 0) and cluster.replica(1).disk.bytes() == 120 + 80 + 40
}

test "past the limit on kept entries, the transfer finishes and the new snapshot follows" {
  // The catalog stays at four records, which is the limit.
  expect sent(after_four_toys("{midway}\n{toys("abcd")}\nwait 1s\ncompact 1\nreconnect 4")) == [4]
  cluster = after_four_toys("{midway}\n{toys("abcda")}\nwait 1s\ncompact 1\nreconnect 4")
  expect sent(cluster) == [4, 9] and has_every_write(cluster, 4)
}

test "the new snapshot lets the leader abandon a transfer to a silent follower" {
  away = "{midway}\n{toys("e")}\nwait 1s\nwait 2h"
  expect sent(after_four_toys("{away}\nwait 1m\nreconnect 4")) == [4]
  cluster = after_four_toys("{away}\ncompact 1\nwait 1m\nreconnect 4")
  expect sent(cluster) == [4, 5] and has_every_write(cluster, 4)
}

test "nothing is kept for a follower that has reached the latest snapshot, so it may need another" {
  installed = "{midway}\n{toys("efg")}\nwait 1s\nreconnect 4\nwait until 4 has 100%\nwait 10ms"
  expect sent(after_four_toys(installed)) == [4]
  cluster = after_four_toys("{installed}\ncompact 1")
  expect sent(cluster) == [4, 7] and has_every_write(cluster, 4)
}
