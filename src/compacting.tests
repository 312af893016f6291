// These tests play scenarios in which nodes compact, amid writes on their way, transfers and
// crashes. Every message takes 10ms.
import server/scenarios { CommandResult }
import ./cluster { Cluster }
import ./main { run_tool }
import ./playing { fixed_settings, has_every_write, play, toys }
import ./transfers

// The lines start at 1s, when every node has applied four writes. A message has room for one.
fn after_four_toys(lines: Str) -> Cluster {
  play("{fixed_settings(chunk: 20)}\n{toys("abcd")}\nwait 1s\n{lines}")
}

// The position of the node's snapshot, and how many entries its log has.
fn held(cluster: Cluster, node: Int) -> (Int, Int) {
  disk = cluster.replica(node).disk
  (disk.snapshot.position, disk.log.last() - disk.log.trimmed)
}

// The positions of the snapshots that were sent, in order.
fn sent(cluster: Cluster) -> List<Int> {
  transfers.from_journal(cluster.journal).map(transfer => Int(transfer.position))
}

test "a leader that lacks a majority keeps its unconfirmed entry, and sends it later" {
  stuck = "crash 2\ncrash 3\nremove a\ncompact 1"
  expect held(after_four_toys(stuck), 1) == (4, 1)

  cluster = after_four_toys("{stuck}\nrestart 1\nrestart 2\nrestart 3")
  expect sent(cluster).is_empty() and held(cluster, 1) == (4, 1)
  for node in 1..=3 { expect has_every_write(cluster, node) }
}

test "a follower keeps an entry that only the leader knows to be confirmed" {
  cluster = after_four_toys("crash 3\nremove a\nwait 20ms\ncrash 1\ndisconnect 2\ncompact 2")
  expect cluster.replica(1).disk.confirmed == 5
  expect held(cluster, 2) == (4, 1) and cluster.replica(2).catalog.records().size == 4
}

test "a learner compacts what it has so far, and still becomes a member" {
  halfway = "join 4\nwait 50ms\ncompact 4"
  stopped = after_four_toys("{halfway}\ncrash 1")
  expect stopped.roster().is_learner(4) and held(stopped, 4) == (2, 0)
  cluster = after_four_toys(halfway)
  expect cluster.roster().is_member(4) and held(cluster, 4) == (2, 2)
}

test "a node that's waiting to retire compacts" {
  expect held(after_four_toys("crash 1\nretire 3\ncompact 3"), 3) == (4, 0)
}

test "compacting a node that's down does nothing, and spends none of its saves" {
  node = each(1, 2)
  cluster = after_four_toys(
    "crash {node}\ncrash {node} after 2 saves\ncompact {node}\nrestart {node}\nremove a"
  )
  expect held(cluster, node) == (0, 5) and cluster.is_up(node)
}

test "the snapshot is one save, and so is each trimmed entry" {
  node = each(1, 2)
  (saves, wanted) = each((0, (0, 4)), (1, (4, 4)), (2, (4, 3)), (4, (4, 1)), (5, (4, 0)))
  lines = "crash {node} after {saves} saves\ncompact {node}"
  cluster = after_four_toys(lines)
  expect held(cluster, node) == wanted and cluster.is_up(node) == (saves == 5)
  expect held(after_four_toys("{lines}\nrestart {node}\nwait 1h"), node) == wanted
}

test "compacting with nothing to do is no save" {
  node = each(1, 2)
  expect after_four_toys("compact {node}\ncrash {node} after 0 saves\ncompact {node}").is_up(node)
}

test "a follower that was never away gets the snapshot if its next entry is trimmed" {
  expect sent(after_four_toys("join 4")).is_empty()
  cluster = after_four_toys("join 4\nwait 30ms\ncompact 1")
  expect sent(cluster) == [4] and has_every_write(cluster, 4)
}

// Node 4 stops with half of the snapshot at 4.
const midway = "compact 1\njoin 4\nwait until 4 has 50%\ndisconnect 4"

test "a transfer goes on from its chunks after either end has compacted" {
  cluster = after_four_toys("{midway}\n{toys("ef")}\nwait 1s\ncompact {each(1, 4)}\nreconnect 4")
  expect sent(cluster) == [4] and has_every_write(cluster, 4)

  // Node 4's answer to the second chunk was dropped, and a probe then showed that it has two.
  expect transfers.from_journal(cluster.journal)[0].chunks_sent == 4
}

test "the leader keeps what it trims for a straggler, and the snapshot that it's sending" {
  cluster = after_four_toys("{midway}\n{toys("ef")}\nwait 1s\ncompact 1")
  expect held(cluster, 1) == (6, 0) and cluster.replica(1).disk.bytes() == 120 + 80 + 40
}

test "past the limit on kept entries, the transfer finishes and the new snapshot follows" {
  // The catalog stays at four records, which is the limit.
  expect sent(after_four_toys("{midway}\n{toys("abcd")}\nwait 1s\ncompact 1\nreconnect 4")) == [4]
  cluster = after_four_toys("{midway}\n{toys("abcda")}\nwait 1s\ncompact 1\nreconnect 4")
  expect sent(cluster) == [4, 9] and has_every_write(cluster, 4)
}

test "the new snapshot lets the leader abandon a transfer to a silent follower" {
  away = "{midway}\n{toys("e")}\nwait 1s\nwait 2h"
  expect sent(after_four_toys("{away}\nwait 1m\nreconnect 4")) == [4]
  cluster = after_four_toys("{away}\ncompact 1\nwait 1m\nreconnect 4")
  expect sent(cluster) == [4, 5] and has_every_write(cluster, 4)
}

test "nothing is kept for a follower that has reached the latest snapshot, so it may need another" {
  installed = "{midway}\n{toys("efg")}\nwait 1s\nreconnect 4\nwait until 4 has 100%\nwait 10ms"
  expect sent(after_four_toys(installed)) == [4]
  cluster = after_four_toys("{installed}\ncompact 1")
  expect sent(cluster) == [4, 7] and has_every_write(cluster, 4)
}

// These leave two products, and take 94 bytes.
const five_writes = "put a 100 1 Toy\nput b 250 4 Toy\nadjust a 5\nremove b\nput c 75 2 Toy"

test "compacting a follower saves a snapshot and empties its log" with scenarios {
  input = """
    {fixed_settings(budget: 200, chunk: 40)}
    {five_writes}
    wait 1s
    compact 2
    """

  stdout = """
    Ended at 0d 00:00:01.000
    Writes: 5 made, 5 confirmed
    Messages: 20 sent, 0 lost, 0 repeated

    No snapshot was sent.

    Space in bytes, with a budget of 200 for each log
      node  entries  log  peak log  snapshot  at  taken  installed  disk  peak disk
         1        5   94        94         0   0      0          0    94         94
         2        0    0        94        40   5      1          0    40        134
         3        5   94        94         0   0      0          0    94         94

    Catalog of nodes 1, 2, 3: 2 products at position 5
      SKU  price  stock  name
      a     1.00      6  Toy
      c     0.75      2  Toy

    """

  expect run_tool("", input) == CommandResult { exit_code: 0, stdout }
}

test "compacting saves no snapshot at the position of the latest one" with scenarios {
  input = """
    {fixed_settings(budget: 200, chunk: 40)}
    compact 3
    {five_writes}
    wait 1s
    compact 1
    compact 1
    """

  stdout = """
    Ended at 0d 00:00:01.000
    Writes: 5 made, 5 confirmed
    Messages: 20 sent, 0 lost, 0 repeated

    No snapshot was sent.

    Space in bytes, with a budget of 200 for each log
      node  entries  log  peak log  snapshot  at  taken  installed  disk  peak disk
         1        0    0        94        40   5      1          0    40        134
         2        5   94        94         0   0      0          0    94         94
         3        5   94        94         0   0      0          0    94         94

    Catalog of nodes 1, 2, 3: 2 products at position 5

    """

  expect run_tool("--brief", input) == CommandResult { exit_code: 0, stdout }
}

test "a follower that was away gets the snapshot once the leader has compacted" with scenarios {
  input = """
    {fixed_settings(budget: 200, chunk: 40)}
    {five_writes}
    wait 1s
    crash 3
    put d 100 1 Toy
    wait 1s
    compact 1
    restart 3
    """

  stdout = """
    Ended at 0d 00:00:02.383
    Writes: 6 made, 6 confirmed
    Messages: 36 sent, 0 lost, 0 repeated

    Transfer 1: snapshot at 6 (3 records, 60 bytes) to node 3
      0d 00:00:02.343  started, as entry 6 was trimmed
      0d 00:00:02.373  installed
      sent 60 bytes in 2 chunks, resumed 0 times

    Space in bytes, with a budget of 200 for each log
      node  entries  log  peak log  snapshot  at  taken  installed  disk  peak disk
         1        0    0       114        60   6      1          0    60        174
         2        6  114       114         0   0      0          0   114        114
         3        0    0        94        60   6      0          1    60        154

    Catalog of nodes 1, 2, 3: 3 products at position 6

    """

  expect run_tool("--brief", input) == CommandResult { exit_code: 0, stdout }
}

test "a disconnected node or a new one compacts, but not one that's down or retired"
    with scenarios {
  input = """
    nodes 4
    {fixed_settings(budget: 200, chunk: 40)}
    {five_writes}
    wait 1s
    retire 4
    join 5
    wait 1s
    crash 2
    disconnect 3
    compact 2
    compact 3
    compact 4
    compact 5
    restart 2
    """

  stdout = """
    Ended at 0d 00:00:02.000
    Writes: 5 made, 5 confirmed
    Messages: 40 sent, 0 lost, 0 repeated

    Members at the end: 1, 2, 3, 5
      0d 00:00:01.000  node 4 was asked to retire
      0d 00:00:01.000  node 4 retired
      0d 00:00:01.000  node 5 started as a learner
      0d 00:00:01.080  node 5 became a member

    No snapshot was sent.

    Space in bytes, with a budget of 200 for each log
      node  entries  log  peak log  snapshot  at  taken  installed  disk  peak disk
         1        5   94        94         0   0      0          0    94         94
         2        5   94        94         0   0      0          0    94         94
         3        0    0        94        40   5      1          0    40        134
         4        5   94        94         0   0      0          0    94         94
         5        0    0        94        40   5      1          0    40        134

    Catalog of nodes 1, 2, 3 (disconnected), 4 (retired), 5: 2 products at position 5

    """

  expect run_tool("--brief", input) == CommandResult { exit_code: 0, stdout }
}

test "a node that has compacted restarts from its snapshot, and goes on by the usual rules"
    with scenarios {
  input = """
    {fixed_settings(budget: 200, chunk: 40)}
    {five_writes}
    wait 1s
    compact 2
    restart 2
    adjust c 1
    put d 100 1 Toy
    wait 1s
    """

  stdout = """
    Ended at 0d 00:00:02.000
    Writes: 7 made, 7 confirmed
    Messages: 32 sent, 0 lost, 0 repeated

    No snapshot was sent.

    Space in bytes, with a budget of 200 for each log
      node  entries  log  peak log  snapshot  at  taken  installed  disk  peak disk
         1        7  131       131         0   0      0          0   131        131
         2        2   37        94        40   5      1          0    77        134
         3        7  131       131        40   6      1          0   171        171

    Catalog of nodes 1, 2, 3: 3 products at position 7
      SKU  price  stock  name
      a     1.00      6  Toy
      c     0.75      3  Toy
      d     1.00      1  Toy

    """

  expect run_tool("", input) == CommandResult { exit_code: 0, stdout }
}

test "a node that loses power as it compacts keeps what it had saved" with scenarios {
  input = """
    {fixed_settings(budget: 200, chunk: 40)}
    {five_writes}
    wait 1s
    crash 2 after 3 saves
    compact 2
    crash 3 after 1 save
    compact 3
    restart 3
    compact 3
    """

  stdout = """
    Ended at 0d 00:00:01.000
    Writes: 5 made, 5 confirmed
    Messages: 20 sent, 0 lost, 0 repeated

    No snapshot was sent.

    Space in bytes, with a budget of 200 for each log
      node  entries  log  peak log  snapshot  at  taken  installed  disk  peak disk
         1        5   94        94         0   0      0          0    94         94
         2        3   54        94        40   5      1          0    94        134
         3        0    0        94        40   5      1          0    40        134

    Catalog of nodes 1, 2 (down), 3: 2 products at position 5

    """

  expect run_tool("--brief", input) == CommandResult { exit_code: 0, stdout }
}

test "a leader that has confirmed nothing has nothing to compact, and further writes wait"
    with scenarios {
  input = """
    {fixed_settings(budget: 200, chunk: 40)}
    crash 2
    disconnect 3
    {toys("abcdefg")}
    wait 1s
    compact 1
    """

  stdout = """
    Ended at 0d 00:00:01.000
    Writes: 7 made, 0 confirmed
    Messages: 12 sent, 0 lost, 0 repeated

    No snapshot was sent.

    Space in bytes, with a budget of 200 for each log
      node  entries  log  peak log  snapshot  at  taken  installed  disk  peak disk
         1        5  100       100         0   0      0          0   100        100
         2        0    0         0         0   0      0          0     0          0
         3        0    0         0         0   0      0          0     0          0

    Catalog of nodes 1, 2 (down), 3 (disconnected): 0 products at position 0, 7 writes behind

    """

  expect run_tool("--brief", input) == CommandResult { exit_code: 1, stdout }
}
