// These tests play scenarios in which nodes join and retire. Every message takes 10ms, so a probe
// is answered in 20ms, and one batch of entries in 20ms more.
import server/scenarios { CommandResult }
import ./cluster { Cluster }
import ./events { Change }
import ./main { run_tool }
import ./playing { fixed_settings, play, toys }
import ./scenario { ScenarioError }

// The lines start at 1s, when every node has applied one write.
fn after_one_write(lines: Str, node_count: Int = 3) -> Cluster {
  play("nodes {node_count}\n{fixed_settings()}\nremove tea\nwait 1s\n{lines}")
}

// Each node that has made this change, in order, and how long after 1s it did.
fn times_of(cluster: Cluster, wanted: Change) -> List<(Int, Duration)> {
  cluster.journal.filter_map(timed => {
    if timed.event is :change(node, change) and change == wanted {
      (Int(node), timed.time - 1s)
    } else {
      none
    }
  })
}

fn confirmed(cluster: Cluster) -> Int { cluster.replica(1).disk.confirmed }

test "a learner is probed at once, and becomes a member when it shows every confirmed write" {
  expect times_of(after_one_write("join 4"), :promoted) == [(4, 40ms)]
  expect times_of(after_one_write("join 4\nwait 39ms\ndisconnect 4"), :promoted).is_empty()

  // With no write to show, it still has to answer.
  cluster = play("{fixed_settings()}\nwait 1s\njoin 4\njoin 5\ncrash 4")
  expect times_of(cluster, :promoted) == [(5, 20ms)]
}

test "a learner doesn't raise the majority, and a new member does" {
  expect confirmed(after_one_write("crash 3\njoin 4\ncrash 4\nremove mug")) == 2
  expect confirmed(after_one_write("crash 3\njoin 4\nwait 1s\ncrash 4\nremove mug")) == 1
  expect confirmed(after_one_write("join 2\ncrash 2\nremove mug", node_count: 1)) == 2
}

test "a learner becomes a member before its answer can confirm a write" {
  // Two nodes of three would be a majority, but two of four aren't.
  cluster = after_one_write("crash 2\ncrash 3\nremove mug\njoin 4")
  expect cluster.roster().is_member(4) and cluster.replica(4).disk.log.last() == 2
  expect confirmed(cluster) == 1
}

test "a learner waits while the leader is down, and a member outlasts its crash" {
  expect times_of(after_one_write("crash 1\njoin 4\nwait 1s\nrestart 1"), :promoted)
    == [(4, 1040ms)]
  expect after_one_write("join 4\nwait 1s\ncrash 4\nrestart 1").roster().is_member(4)
}

test "becoming a member is one save of the leader's" {
  saves = each(0, 1, 2)
  cluster = after_one_write("crash 1 after {saves} saves\njoin 4\njoin 5")
  expect times_of(cluster, :promoted) == [(4, 40ms), (5, 40ms)][..saves]
  expect cluster.is_up(1) == (saves == 2)
}

test "a wait ends as soon as the node is a member" {
  expect after_one_write("join 4\nwait until 4 is a member\ncrash 1").now == 1040ms
  expect after_one_write("crash 1\nwait until {each(1, 3)} is a member").now == 1s
}

test "a wait for a learner is an error once everything has settled" {
  lines = "join 4\n{each("crash 1", "disconnect 4")}\nwait until 4 is a member"
  expect after_one_write(lines) fails ScenarioError {
    line_number: 9,
    message: "everything has settled, and the node isn't a member",
  }
}

test "a member retires once a majority of the rest are known to have every confirmed write" {
  behind = "crash 3\nremove mug\nwait 1s"
  expect times_of(after_one_write("{behind}\nretire 3"), :retired) == [(3, 1s)]
  expect times_of(after_one_write("{behind}\nretire 2"), :retired).is_empty()

  // Until then it counts as before. Restarting the leader has it probe at once.
  cluster = after_one_write("{behind}\nretire 2\nremove cup\nwait 1s\nrestart 3\nrestart 1")
  expect times_of(cluster, :retired) == [(2, 2040ms)]
  expect cluster.replica(2).disk.confirmed == 3
}

test "before the first confirmed write, a member retires without any answer" {
  cluster = play("crash 2\ncrash 3\nretire 2\nretire 3\nremove tea")
  expect cluster.roster().followers.is_empty() and confirmed(cluster) == 1
}

test "a learner retires straight away, even if no majority is known to have anything" {
  expect times_of(after_one_write("crash 2\ncrash 3\nrestart 1\njoin 4\nretire 4"), :retired)
    == [(4, 0s)]
}

test "a retirement that must wait doesn't hold up a later one, and is then looked at again" {
  // Nodes 1, 2 and 3 have the write. Node 2 may go only after a node that lacks it.
  behind = "crash 4\ncrash 5\nremove mug\nwait 1s"
  expect times_of(
    after_one_write("{behind}\nretire 2\nretire 4\nretire 3", node_count: 5),
    :retired,
  ) == [(4, 1s), (2, 1s)]
}

test "retirements wait while the leader is down, and then go in the order of request" {
  cluster = after_one_write("crash 1\nretire 3\nretire 2\nwait 1s\nrestart 1")
  expect times_of(cluster, :retired) == [(3, 1020ms), (2, 1020ms)]
}

test "a member retires before the leader confirms a write that would put that off" {
  // Nodes 1, 3 and 4 get the second write, and the leader crashes before it hears so. Then node 4's
  // answer could confirm it, but first lets node 3 go, and two of the other four are no majority.
  lines = "crash 2\ncrash 5\nremove mug\nwait 10ms\ncrash 1\nretire 3\nrestart 2\nrestart 1"
  cluster = after_one_write("{lines}\nwait 20ms\ncrash 1", node_count: 5)
  expect times_of(cluster, :retired) == [(3, 30ms)] and confirmed(cluster) == 1
}

test "a write that only waited for a dead member is confirmed as that member retires" {
  expect confirmed(
    after_one_write("crash 2\nremove mug\nwait 1s\nretire 2\ncrash 1", node_count: 2)
  ) == 2
}

test "messages on their way to or from a node are dropped when it retires" {
  (elapsed, last) = each((9ms, 1), (19ms, 2))
  cluster = after_one_write("crash 2\nremove mug\nwait {elapsed}\nretire 3\nwait 1s")
  expect cluster.replica(3).disk.log.last() == last and confirmed(cluster) == 1
}

test "nothing is sent to a retired node, and no command affects it" {
  command = each("crash 3", "crash 3 after 0 saves", "restart 3", "disconnect 3", "reconnect 3")
  plain = after_one_write("retire 2\nretire 3")
  cluster = after_one_write("retire 2\nretire 3\n{command}\nremove mug\nrestart 1\nwait 1h")
  expect cluster.network.sent_count == plain.network.sent_count
  expect cluster.journal.map(timed => timed.event).filter(event => event != :fault(1, :crashed))
    == plain.journal.map(timed => timed.event)
  expect cluster.replica(3).disk.log.last() == 1 and confirmed(cluster) == 2
}

test "a retired node never ends a wait for a member, but one that waits to retire does" {
  expect after_one_write("retire 3\nwait until 3 is a member") fails ScenarioError {
    line_number: 8,
    ..,
  }

  expect after_one_write("crash 1\nretire 3\nwait until 3 is a member").now == 1s
}

test "a retirement is one save of the leader's, with all that it frees" {
  saves = each(0, 1)
  cluster = after_one_write("""
    traffic 600 writes to 200 products over 1m
    wait 2m
    join 4
    wait until 4 has 10%
    crash 4
    traffic 200 writes to 200 products over 1m
    wait 2m
    crash 1 after {saves} saves
    retire 4
    """)

  disk = cluster.replica(1).disk
  has_retired = saves == 1
  expect cluster.roster().is_retired(4) == has_retired and cluster.is_up(1) == has_retired
  expect disk.reservations.is_empty() == has_retired
  expect has_retired or disk.reservations.get(4) is some(:snapshot_and_entries(_, _))
  expect (disk.log.dropped == disk.log.trimmed) == has_retired
}

const replace_example: [u8] = embed "../examples/replace.txt"

test "a new node replaces a dead one" with scenarios {
  stdout = """
    Ended at 0d 00:00:02.140
    Writes: 8 made, 8 confirmed
    Messages: 46 sent, 0 lost, 0 repeated

    Members at the end: 1, 2, 4
      0d 00:00:02.000  node 4 started as a learner
      0d 00:00:02.100  node 4 became a member
      0d 00:00:02.100  node 3 was asked to retire
      0d 00:00:02.100  node 3 retired

    Transfer 1: snapshot at 4 (4 records, 80 bytes) to node 4
      0d 00:00:02.020  started, as entry 1 was trimmed
      0d 00:00:02.050  installed
      sent 80 bytes in 2 chunks, resumed 0 times

    Space in bytes, with a budget of 100 for each log
      node  entries  log  peak log  snapshot  at  taken  installed  disk  peak disk
         1        5   97       100       140   7      2          0   237        320
         2        5   97       100       140   7      2          0   237        320
         3        1   20        20         0   0      0          0    20         20
         4        4   77        77       140   7      1          1   217        280

    Catalog of nodes 1, 2, 4: 7 products at position 8
      SKU  price  stock  name
      a     1.00      6  Toy
      b     1.00      1  Toy
      c     1.00      1  Toy
      d     1.00      1  Toy
      e     1.00      1  Toy
      f     1.00      1  Toy
      g     1.00      1  Toy

    Catalog of node 3 (retired): 1 product at position 1, 7 writes behind
      SKU  price  stock  name
      a     1.00      1  Toy

    """

  expect run_tool("replace", files: [("replace", replace_example)])
    == CommandResult { exit_code: 0, stdout }
}

test "unfinished changes are listed in order of node" with scenarios {
  input = """
    {fixed_settings(budget: 100, chunk: 40)}
    wait 1s
    crash 3
    join 4
    crash 4
    {toys("ab")}
    wait 1s
    retire 2
    """

  stdout = """
    Ended at 0d 00:00:02.000
    Writes: 2 made, 2 confirmed
    Messages: 22 sent, 0 lost, 0 repeated

    Members at the end: 1, 2, 3
      0d 00:00:01.000  node 4 started as a learner
      0d 00:00:02.000  node 2 was asked to retire
      node 2 is still waiting to retire
      node 4 is still a learner

    No snapshot was sent.

    Space in bytes, with a budget of 100 for each log
      node  entries  log  peak log  snapshot  at  taken  installed  disk  peak disk
         1        2   40        40         0   0      0          0    40         40
         2        2   40        40         0   0      0          0    40         40
         3        0    0         0         0   0      0          0     0          0
         4        0    0         0         0   0      0          0     0          0

    Catalog of nodes 1, 2: 2 products at position 2

    Catalog of nodes 3 (down), 4 (down): 0 products at position 0, 2 writes behind

    """

  expect run_tool("--brief", input) == CommandResult { exit_code: 1, stdout }
}

test "a member retires once a straggler has caught up, and writes go on meanwhile" with scenarios {
  input = """
    {fixed_settings(budget: 100, chunk: 40)}
    wait 1s
    crash 3
    {toys("abc")}
    wait 1s
    retire 2
    {toys("defg")}
    wait 1s
    restart 3
    wait 5s
    {toys("h")}
    """

  stdout = """
    Ended at 0d 00:00:08.040
    Writes: 8 made, 8 confirmed
    Messages: 39 sent, 0 lost, 0 repeated

    Members at the end: 1, 3
      0d 00:00:02.000  node 2 was asked to retire
      0d 00:00:03.767  node 2 retired

    Transfer 1: snapshot at 6 (6 records, 120 bytes) to node 3
      0d 00:00:03.687  started, as entry 1 was trimmed
      0d 00:00:03.737  installed
      sent 120 bytes in 3 chunks, resumed 0 times

    Space in bytes, with a budget of 100 for each log
      node  entries  log  peak log  snapshot  at  taken  installed  disk  peak disk
         1        5  100       100       120   6      2          0   220        280
         2        5  100       100       120   6      2          0   220        280
         3        2   40        40       120   6      0          1   160        160

    Catalog of nodes 1, 3: 8 products at position 8

    Catalog of node 2 (retired): 7 products at position 7, 1 write behind

    """

  expect run_tool("--brief", input) == CommandResult { exit_code: 0, stdout }
}

test "a learner that retires in the middle of a transfer leaves nothing kept" with scenarios {
  input = """
    {fixed_settings(budget: 100, chunk: 40)}
    {toys("abcdefghij")}
    wait 1s
    join 4
    wait until 4 has 30%
    disconnect 4
    {toys("klmnop")}
    wait 1s
    retire 4
    reconnect 4
    restart 4
    wait 1m
    """

  stdout = """
    Ended at 0d 00:01:02.050
    Writes: 16 made, 16 confirmed
    Messages: 59 sent, 0 lost, 0 repeated

    Members at the end: 1, 2, 3
      0d 00:00:01.000  node 4 started as a learner
      0d 00:00:02.050  node 4 was asked to retire
      0d 00:00:02.050  node 4 retired

    Transfer 1: snapshot at 8 (8 records, 160 bytes) to node 4
      0d 00:00:01.020  started, as entry 1 was trimmed
      0d 00:00:01.050  node 4 disconnected
      0d 00:00:02.050  abandoned, as the node retired
      sent 80 bytes in 2 chunks, resumed 0 times

    Space in bytes, with a budget of 100 for each log
      node  entries  log  peak log  snapshot  at  taken  installed  disk  peak disk
         1        5  100       100       300  15      4          0   400        820
         2        5  100       100       300  15      4          0   400        620
         3        5  100       100       300  15      4          0   400        620
         4        0    0         0         0   0      0          0    80         80

    Catalog of nodes 1, 2, 3: 16 products at position 16

    Catalog of node 4 (retired): 0 products at position 0, 16 writes behind

    """

  expect run_tool("--brief", input) == CommandResult { exit_code: 0, stdout }
}

test "requests wait for the leader, and the members outlast its crash" with scenarios {
  input = """
    {fixed_settings(budget: 100, chunk: 40)}
    {toys("a")}
    wait 1s
    crash 1
    retire 3
    join 4
    wait 1s
    restart 1
    wait 1s
    restart 1
    crash 2
    {toys("b")}
    """

  stdout = """
    Ended at 0d 00:00:03.060
    Writes: 2 made, 2 confirmed
    Messages: 28 sent, 0 lost, 0 repeated

    Members at the end: 1, 2, 4
      0d 00:00:01.000  node 3 was asked to retire
      0d 00:00:01.000  node 4 started as a learner
      0d 00:00:02.020  node 3 retired
      0d 00:00:02.040  node 4 became a member

    No snapshot was sent.

    Space in bytes, with a budget of 100 for each log
      node  entries  log  peak log  snapshot  at  taken  installed  disk  peak disk
         1        2   40        40         0   0      0          0    40         40
         2        1   20        20         0   0      0          0    20         20
         3        1   20        20         0   0      0          0    20         20
         4        2   40        40         0   0      0          0    40         40

    Catalog of nodes 1, 4: 2 products at position 2

    Catalog of nodes 2 (down), 3 (retired): 1 product at position 1, 1 write behind

    """

  expect run_tool("--brief", input) == CommandResult { exit_code: 1, stdout }
}

test "a member may retire on the last answer of one that has since crashed" with scenarios {
  input = """
    {fixed_settings(budget: 200, chunk: 40)}
    {toys("a")}
    wait 1s
    crash 2
    retire 3
    {toys("b")}
    """

  stdout = """
    Ended at 0d 00:00:01.000
    Writes: 2 made, 1 confirmed
    Messages: 13 sent, 0 lost, 0 repeated

    Members at the end: 1, 2
      0d 00:00:01.000  node 3 was asked to retire
      0d 00:00:01.000  node 3 retired

    No snapshot was sent.

    Space in bytes, with a budget of 200 for each log
      node  entries  log  peak log  snapshot  at  taken  installed  disk  peak disk
         1        2   40        40         0   0      0          0    40         40
         2        1   20        20         0   0      0          0    20         20
         3        1   20        20         0   0      0          0    20         20

    Catalog of nodes 1, 2 (down), 3 (retired): 1 product at position 1, 1 write behind

    """

  expect run_tool("--brief", input) == CommandResult { exit_code: 1, stdout }
}

test "steady writes keep the learner of a one-member cluster waiting until they pause"
    with scenarios {
  input = """
    nodes 1
    {fixed_settings(budget: 200, chunk: 40)}
    {toys("a")}
    join 2
    {"wait 15ms\nadjust a 1\n".repeat(8)}
    """

  stdout = """
    Ended at 0d 00:00:00.160
    Writes: 9 made, 9 confirmed
    Messages: 16 sent, 0 lost, 0 repeated

    Members at the end: 1, 2
      0d 00:00:00.000  node 2 started as a learner
      0d 00:00:00.160  node 2 became a member

    No snapshot was sent.

    Space in bytes, with a budget of 200 for each log
      node  entries  log  peak log  snapshot  at  taken  installed  disk  peak disk
         1        9  156       156        20   6      1          0   176        176
         2        9  156       156        20   6      1          0   176        176

    Catalog of nodes 1, 2: 1 product at position 9
      SKU  price  stock  name
      a     1.00      9  Toy

    """

  expect run_tool("", input) == CommandResult { exit_code: 0, stdout }
}

test "a new member lets two dead ones retire" with scenarios {
  input = """
    {fixed_settings(budget: 100, chunk: 40)}
    {toys("a")}
    wait 1s
    crash 2
    crash 3
    restart 1
    {toys("b")}
    retire 3
    retire 2
    wait 1s
    join 4
    """

  stdout = """
    Ended at 0d 00:00:02.060
    Writes: 2 made, 2 confirmed
    Messages: 30 sent, 0 lost, 0 repeated

    Members at the end: 1, 4
      0d 00:00:01.000  node 3 was asked to retire
      0d 00:00:01.000  node 2 was asked to retire
      0d 00:00:02.000  node 4 started as a learner
      0d 00:00:02.040  node 4 became a member
      0d 00:00:02.040  node 3 retired
      0d 00:00:02.040  node 2 retired

    No snapshot was sent.

    Space in bytes, with a budget of 100 for each log
      node  entries  log  peak log  snapshot  at  taken  installed  disk  peak disk
         1        2   40        40         0   0      0          0    40         40
         2        1   20        20         0   0      0          0    20         20
         3        1   20        20         0   0      0          0    20         20
         4        2   40        40         0   0      0          0    40         40

    Catalog of nodes 1, 4: 2 products at position 2

    Catalog of nodes 2 (retired), 3 (retired): 1 product at position 1, 1 write behind

    """

  expect run_tool("--brief", input) == CommandResult { exit_code: 0, stdout }
}

test "no node retires while the leader is down" with scenarios {
  input = """
    {fixed_settings(budget: 100, chunk: 40)}
    {toys("a")}
    wait 1s
    crash 1
    retire 2
    """

  stdout = """
    Ended at 0d 00:00:01.000
    Writes: 1 made, 1 confirmed
    Messages: 12 sent, 0 lost, 0 repeated

    Members at the end: 1, 2, 3
      0d 00:00:01.000  node 2 was asked to retire
      node 2 is still waiting to retire

    No snapshot was sent.

    Space in bytes, with a budget of 100 for each log
      node  entries  log  peak log  snapshot  at  taken  installed  disk  peak disk
         1        1   20        20         0   0      0          0    20         20
         2        1   20        20         0   0      0          0    20         20
         3        1   20        20         0   0      0          0    20         20

    Catalog of nodes 1 (down), 2, 3: 1 product at position 1

    """

  expect run_tool("--brief", input) == CommandResult { exit_code: 1, stdout }
}

test "an unfinished change exits with 1, even if no write is missing" with scenarios {
  (lines, unfinished) = each(
    ("join 4\ncrash 4", "node 4 is still a learner"),
    ("crash 1\njoin 4\nretire 4", "node 4 is still waiting to retire"),
  )

  result = run_tool("--brief", "{fixed_settings(budget: 100, chunk: 40)}\n{lines}")
  expect result.exit_code == 1 and result.stdout.count(" is still ") == 1
  expect result.stdout.contains("\n  {unfinished}\n\nNo snapshot")
}
