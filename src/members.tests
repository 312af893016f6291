// These tests play scenarios in which nodes join and retire. Every message takes 10ms, so a probe
// is answered in 20ms, and one batch of entries in 20ms more.
import ./cluster { Cluster }
import ./events { Change }
import ./playing { fixed_settings, play }
import ./scenario { ScenarioError }

// The lines start at 1s, when every node has applied one write.
fn after_one_write(lines: Str, node_count: Int = 3) -> Cluster {
  play("nodes {node_count}\n{fixed_settings()}\nremove tea\nwait 1s\n{lines}")
}

// Each node that has made this change, in order, and how long after 1s it did.
fn times_of(cluster: Cluster, wanted: Change) -> List<(Int, Duration)> {
  cluster.journal.filter_map(timed => {
    if timed.event is :change(node, change) and change == wanted {
      (Int(node), timed.time - 1s)
    } else {
      none
    }
  })
}

fn confirmed(cluster: Cluster) -> Int { cluster.replica(1).disk.confirmed }

test "a learner is probed at once, and becomes a member when it shows every confirmed write" {
  expect times_of(after_one_write("join 4"), :promoted) == [(4, 40ms)]
  expect times_of(after_one_write("join 4\nwait 39ms\ndisconnect 4"), :promoted).is_empty()

  // With no write to show, it still has to answer.
  cluster = play("{fixed_settings()}\nwait 1s\njoin 4\njoin 5\ncrash 4")
  expect times_of(cluster, :promoted) == [(5, 20ms)]
}

test "a learner doesn't raise the majority, and a new member does" {
  expect confirmed(after_one_write("crash 3\njoin 4\ncrash 4\nremove mug")) == 2
  expect confirmed(after_one_write("crash 3\njoin 4\nwait 1s\ncrash 4\nremove mug")) == 1
  expect confirmed(after_one_write("join 2\ncrash 2\nremove mug", node_count: 1)) == 2
}

test "a learner becomes a member before its answer can confirm a write" {
  // Two nodes of three would be a majority, but two of four aren't.
  cluster = after_one_write("crash 2\ncrash 3\nremove mug\njoin 4")
  expect cluster.roster().is_member(4) and cluster.replica(4).disk.log.last() == 2
  expect confirmed(cluster) == 1
}

test "a learner waits while the leader is down, and a member outlasts its crash" {
  expect times_of(after_one_write("crash 1\njoin 4\nwait 1s\nrestart 1"), :promoted)
    == [(4, 1040ms)]
  expect after_one_write("join 4\nwait 1s\ncrash 4\nrestart 1").roster().is_member(4)
}

test "becoming a member is one save of the leader's" {
  saves = each(0, 1, 2)
  cluster = after_one_write("crash 1 after {saves} saves\njoin 4\njoin 5")
  expect times_of(cluster, :promoted) == [(4, 40ms), (5, 40ms)][..saves]
  expect cluster.machine(1).is_up == (saves == 2)
}

test "a wait ends as soon as the node is a member" {
  expect after_one_write("join 4\nwait until 4 is a member\ncrash 1").now == 1040ms
  expect after_one_write("crash 1\nwait until {each(1, 3)} is a member").now == 1s
}

test "a wait for a learner is an error once everything has settled" {
  lines = "join 4\n{each("crash 1", "disconnect 4")}\nwait until 4 is a member"
  expect after_one_write(lines) fails ScenarioError {
    line_number: 9,
    message: "everything has settled, and the node isn't a member",
  }
}

test "a member retires once a majority of the rest are known to have every confirmed write" {
  behind = "crash 3\nremove mug\nwait 1s"
  expect times_of(after_one_write("{behind}\nretire 3"), :retired) == [(3, 1s)]
  expect times_of(after_one_write("{behind}\nretire 2"), :retired).is_empty()

  // Until then it counts as before. Restarting the leader has it probe at once.
  cluster = after_one_write("{behind}\nretire 2\nremove cup\nwait 1s\nrestart 3\nrestart 1")
  expect times_of(cluster, :retired) == [(2, 2040ms)]
  expect cluster.replica(2).disk.confirmed == 3
}

test "before the first confirmed write, a member retires without any answer" {
  cluster = play("crash 2\ncrash 3\nretire 2\nretire 3\nremove tea")
  expect cluster.roster().followers.is_empty() and confirmed(cluster) == 1
}

test "a learner retires straight away, even if no majority is known to have anything" {
  expect times_of(after_one_write("crash 2\ncrash 3\nrestart 1\njoin 4\nretire 4"), :retired)
    == [(4, 0s)]
}

test "a retirement that must wait doesn't hold up a later one, and is then looked at again" {
  // Nodes 1, 2 and 3 have the write. Node 2 may go only after a node that lacks it.
  behind = "crash 4\ncrash 5\nremove mug\nwait 1s"
  expect times_of(
    after_one_write("{behind}\nretire 2\nretire 4\nretire 3", node_count: 5),
    :retired,
  ) == [(4, 1s), (2, 1s)]
}

test "retirements wait while the leader is down, and then go in the order of request" {
  cluster = after_one_write("crash 1\nretire 3\nretire 2\nwait 1s\nrestart 1")
  expect times_of(cluster, :retired) == [(3, 1020ms), (2, 1020ms)]
}

test "a member retires before the leader confirms a write that would put that off" {
  // Nodes 1, 3 and 4 get the second write, and the leader crashes before it hears so. Then node 4's
  // answer could confirm it, but first lets node 3 go, and two of the other four are no majority.
  lines = "crash 2\ncrash 5\nremove mug\nwait 10ms\ncrash 1\nretire 3\nrestart 2\nrestart 1"
  cluster = after_one_write("{lines}\nwait 20ms\ncrash 1", node_count: 5)
  expect times_of(cluster, :retired) == [(3, 30ms)] and confirmed(cluster) == 1
}

test "a write that only waited for a dead member is confirmed as that member retires" {
  expect confirmed(
    after_one_write("crash 2\nremove mug\nwait 1s\nretire 2\ncrash 1", node_count: 2)
  ) == 2
}

test "messages on their way to or from a node are dropped when it retires" {
  (elapsed, last) = each((9ms, 1), (19ms, 2))
  cluster = after_one_write("crash 2\nremove mug\nwait {elapsed}\nretire 3\nwait 1s")
  expect cluster.replica(3).disk.log.last() == last and confirmed(cluster) == 1
}

test "nothing is sent to a retired node, and no command affects it" {
  command = each("crash 3", "crash 3 after 0 saves", "restart 3", "disconnect 3", "reconnect 3")
  plain = after_one_write("retire 2\nretire 3")
  cluster = after_one_write("retire 2\nretire 3\n{command}\nremove mug\nrestart 1\nwait 1h")
  expect cluster.network.sent_count == plain.network.sent_count
  expect cluster.journal.map(timed => timed.event).filter(event => event != :fault(1, :crashed))
    == plain.journal.map(timed => timed.event)
  expect cluster.replica(3).disk.log.last() == 1 and confirmed(cluster) == 2
}

test "a retired node never ends a wait for a member, but one that waits to retire does" {
  expect after_one_write("retire 3\nwait until 3 is a member") fails ScenarioError {
    line_number: 8,
    ..,
  }

  expect after_one_write("crash 1\nretire 3\nwait until 3 is a member").now == 1s
}

test "a retirement is one save of the leader's, with all that it frees" {
  saves = each(0, 1)
  cluster = after_one_write("""
    traffic 600 writes to 200 products over 1m
    wait 2m
    join 4
    wait until 4 has 10%
    crash 4
    traffic 200 writes to 200 products over 1m
    wait 2m
    crash 1 after {saves} saves
    retire 4
    """)

  disk = cluster.replica(1).disk
  has_retired = saves == 1
  expect cluster.roster().is_retired(4) == has_retired and cluster.machine(1).is_up == has_retired
  expect disk.outgoing.is_empty() == has_retired and disk.keeping.is_empty() == has_retired
  expect (disk.log.dropped == disk.log.trimmed) == has_retired
}
