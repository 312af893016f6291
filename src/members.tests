// These tests play scenarios in which nodes join and retire. Every message takes 10ms, so a probe
// is answered in 20ms, and one batch of entries in 20ms more.
import ./cluster { Cluster }
import ./events { Change }
import ./scenario { ScenarioError, parse }
import ./simulation

// The lines start at 1s, when every node has applied one write.
fn play(lines: Str, node_count: Int = 3) -> Cluster {
  simulation.run(parse("nodes {node_count}\ndelay 10ms 10ms\nremove tea\nwait 1s\n{lines}"), 1)
}

// Each node that has made this change, in order, and how long after 1s it did.
fn times_of(cluster: Cluster, wanted: Change) -> List<(Int, Duration)> {
  cluster.journal.filter_map(timed => {
    if timed.event is :change(node, change) and change == wanted {
      (Int(node), timed.time - 1s)
    } else {
      none
    }
  })
}

fn confirmed(cluster: Cluster) -> Int { cluster.replica(1).disk.confirmed }

test "a learner is probed at once, and becomes a member when it shows every confirmed write" {
  expect times_of(play("join 4"), :promoted) == [(4, 40ms)]
  expect times_of(play("join 4\nwait 39ms\ndisconnect 4"), :promoted).is_empty()

  // With no write to show, it still has to answer.
  cluster = simulation.run(parse("delay 10ms 10ms\nwait 1s\njoin 4\njoin 5\ncrash 4"), 1)
  expect times_of(cluster, :promoted) == [(5, 20ms)]
}

test "a learner doesn't raise the majority, and a new member does" {
  expect confirmed(play("crash 3\njoin 4\ncrash 4\nremove mug")) == 2
  expect confirmed(play("crash 3\njoin 4\nwait 1s\ncrash 4\nremove mug")) == 1
  expect confirmed(play("join 2\ncrash 2\nremove mug", node_count: 1)) == 2
}

test "a learner becomes a member before its answer can confirm a write" {
  // Two nodes of three would be a majority, but two of four aren't.
  cluster = play("crash 2\ncrash 3\nremove mug\njoin 4")
  expect cluster.roster().is_member(4) and cluster.replica(4).disk.log.last() == 2
  expect confirmed(cluster) == 1
}

test "a learner waits while the leader is down, and a member outlasts its crash" {
  expect times_of(play("crash 1\njoin 4\nwait 1s\nrestart 1"), :promoted) == [(4, 1040ms)]
  expect play("join 4\nwait 1s\ncrash 4\nrestart 1").roster().is_member(4)
}

test "becoming a member is one save of the leader's" {
  saves = each(0, 1, 2)
  cluster = play("crash 1 after {saves} saves\njoin 4\njoin 5")
  expect times_of(cluster, :promoted) == [(4, 40ms), (5, 40ms)][..saves]
  expect cluster.machine(1).is_up == (saves == 2)
}

test "a wait ends as soon as the node is a member" {
  expect play("join 4\nwait until 4 is a member\ncrash 1").now == 1040ms
  expect play("crash 1\nwait until {each(1, 3)} is a member").now == 1s
}

test "a wait for a learner is an error once everything has settled" {
  lines = "join 4\n{each("crash 1", "disconnect 4")}\nwait until 4 is a member"
  expect play(lines) fails ScenarioError {
    line_number: 7,
    message: "everything has settled, and the node isn't a member",
  }
}
