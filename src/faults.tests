// These tests play scenarios in which nodes crash, lose power, restart or are cut off.
import server/scenarios { CommandResult }
import ./main { run_tool }
import ./messages { NodeId }
import ./playing { fixed_settings, has_every_write, long_absence, play, positions }

// With this delay, a write that's made at the end reaches the followers in 10ms, and their answers
// are back in 20ms.
const quiet = "nodes 2\n{fixed_settings()}\nwait 1s"

test "a message is dropped if either end is cut off when it arrives" {
  fault = each("disconnect 1", "disconnect 2", "crash 1", "crash 2")
  no_request = play("{quiet}\nremove tea\nwait 9ms\n{fault}\nwait 1s")
  expect no_request.replica(2).disk.log.last() == 0
  no_answer = play("{quiet}\nremove tea\nwait 19ms\n{fault}\nwait 1s")
  expect no_answer.replica(2).disk.log.last() == 1 and positions(no_answer) == [0, 0]
}

test "a node crashes just before the save that it's told to" {
  // A write takes two saves on each node, one to append it and one to confirm it.
  node = NodeId(each(1, 2))
  (saves, last, confirmed) = each((0, 0, 0), (1, 1, 0), (2, 1, 1))
  cluster = play("{quiet}\ncrash {node} after {saves} saves\nremove tea\nwait 1s")
  disk = cluster.replica(node).disk
  expect disk.log.last() == last and disk.confirmed == confirmed
  expect cluster.is_up(node) == (saves == 2)
}

test "any other crash calls off one that's still to come" {
  node = each(1, 2)
  expect positions(play("{quiet}\ncrash {node} after 0 saves\nrestart {node}\nremove tea"))
    == [1, 1]
}

test "a fault is recorded once, however often it's asked for" {
  journal = play("crash 2\ncrash 2\ndisconnect 3\ndisconnect 3").journal
  expect journal.map(timed => timed.event) == [:fault(2, :crashed), :fault(3, :disconnected)]
}

test "a crash at any save of a transfer, at either end, only delays it" {
  crash = "crash {each(1, 3)} after {each(0..16)} saves"
  cluster = play("{long_absence}\nwait until 3 has 0%\n{crash}\nwait 30s\nrestart 1\nrestart 3")
  for node in 1..=3 { expect has_every_write(cluster, node) }
}

test "restarted nodes have their snapshots and the confirmed entries after them" with scenarios {
  input = """
    {fixed_settings(budget: 200, chunk: 20)}
    put a 100 1 Toy
    put b 200 2 Mug
    wait 1s
    compact 2
    adjust a 5
    remove b
    wait 1s
    restart 2
    restart 1
    wait 1s
    restart 2
    adjust a 10
    wait 15ms
    crash 1
    restart 2
    """

  stdout = """
    Ended at 0d 00:00:03.015
    Writes: 5 made, 4 confirmed
    Messages: 36 sent, 0 lost, 0 repeated

    No snapshot was sent.

    Space in bytes, with a budget of 200 for each log
      node  entries  log  peak log  snapshot  at  taken  installed  disk  peak disk
         1        5   91        91         0   0      0          0    91         91
         2        3   51        51        40   2      1          0    91         91
         3        5   91        91         0   0      0          0    91         91

    Catalog of nodes 1 (down), 2, 3: 1 product at position 4, 1 write behind
      SKU  price  stock  name
      a     1.00      6  Toy

    """

  expect run_tool("", input) == CommandResult { exit_code: 1, stdout }
}
