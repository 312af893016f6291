// These tests follow transfers from start to end, by the stories that the report tells of them.
import server/scenarios { CommandResult }
import ./main { run_tool }
import ./playing { fixed_settings, has_every_write, play, toys }

const start = Start { reason: :trimmed(1), records: 4, bytes: 80 }

fn step(step: TransferStep) -> Event { :transfer(3, 9, step) }

// The milestones of a transfer to node 3, if these events follow its start.
fn milestones(events: [Event]) -> List<Milestone> {
  journal = ([step(:started(start))] + events).map(event => TimedEvent { time: 0s, event })
  from_journal(journal)[0].timeline[1..].map(entry => entry.1)
}

test "only the faults at either end of an open transfer are in its story" {
  expect milestones([:fault(2, :crashed)]).is_empty()
  expect milestones([:fault(1, :crashed), :fault(3, :disconnected)])
    == [:fault(1, :crashed), :fault(3, :disconnected)]
  expect milestones([step(:installed), :fault(3, :crashed)]) == [:installed]
}

test "a resumption is a milestone only after a fault" {
  events = [step(:resumed(1)), :fault(3, :crashed), step(:resumed(2)), step(:resumed(3))]
  expect milestones(events) == [:fault(3, :crashed), :resumed(2)]
}

test "the way that a transfer ends" {
  expect milestones([step(:installed), step(:released)]) == [:installed]
  expect milestones([step(:installed), step(:abandoned)]) == [:installed]
  expect milestones([step(:released)]) == [:overtaken]

  // A late copy of the last chunk can still finish it.
  expect milestones([step(:abandoned), step(:installed)]) == [:abandoned, :installed]
}

test "a retirement ends only that node's transfer, and only if it's open" {
  expect milestones([:change(3, :retired), :fault(1, :crashed)]) == [:retired]
  expect milestones([:change(2, :retired), :change(3, :asked_to_retire)]).is_empty()
  expect milestones([step(:installed), :change(3, :retired)]) == [:installed]
  expect milestones([step(:abandoned), :change(3, :retired)]) == [:abandoned]
}

const straggler: [u8] = embed "../examples/straggler.txt"
const choices: [u8] = embed "../examples/choices.txt"
const overtaken: [u8] = embed "../examples/overtaken.txt"

test "the report tells how a transfer got through crashes at both ends" with scenarios {
  stdout = """
    Ended at 3d 23:58:51.051
    Writes: 5,000 made, 5,000 confirmed
    Messages: 56,643 sent, 5,712 lost, 2,603 repeated

    Transfer 1: snapshot at 3,785 (17 records, 600 bytes) to node 3
      3d 01:00:13.852  started, as entry 54 was trimmed
      3d 01:00:13.996  node 3 crashed
      3d 01:05:14.462  resumed with 6 records already saved
      3d 01:05:14.532  node 1 crashed
      3d 01:07:14.596  resumed with 12 records already saved
      3d 01:07:14.655  installed
      sent 671 bytes in 10 chunks, resumed 3 times

    Space in bytes, with a budget of 2,000 for each log
      node  entries    log  peak log  snapshot     at  taken  installed   disk  peak disk
         1       63  1,968     2,000       775  4,973    150          0  2,743      3,646
         2       63  1,968     2,000       775  4,973    150          0  2,743      3,646
         3       63  1,968     2,000       775  4,973     37          1  2,743      3,611

    Catalog of nodes 1, 2, 3: 24 products at position 5,000

    """

  expect run_tool("straggler --brief", files: [("straggler", straggler)])
    == CommandResult { exit_code: 0, stdout }
}

test "the report tells why each snapshot was sent" with scenarios {
  stdout = run_tool("choices", files: [("choices", choices)]).stdout
  expect stdout.contains("to node 5\n  0d 03:23:00.467  started, as entry 1 was trimmed\n")
  expect stdout.contains("to node 6\n  0d 03:23:00.481  started, as the entries would take 2,346")
  expect not stdout.contains("to node 7")
}

test "a snapshot is sent in place of entries that are still in the log, if it's smaller"
    with scenarios {
  input = """
    {fixed_settings(budget: 200, chunk: 40)}
    crash 3
    {toys("a")}
    {"adjust a 1\nwait 50ms\n".repeat(7)}
    wait 1s
    restart 3
    """

  stdout = """
    Ended at 0d 00:00:02.727
    Writes: 8 made, 8 confirmed
    Messages: 43 sent, 0 lost, 0 repeated

    Transfer 1: snapshot at 6 (1 record, 20 bytes) to node 3
      0d 00:00:02.687  started, as the entries would take 105 bytes
      0d 00:00:02.697  installed
      sent 20 bytes in 1 chunk, resumed 0 times

    Space in bytes, with a budget of 200 for each log
      node  entries  log  peak log  snapshot  at  taken  installed  disk  peak disk
         1        8  139       139        20   6      1          0   159        159
         2        8  139       139        20   6      1          0   159        159
         3        2   34        34        20   6      0          1    54         54

    Catalog of nodes 1, 2, 3: 1 product at position 8
      SKU  price  stock  name
      a     1.00      8  Toy

    """

  expect run_tool("", input) == CommandResult { exit_code: 0, stdout }
}

test "an empty snapshot is sent as one chunk, and empties the straggler's catalog" with scenarios {
  input = """
    {fixed_settings(budget: 200, chunk: 40)}
    {toys("a")}
    wait 1s
    crash 3
    remove a
    wait 1s
    compact 1
    restart 3
    """

  stdout = """
    Ended at 0d 00:00:02.363
    Writes: 2 made, 2 confirmed
    Messages: 26 sent, 0 lost, 0 repeated

    Transfer 1: snapshot at 2 (0 records, 0 bytes) to node 3
      0d 00:00:02.343  started, as entry 2 was trimmed
      0d 00:00:02.353  installed
      sent 0 bytes in 1 chunk, resumed 0 times

    Space in bytes, with a budget of 200 for each log
      node  entries  log  peak log  snapshot  at  taken  installed  disk  peak disk
         1        0    0        37         0   2      1          0     0         37
         2        2   37        37         0   0      0          0    37         37
         3        0    0        20         0   2      0          1     0         20

    Catalog of nodes 1, 2, 3: 0 products at position 2

    """

  expect run_tool("", input) == CommandResult { exit_code: 0, stdout }
}

test "the report tells of a transfer that entries overtook" with scenarios {
  story = """
    Transfer 1: snapshot at 10 (10 records, 200 bytes) to node 3
      0d 00:00:01.061  started, as entry 1 was trimmed
      0d 00:00:01.081  dropped, as entries got there first
      sent 200 bytes in 1 chunk, resumed 0 times
    """

  result = run_tool("overtaken", files: [("overtaken", overtaken)])
  expect result.exit_code == 0 and result.stdout.contains(story)
}

test "whether a snapshot or a late copy of the entries wins, the straggler ends up right" {
  var stories = Set<List<Milestone>>()
  for seed in 0..60 {
    cluster = play(overtaken.utf8_lossy(), seed)
    story =
      from_journal(cluster.journal).flat_map(transfer => transfer.timeline.map(entry => entry.1))
    _ = stories.add(story)

    replica = cluster.replica(3)
    expect replica.disk.confirmed == 11 and has_every_write(cluster, 3)
    expect replica.disk.usage.snapshots_installed == story.count(step => step == :installed)
    expect replica.disk.partial is none and cluster.replica(1).disk.reservations.is_empty()
  }

  expect stories.size == 3
  expect stories.has([])
    and stories.has([:started, :overtaken])
    and stories.has([:started, :installed])
}

test "the report tells of transfers that didn't finish" with scenarios {
  cut_off = """
    crash 3
    traffic 300 writes to 99 products over 0s
    wait 1m
    restart 3
    wait until 3 has 1%
    disconnect 3
    """

  expect run_tool("", cut_off).stdout
    .contains("node 3 disconnected\n  unfinished at the end of the run\n")
  expect run_tool("", "{cut_off}\ntraffic 300 writes to 99 products over 2h").stdout
    .contains("abandoned, as the node was silent and there's a newer snapshot\n")
}

test "a transfer that follows an abandoned one sends its own snapshot, though a newer one is saved"
    with scenarios {
  input = """
    {fixed_settings(budget: 200, chunk: 20)}
    patience 0s
    crash 3
    put a 100 1 Toy
    put b 200 2 Mug
    put c 300 3 Rug
    put d 400 4 Tea
    wait 1s
    compact 1
    restart 3
    wait until 3 has 50%
    disconnect 3
    remove a
    adjust d 5
    wait 1s
    compact 1
    wait 5s
    reconnect 3
    wait until 3 has 30%
    remove c
    adjust d 1
    wait 25ms
    compact 1
    """

  stdout = """
    Ended at 0d 00:00:12.214
    Writes: 8 made, 8 confirmed
    Messages: 56 sent, 0 lost, 0 repeated

    Transfer 1: snapshot at 4 (4 records, 80 bytes) to node 3
      0d 00:00:01.343  started, as entry 1 was trimmed
      0d 00:00:01.373  node 3 disconnected
      0d 00:00:02.686  abandoned, as the node was silent and there's a newer snapshot
      sent 40 bytes in 2 chunks, resumed 0 times

    Transfer 2: snapshot at 6 (3 records, 60 bytes) to node 3
      0d 00:00:12.114  started, as entry 1 was trimmed
      0d 00:00:12.164  installed
      sent 60 bytes in 3 chunks, resumed 0 times

    Space in bytes, with a budget of 200 for each log
      node  entries  log  peak log  snapshot  at  taken  installed  disk  peak disk
         1        1   17        80        40   7      3          0    57        174
         2        8  148       148        60   6      1          0   208        208
         3        2   34        34        60   6      0          1    94         94

    Catalog of nodes 1, 2, 3: 2 products at position 8
      SKU  price  stock  name
      b     2.00      2  Mug
      d     4.00     10  Tea

    """

  expect run_tool("", input) == CommandResult { exit_code: 0, stdout }
}
