// These tests play scenarios that wait for part of a transfer.
import server/scenarios { CommandResult }
import ./main { run_tool }
import ./playing { fixed_settings, long_absence, mugs, play, positions, sales }
import ./transfers { Milestone }

test "a scenario can stop partway through a transfer" {
  disk = play("{long_absence}\nwait until 3 has 50%\ncrash 3").replica(3).disk
  partial = disk.partial else panic("the transfer is unfinished")
  expect partial.total <= partial.records.size * 2 < partial.total * 2 and disk.confirmed == 0
  expect positions(play("{long_absence}\nwait until 3 has 100%\ncrash 3"))[2] > 0
}

test "a wait counts records, and not bytes" with scenarios {
  input = """
    {fixed_settings(budget: 200, chunk: 20)}
    crash 3
    put a 1 1 Toy
    put b 1 1 Toy
    put c 1 1 Toy
    put d 1 1 Long name Long name Long name Long name Long name Long name
    wait 1s
    compact 1
    restart 3
    wait until 3 has 75%
    crash 3
    """

  stdout = """
    Ended at 0d 00:00:01.393
    Writes: 4 made, 4 confirmed
    Messages: 26 sent, 0 lost, 0 repeated

    Transfer 1: snapshot at 4 (4 records, 136 bytes) to node 3
      0d 00:00:01.343  started, as entry 1 was trimmed
      0d 00:00:01.393  node 3 crashed
      unfinished at the end of the run
      sent 60 bytes in 3 chunks, resumed 0 times

    Space in bytes, with a budget of 200 for each log
      node  entries  log  peak log  snapshot  at  taken  installed  disk  peak disk
         1        0    0       136       136   4      1          0   136        272
         2        4  136       136         0   0      0          0   136        136
         3        0    0         0         0   0      0          0    60         60

    Catalog of nodes 1, 2: 4 products at position 4

    Catalog of node 3 (down): 0 products at position 0, 4 writes behind

    """

  expect run_tool("--brief", input) == CommandResult { exit_code: 1, stdout }
}

// Node 3 leaves with 60% of a snapshot, and stays away until that transfer is abandoned.
const abandoned_transfer = """
  {fixed_settings(budget: 120, chunk: 50)}
  crash 3
  {mugs}
  wait 1s
  restart 3
  wait until 3 has 60%
  crash 3
  {sales(8)}
  wait 2d
  """

test "a wait doesn't count the chunks of an abandoned transfer" with scenarios {
  input = "{abandoned_transfer}\nrestart 3\nwait until 3 has 30%\ncrash 3\nwait 1m\nrestart 3"
  stdout = """
    Ended at 2d 00:01:03.145
    Writes: 28 made, 28 confirmed
    Messages: 17,398 sent, 0 lost, 0 repeated

    Transfer 1: snapshot at 16 (16 records, 352 bytes) to node 3
      0d 00:00:01.343  started, as entry 1 was trimmed
      0d 00:00:01.433  node 3 crashed
      0d 01:00:02.154  abandoned, as the node was silent and there's a newer snapshot
      sent 220 bytes in 5 chunks, resumed 0 times

    Transfer 2: snapshot at 24 (20 records, 440 bytes) to node 3
      2d 00:00:02.174  started, as entry 1 was trimmed
      2d 00:00:02.224  node 3 crashed
      2d 00:01:02.965  resumed with 6 records already saved
      2d 00:01:03.095  installed
      sent 440 bytes in 10 chunks, resumed 1 time

    Space in bytes, with a budget of 120 for each log
      node  entries  log  peak log  snapshot  at  taken  installed  disk  peak disk
         1        6  114       120       440  24      6          0   554      1,396
         2        6  114       120       440  24      6          0   554      1,000
         3        4   76        76       440  24      0          1   516        516

    Catalog of nodes 1, 2, 3: 20 products at position 28

    """

  expect run_tool("--brief", input) == CommandResult { exit_code: 0, stdout }
}

test "a wait for a node that has only abandoned chunks is an error" with scenarios {
  stderr = "catchup: line 46: everything has settled, and the node isn't receiving a snapshot\n"
  expect run_tool("--brief", "{abandoned_transfer}\nwait until 3 has 30%")
    == CommandResult { exit_code: 2, stderr }
}

type Tenths = Int where 0 <= it <= 10

// Node 3 leaves partway through a transfer, which may be abandoned before it's back. The crash
// after the wait has to show in the story of the latest transfer. A chunk has at most 31 records.
test "a wait ends in a transfer that's under way, as soon as it has got far enough" (
  seed: Int,
  before: Tenths,
  wanted: Tenths,
  has_newer_snapshot: Bool,
  outlasts_patience: Bool,
) {
  away = """
    patience 5m
    crash 3
    traffic 600 writes to 200 products over 1m
    wait 2m
    restart 3
    wait until 3 has {min(before, 7) * 10}%
    crash 3
    traffic {if has_newer_snapshot { 100 } else { 0 }} writes to 200 products over 1m
    wait {if outlasts_patience { "10m" } else { "2m" }}
    restart 3
    """

  cluster = play("{away}\nwait until 3 has {wanted * 10}%\ncrash 3", seed)
  story = transfers.from_journal(cluster.journal).last() else panic("there was a transfer")
  if story.timeline.last() == (cluster.now, Milestone.installed) {
    // No earlier chunk was enough.
    expect (story.start.records - 31) * 10 < story.start.records * wanted
    return
  }

  expect not story.has_ended
  expect story.timeline.last() == (cluster.now, Milestone.fault(3, :crashed))
  partial = cluster.replica(3).disk.partial else panic("the transfer has begun")
  expect partial.position == story.position and partial.records.size * 10 >= partial.total * wanted
  expect (partial.records.size - 31) * 10 < partial.total * max(wanted, before)
}
