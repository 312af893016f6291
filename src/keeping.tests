// These tests play scenarios in which the leader keeps trimmed entries for a straggler.
// stragglers.tests compares the same rules with a model.
import server/scenarios { CommandResult }
import ./main { run_tool }
import ./playing { fixed_settings, mugs, play, sales }

test "a straggler gets one snapshot and then entries, while the writes go on" with scenarios {
  input = """
    {fixed_settings(budget: 120, chunk: 50)}
    crash 3
    {mugs}
    wait 1s
    restart 3
    wait until 3 has 10%
    {sales(30)}
    """

  stdout = """
    Ended at 0d 00:00:02.363
    Writes: 50 made, 50 confirmed
    Messages: 234 sent, 0 lost, 0 repeated

    Transfer 1: snapshot at 16 (16 records, 352 bytes) to node 3
      0d 00:00:01.343  started, as entry 1 was trimmed
      0d 00:00:01.493  installed
      sent 352 bytes in 8 chunks, resumed 0 times

    Space in bytes, with a budget of 120 for each log
      node  entries  log  peak log  snapshot  at  taken  installed  disk  peak disk
         1        6  114       120       440  48     12          0   554      1,396
         2        6  114       120       440  48     12          0   554      1,000
         3        6  114       120       440  47      8          1   554        994

    Catalog of nodes 1, 2, 3: 20 products at position 50
      SKU  price  stock  name
      a01   1.00     48  Mug
      a02   2.00     48  Mug
      a03   3.00     48  Mug
      a04   4.00     48  Mug
      a05   5.00     48  Mug
      a06   6.00     48  Mug
      a07   7.00     48  Mug
      a08   8.00     48  Mug
      a09   9.00     48  Mug
      a10  10.00     48  Mug
      a11  11.00     49  Mug
      a12  12.00     49  Mug
      a13  13.00     49  Mug
      a14  14.00     49  Mug
      a15  15.00     49  Mug
      a16  16.00     49  Mug
      a17  17.00     49  Mug
      a18  18.00     49  Mug
      a19  19.00     49  Mug
      a20  20.00     49  Mug

    """

  expect run_tool("", input) == CommandResult { exit_code: 0, stdout }
}

test "kept entries outlast a crash of the leader" with scenarios {
  input = """
    {fixed_settings(budget: 120, chunk: 50)}
    crash 3
    {mugs}
    wait 1s
    restart 3
    wait until 3 has 30%
    disconnect 3
    {sales(11)}
    wait 1s
    crash 1
    wait 1m
    reconnect 3
    restart 1
    """

  stdout = """
    Ended at 0d 00:01:03.036
    Writes: 31 made, 31 confirmed
    Messages: 112 sent, 0 lost, 0 repeated

    Transfer 1: snapshot at 16 (16 records, 352 bytes) to node 3
      0d 00:00:01.343  started, as entry 1 was trimmed
      0d 00:00:01.393  node 3 disconnected
      0d 00:00:02.756  node 1 crashed
      0d 00:01:02.776  resumed with 6 records already saved
      0d 00:01:02.866  installed
      sent 352 bytes in 8 chunks, resumed 1 time

    Space in bytes, with a budget of 120 for each log
      node  entries  log  peak log  snapshot  at  taken  installed  disk  peak disk
         1        6  114       120       440  28      7          0   554      1,472
         2        6  114       120       440  28      7          0   554      1,000
         3        6  114       120       440  27      3          1   554        994

    Catalog of nodes 1, 2, 3: 20 products at position 31

    """

  expect run_tool("--brief", input) == CommandResult { exit_code: 0, stdout }
}

test "an entry that's kept for two followers is counted once" with scenarios {
  input = """
    {fixed_settings(budget: 120, chunk: 50)}
    nodes 5
    crash 4
    crash 5
    {mugs}
    wait 1s
    restart 4
    restart 5
    wait until 5 has 30%
    crash 4
    crash 5
    {sales(12)}
    """

  stdout = """
    Ended at 0d 00:00:01.813
    Writes: 32 made, 32 confirmed
    Messages: 168 sent, 0 lost, 0 repeated

    Transfer 1: snapshot at 16 (16 records, 352 bytes) to node 4
      0d 00:00:01.343  started, as entry 1 was trimmed
      0d 00:00:01.393  node 4 crashed
      unfinished at the end of the run
      sent 132 bytes in 3 chunks, resumed 0 times

    Transfer 2: snapshot at 16 (16 records, 352 bytes) to node 5
      0d 00:00:01.343  started, as entry 1 was trimmed
      0d 00:00:01.393  node 5 crashed
      unfinished at the end of the run
      sent 132 bytes in 3 chunks, resumed 0 times

    Space in bytes, with a budget of 120 for each log
      node  entries  log  peak log  snapshot  at  taken  installed   disk  peak disk
         1        6  114       120       440  28      7          0  1,108      1,472
         2        6  114       120       440  28      7          0    554      1,000
         3        6  114       120       440  28      7          0    554      1,000
         4        0    0         0         0   0      0          0    132        132
         5        0    0         0         0   0      0          0    132        132

    Catalog of nodes 1, 2, 3: 20 products at position 32

    Catalog of nodes 4 (down), 5 (down): 0 products at position 0, 32 writes behind

    """

  expect run_tool("--brief", input) == CommandResult { exit_code: 1, stdout }
}

test "past the limit on kept entries, a transfer finishes and a newer one follows" with scenarios {
  input = """
    {fixed_settings(budget: 120, chunk: 50)}
    crash 3
    {mugs}
    wait 1s
    restart 3
    wait until 3 has 30%
    crash 3
    {sales(40)}
    restart 3
    """

  stdout = """
    Ended at 0d 00:00:03.066
    Writes: 60 made, 60 confirmed
    Messages: 213 sent, 0 lost, 0 repeated

    Transfer 1: snapshot at 16 (16 records, 352 bytes) to node 3
      0d 00:00:01.343  started, as entry 1 was trimmed
      0d 00:00:01.393  node 3 crashed
      0d 00:00:02.726  resumed with 6 records already saved
      0d 00:00:02.816  installed
      sent 352 bytes in 8 chunks, resumed 1 time

    Transfer 2: snapshot at 56 (20 records, 440 bytes) to node 3
      0d 00:00:02.826  started, as entry 17 was trimmed
      0d 00:00:03.016  installed
      sent 440 bytes in 10 chunks, resumed 0 times

    Space in bytes, with a budget of 120 for each log
      node  entries  log  peak log  snapshot  at  taken  installed  disk  peak disk
         1        6  114       120       440  56     13          0   554      1,738
         2        6  114       120       440  56     14          0   554      1,000
         3        4   76        76       440  56      0          2   516        792

    Catalog of nodes 1, 2, 3: 20 products at position 60

    """

  expect run_tool("--brief", input) == CommandResult { exit_code: 0, stdout }
}

test "kept entries go when the follower has been silent for the patience" with scenarios {
  input = """
    {fixed_settings(budget: 120, chunk: 50)}
    patience 1m
    crash 3
    {mugs}
    wait 1s
    restart 3
    wait until 3 has 100%
    crash 3
    {sales(12)}
    wait 5m
    """

  stdout = """
    Ended at 0d 00:05:01.889
    Writes: 32 made, 32 confirmed
    Messages: 127 sent, 0 lost, 0 repeated

    Transfer 1: snapshot at 16 (16 records, 352 bytes) to node 3
      0d 00:00:01.343  started, as entry 1 was trimmed
      0d 00:00:01.493  installed
      sent 352 bytes in 8 chunks, resumed 0 times

    Space in bytes, with a budget of 120 for each log
      node  entries  log  peak log  snapshot  at  taken  installed  disk  peak disk
         1        6  114       120       440  28      7          0   554      1,472
         2        6  114       120       440  28      7          0   554      1,000
         3        0    0         0       352  16      0          1   352        352

    Catalog of nodes 1, 2: 20 products at position 32

    Catalog of node 3 (down): 16 products at position 16, 16 writes behind

    """

  expect run_tool("--brief", input) == CommandResult { exit_code: 1, stdout }
}

test "a follower that's back within the patience gets the kept entries" with scenarios {
  input = """
    {fixed_settings(budget: 120, chunk: 50)}
    patience 1m
    crash 3
    {mugs}
    wait 1s
    restart 3
    wait until 3 has 100%
    crash 3
    {sales(12)}
    wait 20s
    restart 3
    """

  stdout = """
    Ended at 0d 00:00:22.394
    Writes: 32 made, 32 confirmed
    Messages: 117 sent, 0 lost, 0 repeated

    Transfer 1: snapshot at 16 (16 records, 352 bytes) to node 3
      0d 00:00:01.343  started, as entry 1 was trimmed
      0d 00:00:01.493  installed
      sent 352 bytes in 8 chunks, resumed 0 times

    Space in bytes, with a budget of 120 for each log
      node  entries  log  peak log  snapshot  at  taken  installed  disk  peak disk
         1        6  114       120       440  28      7          0   554      1,472
         2        6  114       120       440  28      7          0   554      1,000
         3        6  114       120       440  31      4          1   554        994

    Catalog of nodes 1, 2, 3: 20 products at position 32

    """

  expect run_tool("--brief", input) == CommandResult { exit_code: 0, stdout }
}

type Budget = Int where 200 <= it <= 1000
type ChunkBytes = Int where 300 <= it <= 600
type Products = Int where 150 <= it <= 300
type Seconds = Int where 1 <= it <= 5

// A message has room for several times the writes of one round trip, so entries can catch up.
test "one snapshot brings a straggler back while the writes go on" (
  seed: Int,
  budget: Budget,
  chunk: ChunkBytes,
  products: Products,
  absence: Seconds,
  has_crashed: Bool,
) {
  (leave, come_back) = if has_crashed { ("crash", "restart") } else { ("disconnect", "reconnect") }
  cluster = play(
    """
      budget {budget}
      chunk {chunk}
      traffic 1000 writes to {products} products over 20s
      wait 6s
      {leave} 3
      wait {absence}s
      {come_back} 3
      wait 8s
      crash 3
      """,
    seed,
  )

  // It's stopped at 14 seconds plus its absence, and should have all but the last half second.
  expect cluster.replica(3).disk.confirmed >= (14 + absence) * 50 - 25
  expect cluster.replica(3).disk.usage.snapshots_installed <= 1
}
