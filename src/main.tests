// These tests run the real main on a simulated machine.
import server/scenarios { CommandResult, run_command }
import ./playing { fixed_settings, toys }

// With a fixed delay and no traffic, the report can be worked out by hand. Each entry takes 16
// bytes and those of its texts.
const small = """
  delay 10ms 10ms
  put tea 450 12 Green tea
  put mug 1205 3 Mug
  wait 1s
  crash 3
  adjust tea -2
  remove mug
  """

// Runs main on a simulated machine that has just these files.
pub fn run_tool(arguments: Str, input: [u8] = [], files: [(Str, [u8])] = []) -> CommandResult {
  var result: CommandResult? = none
  scenarios.run(main, autostart: false, files: files, () => {
    result = run_command(arguments, input: input)
  })

  result else panic("the scene runs the command")
}

test "the report has the space used and each different catalog" with scenarios {
  stdout = """
    Ended at 0d 00:00:01.060
    Writes: 4 made, 4 confirmed
    Messages: 20 sent, 0 lost, 0 repeated

    No snapshot was sent.

    Space in bytes, with a budget of 4,000 for each log
      node  entries  log  peak log  snapshot  at  taken  installed  disk  peak disk
         1        4   88        88         0   0      0          0    88         88
         2        4   88        88         0   0      0          0    88         88
         3        2   50        50         0   0      0          0    50         50

    Catalog of nodes 1, 2: 1 product at position 4
      SKU  price  stock  name
      tea   4.50     10  Green tea

    Catalog of node 3 (down): 2 products at position 2, 2 writes behind
      SKU  price  stock  name
      mug  12.05      3  Mug
      tea   4.50     12  Green tea

    """

  expect run_tool("small", files: [("small", small)]) == CommandResult { exit_code: 1, stdout }
}

test "a run in which every node catches up exits with 0" with scenarios {
  result = run_tool("--brief", "{small}\nrestart 3")
  expect result.exit_code == 0
  expect result.stdout.ends_with("\nCatalog of nodes 1, 2, 3: 1 product at position 4\n")
  expect run_tool("", "").exit_code == 0
}

test "a write that every node has saved, but none has applied, doesn't count" with scenarios {
  input = "delay 10ms 10ms\nwait 1s\nremove tea\nwait 10ms\ncrash 1"
  result = run_tool("", input)
  expect result.exit_code == 1 and result.stdout.contains("Writes: 1 made, 0 confirmed\n")
  expect result.stdout.ends_with("nodes 1 (down), 2, 3: 0 products at position 0, 1 write behind\n")
}

test "catalogs at different positions are listed apart, even if their records agree"
    with scenarios {
  catalogs = """
    Catalog of nodes 1, 2: 0 products at position 1

    Catalog of node 3 (disconnected): 0 products at position 0, 1 write behind

    """

  expect run_tool("", "disconnect 3\nremove tea").stdout.ends_with(catalogs)
}

test "the seed decides the run" with scenarios {
  input = "loss 20%\ntraffic 50 writes to 9 products over 5s"
  expect run_tool("--seed 7", input) == run_tool("--seed 7", input)
  expect run_tool("--seed 7", input) != run_tool("--seed 8", input)
}

test "a scenario that can't be read or played exits with 2" with scenarios {
  expect run_tool("x")
    == CommandResult { exit_code: 2, stderr: "catchup: \"x\": no such file or folder\n" }
  expect run_tool("", "\njump")
    == CommandResult { exit_code: 2, stderr: "catchup: line 2: there's no command 'jump'\n" }
}

const straggler: [u8] = embed "../examples/straggler.txt"
const choices: [u8] = embed "../examples/choices.txt"
const overtaken: [u8] = embed "../examples/overtaken.txt"

test "the report tells how a transfer got through crashes at both ends" with scenarios {
  // README.md shows this report.
  stdout = """
    Ended at 3d 23:58:51.051
    Writes: 5,000 made, 5,000 confirmed
    Messages: 56,643 sent, 5,712 lost, 2,603 repeated

    Transfer 1: snapshot at 3,785 (17 records, 600 bytes) to node 3
      3d 01:00:13.852  started, as entry 54 was trimmed
      3d 01:00:13.996  node 3 crashed
      3d 01:05:14.462  resumed with 6 records already saved
      3d 01:05:14.532  node 1 crashed
      3d 01:07:14.596  resumed with 12 records already saved
      3d 01:07:14.655  installed
      sent 671 bytes in 10 chunks, resumed 3 times

    Space in bytes, with a budget of 2,000 for each log
      node  entries    log  peak log  snapshot     at  taken  installed   disk  peak disk
         1       63  1,968     2,000       775  4,973    150          0  2,743      3,646
         2       63  1,968     2,000       775  4,973    150          0  2,743      3,646
         3       63  1,968     2,000       775  4,973     37          1  2,743      3,611

    Catalog of nodes 1, 2, 3: 24 products at position 5,000

    """

  expect run_tool("straggler --brief", files: [("straggler", straggler)])
    == CommandResult { exit_code: 0, stdout }
}

test "the report tells why each snapshot was sent" with scenarios {
  stdout = run_tool("choices", files: [("choices", choices)]).stdout
  expect stdout.contains("to node 5\n  0d 03:23:00.467  started, as entry 1 was trimmed\n")
  expect stdout.contains("to node 6\n  0d 03:23:00.481  started, as the entries would take 2,346")
  expect not stdout.contains("to node 7")
}

test "the report tells of a transfer that entries overtook" with scenarios {
  story = """
    Transfer 1: snapshot at 10 (10 records, 200 bytes) to node 3
      0d 00:00:01.061  started, as entry 1 was trimmed
      0d 00:00:01.081  dropped, as entries got there first
      sent 200 bytes in 1 chunk, resumed 0 times
    """

  result = run_tool("overtaken", files: [("overtaken", overtaken)])
  expect result.exit_code == 0 and result.stdout.contains(story)
}

test "the report tells of transfers that didn't finish" with scenarios {
  cut_off = """
    crash 3
    traffic 300 writes to 99 products over 0s
    wait 1m
    restart 3
    wait until 3 has 1%
    disconnect 3
    """

  expect run_tool("", cut_off).stdout
    .contains("node 3 disconnected\n  unfinished at the end of the run\n")
  expect run_tool("", "{cut_off}\ntraffic 300 writes to 99 products over 2h").stdout
    .contains("abandoned, as the node was silent and there's a newer snapshot\n")
}

// Puts twenty products of 22 bytes. With a budget of 120, the leader saves a snapshot of 16 of
// them, and trims its log.
const mugs = List.filled_by(20, index => "put {mug(index)} {(index + 1) * 100} 50 Mug").join("\n")

fn mug(index: Int) -> Text { "a{(index % 20 + 1).zero_pad(2)}" }

// Sells one of each mug in turn. Each of these entries takes 19 bytes.
fn sales(count: Size) -> Text {
  List.filled_by(count, index => "adjust {mug(index)} -1\nwait 33ms").join("\n")
}

test "a straggler gets one snapshot and then entries, while the writes go on" with scenarios {
  input = """
    {fixed_settings(budget: 120, chunk: 50)}
    crash 3
    {mugs}
    wait 1s
    restart 3
    wait until 3 has 10%
    {sales(30)}
    """

  stdout = """
    Ended at 0d 00:00:02.363
    Writes: 50 made, 50 confirmed
    Messages: 234 sent, 0 lost, 0 repeated

    Transfer 1: snapshot at 16 (16 records, 352 bytes) to node 3
      0d 00:00:01.343  started, as entry 1 was trimmed
      0d 00:00:01.493  installed
      sent 352 bytes in 8 chunks, resumed 0 times

    Space in bytes, with a budget of 120 for each log
      node  entries  log  peak log  snapshot  at  taken  installed  disk  peak disk
         1        6  114       120       440  48     12          0   554      1,396
         2        6  114       120       440  48     12          0   554      1,000
         3        6  114       120       440  47      8          1   554        994

    Catalog of nodes 1, 2, 3: 20 products at position 50
      SKU  price  stock  name
      a01   1.00     48  Mug
      a02   2.00     48  Mug
      a03   3.00     48  Mug
      a04   4.00     48  Mug
      a05   5.00     48  Mug
      a06   6.00     48  Mug
      a07   7.00     48  Mug
      a08   8.00     48  Mug
      a09   9.00     48  Mug
      a10  10.00     48  Mug
      a11  11.00     49  Mug
      a12  12.00     49  Mug
      a13  13.00     49  Mug
      a14  14.00     49  Mug
      a15  15.00     49  Mug
      a16  16.00     49  Mug
      a17  17.00     49  Mug
      a18  18.00     49  Mug
      a19  19.00     49  Mug
      a20  20.00     49  Mug

    """

  expect run_tool("", input) == CommandResult { exit_code: 0, stdout }
}

test "kept entries outlast a crash of the leader" with scenarios {
  input = """
    {fixed_settings(budget: 120, chunk: 50)}
    crash 3
    {mugs}
    wait 1s
    restart 3
    wait until 3 has 30%
    disconnect 3
    {sales(11)}
    wait 1s
    crash 1
    wait 1m
    reconnect 3
    restart 1
    """

  stdout = """
    Ended at 0d 00:01:03.036
    Writes: 31 made, 31 confirmed
    Messages: 112 sent, 0 lost, 0 repeated

    Transfer 1: snapshot at 16 (16 records, 352 bytes) to node 3
      0d 00:00:01.343  started, as entry 1 was trimmed
      0d 00:00:01.393  node 3 disconnected
      0d 00:00:02.756  node 1 crashed
      0d 00:01:02.776  resumed with 6 records already saved
      0d 00:01:02.866  installed
      sent 352 bytes in 8 chunks, resumed 1 time

    Space in bytes, with a budget of 120 for each log
      node  entries  log  peak log  snapshot  at  taken  installed  disk  peak disk
         1        6  114       120       440  28      7          0   554      1,472
         2        6  114       120       440  28      7          0   554      1,000
         3        6  114       120       440  27      3          1   554        994

    Catalog of nodes 1, 2, 3: 20 products at position 31

    """

  expect run_tool("--brief", input) == CommandResult { exit_code: 0, stdout }
}

test "an entry that's kept for two followers is counted once" with scenarios {
  input = """
    {fixed_settings(budget: 120, chunk: 50)}
    nodes 5
    crash 4
    crash 5
    {mugs}
    wait 1s
    restart 4
    restart 5
    wait until 5 has 30%
    crash 4
    crash 5
    {sales(12)}
    """

  stdout = """
    Ended at 0d 00:00:01.813
    Writes: 32 made, 32 confirmed
    Messages: 168 sent, 0 lost, 0 repeated

    Transfer 1: snapshot at 16 (16 records, 352 bytes) to node 4
      0d 00:00:01.343  started, as entry 1 was trimmed
      0d 00:00:01.393  node 4 crashed
      unfinished at the end of the run
      sent 132 bytes in 3 chunks, resumed 0 times

    Transfer 2: snapshot at 16 (16 records, 352 bytes) to node 5
      0d 00:00:01.343  started, as entry 1 was trimmed
      0d 00:00:01.393  node 5 crashed
      unfinished at the end of the run
      sent 132 bytes in 3 chunks, resumed 0 times

    Space in bytes, with a budget of 120 for each log
      node  entries  log  peak log  snapshot  at  taken  installed   disk  peak disk
         1        6  114       120       440  28      7          0  1,108      1,472
         2        6  114       120       440  28      7          0    554      1,000
         3        6  114       120       440  28      7          0    554      1,000
         4        0    0         0         0   0      0          0    132        132
         5        0    0         0         0   0      0          0    132        132

    Catalog of nodes 1, 2, 3: 20 products at position 32

    Catalog of nodes 4 (down), 5 (down): 0 products at position 0, 32 writes behind

    """

  expect run_tool("--brief", input) == CommandResult { exit_code: 1, stdout }
}

test "past the limit on kept entries, a transfer finishes and a newer one follows" with scenarios {
  input = """
    {fixed_settings(budget: 120, chunk: 50)}
    crash 3
    {mugs}
    wait 1s
    restart 3
    wait until 3 has 30%
    crash 3
    {sales(40)}
    restart 3
    """

  stdout = """
    Ended at 0d 00:00:03.066
    Writes: 60 made, 60 confirmed
    Messages: 213 sent, 0 lost, 0 repeated

    Transfer 1: snapshot at 16 (16 records, 352 bytes) to node 3
      0d 00:00:01.343  started, as entry 1 was trimmed
      0d 00:00:01.393  node 3 crashed
      0d 00:00:02.726  resumed with 6 records already saved
      0d 00:00:02.816  installed
      sent 352 bytes in 8 chunks, resumed 1 time

    Transfer 2: snapshot at 56 (20 records, 440 bytes) to node 3
      0d 00:00:02.826  started, as entry 17 was trimmed
      0d 00:00:03.016  installed
      sent 440 bytes in 10 chunks, resumed 0 times

    Space in bytes, with a budget of 120 for each log
      node  entries  log  peak log  snapshot  at  taken  installed  disk  peak disk
         1        6  114       120       440  56     13          0   554      1,738
         2        6  114       120       440  56     14          0   554      1,000
         3        4   76        76       440  56      0          2   516        792

    Catalog of nodes 1, 2, 3: 20 products at position 60

    """

  expect run_tool("--brief", input) == CommandResult { exit_code: 0, stdout }
}

test "kept entries go when the follower has been silent for the patience" with scenarios {
  input = """
    {fixed_settings(budget: 120, chunk: 50)}
    patience 1m
    crash 3
    {mugs}
    wait 1s
    restart 3
    wait until 3 has 100%
    crash 3
    {sales(12)}
    wait 5m
    """

  stdout = """
    Ended at 0d 00:05:01.889
    Writes: 32 made, 32 confirmed
    Messages: 127 sent, 0 lost, 0 repeated

    Transfer 1: snapshot at 16 (16 records, 352 bytes) to node 3
      0d 00:00:01.343  started, as entry 1 was trimmed
      0d 00:00:01.493  installed
      sent 352 bytes in 8 chunks, resumed 0 times

    Space in bytes, with a budget of 120 for each log
      node  entries  log  peak log  snapshot  at  taken  installed  disk  peak disk
         1        6  114       120       440  28      7          0   554      1,472
         2        6  114       120       440  28      7          0   554      1,000
         3        0    0         0       352  16      0          1   352        352

    Catalog of nodes 1, 2: 20 products at position 32

    Catalog of node 3 (down): 16 products at position 16, 16 writes behind

    """

  expect run_tool("--brief", input) == CommandResult { exit_code: 1, stdout }
}

test "a follower that's back within the patience gets the kept entries" with scenarios {
  input = """
    {fixed_settings(budget: 120, chunk: 50)}
    patience 1m
    crash 3
    {mugs}
    wait 1s
    restart 3
    wait until 3 has 100%
    crash 3
    {sales(12)}
    wait 20s
    restart 3
    """

  stdout = """
    Ended at 0d 00:00:22.394
    Writes: 32 made, 32 confirmed
    Messages: 117 sent, 0 lost, 0 repeated

    Transfer 1: snapshot at 16 (16 records, 352 bytes) to node 3
      0d 00:00:01.343  started, as entry 1 was trimmed
      0d 00:00:01.493  installed
      sent 352 bytes in 8 chunks, resumed 0 times

    Space in bytes, with a budget of 120 for each log
      node  entries  log  peak log  snapshot  at  taken  installed  disk  peak disk
         1        6  114       120       440  28      7          0   554      1,472
         2        6  114       120       440  28      7          0   554      1,000
         3        6  114       120       440  31      4          1   554        994

    Catalog of nodes 1, 2, 3: 20 products at position 32

    """

  expect run_tool("--brief", input) == CommandResult { exit_code: 0, stdout }
}

// Node 3 leaves with 60% of a snapshot, and stays away until that transfer is abandoned.
const abandoned_transfer = """
  {fixed_settings(budget: 120, chunk: 50)}
  crash 3
  {mugs}
  wait 1s
  restart 3
  wait until 3 has 60%
  crash 3
  {sales(8)}
  wait 2d
  """

test "a wait doesn't count the chunks of an abandoned transfer" with scenarios {
  input = "{abandoned_transfer}\nrestart 3\nwait until 3 has 30%\ncrash 3\nwait 1m\nrestart 3"
  stdout = """
    Ended at 2d 00:01:03.145
    Writes: 28 made, 28 confirmed
    Messages: 17,398 sent, 0 lost, 0 repeated

    Transfer 1: snapshot at 16 (16 records, 352 bytes) to node 3
      0d 00:00:01.343  started, as entry 1 was trimmed
      0d 00:00:01.433  node 3 crashed
      0d 01:00:02.154  abandoned, as the node was silent and there's a newer snapshot
      sent 220 bytes in 5 chunks, resumed 0 times

    Transfer 2: snapshot at 24 (20 records, 440 bytes) to node 3
      2d 00:00:02.174  started, as entry 1 was trimmed
      2d 00:00:02.224  node 3 crashed
      2d 00:01:02.965  resumed with 6 records already saved
      2d 00:01:03.095  installed
      sent 440 bytes in 10 chunks, resumed 1 time

    Space in bytes, with a budget of 120 for each log
      node  entries  log  peak log  snapshot  at  taken  installed  disk  peak disk
         1        6  114       120       440  24      6          0   554      1,396
         2        6  114       120       440  24      6          0   554      1,000
         3        4   76        76       440  24      0          1   516        516

    Catalog of nodes 1, 2, 3: 20 products at position 28

    """

  expect run_tool("--brief", input) == CommandResult { exit_code: 0, stdout }
}

test "a wait for a node that has only abandoned chunks is an error" with scenarios {
  stderr = "catchup: line 46: everything has settled, and the node isn't receiving a snapshot\n"
  expect run_tool("--brief", "{abandoned_transfer}\nwait until 3 has 30%")
    == CommandResult { exit_code: 2, stderr }
}

test "a transfer that follows an abandoned one sends its own snapshot, though a newer one is saved"
    with scenarios {
  input = """
    {fixed_settings(budget: 200, chunk: 20)}
    patience 0s
    crash 3
    put a 100 1 Toy
    put b 200 2 Mug
    put c 300 3 Rug
    put d 400 4 Tea
    wait 1s
    compact 1
    restart 3
    wait until 3 has 50%
    disconnect 3
    remove a
    adjust d 5
    wait 1s
    compact 1
    wait 5s
    reconnect 3
    wait until 3 has 30%
    remove c
    adjust d 1
    wait 25ms
    compact 1
    """

  stdout = """
    Ended at 0d 00:00:12.214
    Writes: 8 made, 8 confirmed
    Messages: 56 sent, 0 lost, 0 repeated

    Transfer 1: snapshot at 4 (4 records, 80 bytes) to node 3
      0d 00:00:01.343  started, as entry 1 was trimmed
      0d 00:00:01.373  node 3 disconnected
      0d 00:00:02.686  abandoned, as the node was silent and there's a newer snapshot
      sent 40 bytes in 2 chunks, resumed 0 times

    Transfer 2: snapshot at 6 (3 records, 60 bytes) to node 3
      0d 00:00:12.114  started, as entry 1 was trimmed
      0d 00:00:12.164  installed
      sent 60 bytes in 3 chunks, resumed 0 times

    Space in bytes, with a budget of 200 for each log
      node  entries  log  peak log  snapshot  at  taken  installed  disk  peak disk
         1        1   17        80        40   7      3          0    57        174
         2        8  148       148        60   6      1          0   208        208
         3        2   34        34        60   6      0          1    94         94

    Catalog of nodes 1, 2, 3: 2 products at position 8
      SKU  price  stock  name
      b     2.00      2  Mug
      d     4.00     10  Tea

    """

  expect run_tool("", input) == CommandResult { exit_code: 0, stdout }
}

test "restarted nodes have their snapshots and the confirmed entries after them" with scenarios {
  input = """
    {fixed_settings(budget: 200, chunk: 20)}
    put a 100 1 Toy
    put b 200 2 Mug
    wait 1s
    compact 2
    adjust a 5
    remove b
    wait 1s
    restart 2
    restart 1
    wait 1s
    restart 2
    adjust a 10
    wait 15ms
    crash 1
    restart 2
    """

  stdout = """
    Ended at 0d 00:00:03.015
    Writes: 5 made, 4 confirmed
    Messages: 36 sent, 0 lost, 0 repeated

    No snapshot was sent.

    Space in bytes, with a budget of 200 for each log
      node  entries  log  peak log  snapshot  at  taken  installed  disk  peak disk
         1        5   91        91         0   0      0          0    91         91
         2        3   51        51        40   2      1          0    91         91
         3        5   91        91         0   0      0          0    91         91

    Catalog of nodes 1 (down), 2, 3: 1 product at position 4, 1 write behind
      SKU  price  stock  name
      a     1.00      6  Toy

    """

  expect run_tool("", input) == CommandResult { exit_code: 1, stdout }
}
