// These tests run the real main on a simulated machine.
import server/scenarios { CommandResult, run_command, write_file }

// With a fixed delay and no traffic, the report can be worked out by hand. Each entry takes 16
// bytes and those of its texts.
const small = """
  delay 10ms 10ms
  put tea 450 12 Green tea
  put mug 1205 3 Mug
  wait 1s
  crash 3
  adjust tea -2
  remove mug
  """

fn with_tool(scene: fn()) {
  scenarios.run(main, autostart: false, files: [("small", small)], scene)
}

test "the report has the space used and each different catalog" with scenarios {
  stdout = """
    Ended at 0d 00:00:01.060
    Writes: 4 made, 4 confirmed
    Messages: 20 sent, 0 lost, 0 repeated

    No snapshot was sent.

    Space in bytes, with a budget of 4,000 for each log
      node  entries  log  peak log  snapshot  at  taken  installed  disk  peak disk
         1        4   88        88         0   0      0          0    88         88
         2        4   88        88         0   0      0          0    88         88
         3        2   50        50         0   0      0          0    50         50

    Catalog of nodes 1, 2: 1 product at position 4
      SKU  price  stock  name
      tea   4.50     10  Green tea

    Catalog of node 3 (down): 2 products at position 2, 2 writes behind
      SKU  price  stock  name
      mug  12.05      3  Mug
      tea   4.50     12  Green tea

    """

  with_tool(() => {
    expect run_command("small") == CommandResult { exit_code: 1, stdout }
  })
}

test "a run in which every node catches up exits with 0" with scenarios {
  with_tool(() => {
    result = run_command("--brief", input: "{small}\nrestart 3")
    expect result.exit_code == 0
    expect result.stdout.ends_with("\nCatalog of nodes 1, 2, 3: 1 product at position 4\n")
    expect run_command("", input: "").exit_code == 0
  })
}

test "a write that every node has saved, but none has applied, doesn't count" with scenarios {
  input = "delay 10ms 10ms\nwait 1s\nremove tea\nwait 10ms\ncrash 1"
  with_tool(() => {
    result = run_command("", input: input)
    expect result.exit_code == 1 and result.stdout.contains("Writes: 1 made, 0 confirmed\n")
    expect result.stdout.ends_with(
      "nodes 1 (down), 2, 3: 0 products at position 0, 1 write behind\n"
    )
  })
}

test "catalogs at different positions are listed apart, even if their records agree"
    with scenarios {
  catalogs = """
    Catalog of nodes 1, 2: 0 products at position 1

    Catalog of node 3 (disconnected): 0 products at position 0, 1 write behind

    """

  with_tool(() => {
    expect run_command("", input: "disconnect 3\nremove tea").stdout.ends_with(catalogs)
  })
}

test "the seed decides the run" with scenarios {
  input = "loss 20%\ntraffic 50 writes to 9 products over 5s"
  with_tool(() => {
    expect run_command("--seed 7", input: input) == run_command("--seed 7", input: input)
    expect run_command("--seed 7", input: input) != run_command("--seed 8", input: input)
  })
}

test "a scenario that can't be read or played exits with 2" with scenarios {
  with_tool(() => {
    expect run_command("x")
      == CommandResult { exit_code: 2, stderr: "catchup: \"x\": no such file or folder\n" }
    expect run_command("", input: "\njump")
      == CommandResult { exit_code: 2, stderr: "catchup: line 2: there's no command 'jump'\n" }
  })
}

const straggler: [u8] = embed "../examples/straggler.txt"
const choices: [u8] = embed "../examples/choices.txt"
const overtaken: [u8] = embed "../examples/overtaken.txt"

test "the report tells how a transfer got through crashes at both ends" with scenarios {
  // README.md shows this report.
  stdout = """
    Ended at 3d 23:58:51.051
    Writes: 5,000 made, 5,000 confirmed
    Messages: 56,643 sent, 5,712 lost, 2,603 repeated

    Transfer 1: snapshot at 3,785 (17 records, 600 bytes) to node 3
      3d 01:00:13.852  started, as entry 54 was trimmed
      3d 01:00:13.996  node 3 crashed
      3d 01:05:14.462  resumed with 6 records already saved
      3d 01:05:14.532  node 1 crashed
      3d 01:07:14.596  resumed with 12 records already saved
      3d 01:07:14.655  installed
      sent 671 bytes in 10 chunks, resumed 3 times

    Space in bytes, with a budget of 2,000 for each log
      node  entries    log  peak log  snapshot     at  taken  installed   disk  peak disk
         1       63  1,968     2,000       775  4,973    150          0  2,743      3,646
         2       63  1,968     2,000       775  4,973    150          0  2,743      3,646
         3       63  1,968     2,000       775  4,973     37          1  2,743      3,611

    Catalog of nodes 1, 2, 3: 24 products at position 5,000

    """

  with_tool(() => {
    write_file("straggler", straggler)
    expect run_command("straggler --brief") == CommandResult { exit_code: 0, stdout }
  })
}

test "the report tells why each snapshot was sent" with scenarios {
  with_tool(() => {
    write_file("choices", choices)
    stdout = run_command("choices").stdout
    expect stdout.contains("to node 5\n  0d 03:23:00.467  started, as entry 1 was trimmed\n")
    expect stdout.contains("to node 6\n  0d 03:23:00.481  started, as the entries would take 2,346")
    expect not stdout.contains("to node 7")
  })
}

test "the report tells of a transfer that entries overtook" with scenarios {
  story = """
    Transfer 1: snapshot at 10 (10 records, 200 bytes) to node 3
      0d 00:00:01.061  started, as entry 1 was trimmed
      0d 00:00:01.081  dropped, as entries got there first
      sent 200 bytes in 1 chunk, resumed 0 times
    """

  with_tool(() => {
    write_file("overtaken", overtaken)
    result = run_command("overtaken")
    expect result.exit_code == 0 and result.stdout.contains(story)
  })
}

test "the report tells of transfers that didn't finish" with scenarios {
  cut_off = """
    crash 3
    traffic 300 writes to 99 products over 0s
    wait 1m
    restart 3
    wait until 3 has 1%
    disconnect 3
    """

  with_tool(() => {
    expect run_command("", input: cut_off).stdout
      .contains("node 3 disconnected\n  unfinished at the end of the run\n")
    expect run_command("", input: "{cut_off}\ntraffic 300 writes to 99 products over 2h").stdout
      .contains("abandoned, as the node was silent and there's a newer snapshot\n")
  })
}
