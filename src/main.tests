// These tests run the real main on a simulated machine.
import server/scenarios { CommandResult, run_command }

// With a fixed delay and no traffic, the report can be worked out by hand. Each entry takes 16
// bytes and those of its texts.
const small = """
  delay 10ms 10ms
  put tea 450 12 Green tea
  put mug 1205 3 Mug
  wait 1s
  crash 3
  adjust tea -2
  remove mug
  """

fn with_tool(scene: fn()) {
  scenarios.run(main, autostart: false, files: [("small", small)], scene)
}

test "the report has the space used and each different catalog" with scenarios {
  stdout = """
    Ended at 0d 00:00:01.060
    Writes: 4 made, 4 confirmed
    Messages: 20 sent, 0 lost, 0 repeated

    Space in bytes, with a budget of 4,000 for each log
      node  entries  log  peak log  snapshot  at  taken  installed  disk  peak disk
         1        4   88        88         0   0      0          0    88         88
         2        4   88        88         0   0      0          0    88         88
         3        2   50        50         0   0      0          0    50         50

    Catalog of nodes 1, 2: 1 product at position 4
      SKU  price  stock  name
      tea   4.50     10  Green tea

    Catalog of node 3 (down): 2 products at position 2, 2 writes behind
      SKU  price  stock  name
      mug  12.05      3  Mug
      tea   4.50     12  Green tea

    """

  with_tool(() => {
    expect run_command("small") == CommandResult { exit_code: 1, stdout }
  })
}

test "a run in which every node catches up exits with 0" with scenarios {
  with_tool(() => {
    result = run_command("--brief", input: "{small}\nrestart 3")
    expect result.exit_code == 0
    expect result.stdout.ends_with("\nCatalog of nodes 1, 2, 3: 1 product at position 4\n")
    expect run_command("", input: "").exit_code == 0
  })
}

test "the seed decides the run" with scenarios {
  input = "loss 20%\ntraffic 50 writes to 9 products over 5s"
  with_tool(() => {
    expect run_command("--seed 7", input: input) == run_command("--seed 7", input: input)
    expect run_command("--seed 7", input: input) != run_command("--seed 8", input: input)
  })
}

test "a scenario that can't be read or played exits with 2" with scenarios {
  with_tool(() => {
    expect run_command("x")
      == CommandResult { exit_code: 2, stderr: "catchup: \"x\": no such file or folder\n" }
    expect run_command("", input: "\njump")
      == CommandResult { exit_code: 2, stderr: "catchup: line 2: there's no command 'jump'\n" }
  })
}
