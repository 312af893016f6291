// These tests cover the command as a whole: its input, its seed, its report and its exit codes.
import server/scenarios { CommandResult, run_command }

// Runs main on a simulated machine that has just these files.
pub fn run_tool(arguments: Str, input: [u8] = [], files: [(Str, [u8])] = []) -> CommandResult {
  var result: CommandResult? = none
  scenarios.run(main, autostart: false, files: files, () => {
    result = run_command(arguments, input: input)
  })

  result else panic("the scene runs the command")
}

// With a fixed delay and no traffic, the report can be worked out by hand. Each entry takes 16
// bytes and those of its texts.
const small = """
  delay 10ms 10ms
  put tea 450 12 Green tea
  put mug 1205 3 Mug
  wait 1s
  crash 3
  adjust tea -2
  remove mug
  """

test "the report has the space used and each different catalog" with scenarios {
  stdout = """
    Ended at 0d 00:00:01.060
    Writes: 4 made, 4 confirmed
    Messages: 20 sent, 0 lost, 0 repeated

    No snapshot was sent.

    Space in bytes, with a budget of 4,000 for each log
      node  entries  log  peak log  snapshot  at  taken  installed  disk  peak disk
         1        4   88        88         0   0      0          0    88         88
         2        4   88        88         0   0      0          0    88         88
         3        2   50        50         0   0      0          0    50         50

    Catalog of nodes 1, 2: 1 product at position 4
      SKU  price  stock  name
      tea   4.50     10  Green tea

    Catalog of node 3 (down): 2 products at position 2, 2 writes behind
      SKU  price  stock  name
      mug  12.05      3  Mug
      tea   4.50     12  Green tea

    """

  expect run_tool("small", files: [("small", small)]) == CommandResult { exit_code: 1, stdout }
}

test "a run in which every node catches up exits with 0" with scenarios {
  result = run_tool("--brief", "{small}\nrestart 3")
  expect result.exit_code == 0
  expect result.stdout.ends_with("\nCatalog of nodes 1, 2, 3: 1 product at position 4\n")
  expect run_tool("", "").exit_code == 0
}

test "a write that every node has saved, but none has applied, doesn't count" with scenarios {
  input = "delay 10ms 10ms\nwait 1s\nremove tea\nwait 10ms\ncrash 1"
  result = run_tool("", input)
  expect result.exit_code == 1 and result.stdout.contains("Writes: 1 made, 0 confirmed\n")
  expect result.stdout.ends_with("nodes 1 (down), 2, 3: 0 products at position 0, 1 write behind\n")
}

test "catalogs at different positions are listed apart, even if their records agree"
    with scenarios {
  catalogs = """
    Catalog of nodes 1, 2: 0 products at position 1

    Catalog of node 3 (disconnected): 0 products at position 0, 1 write behind

    """

  expect run_tool("", "disconnect 3\nremove tea").stdout.ends_with(catalogs)
}

test "the seed decides the run" with scenarios {
  input = "loss 20%\ntraffic 50 writes to 9 products over 5s"
  expect run_tool("--seed 7", input) == run_tool("--seed 7", input)
  expect run_tool("--seed 7", input) != run_tool("--seed 8", input)
}

test "a scenario that can't be read or played exits with 2" with scenarios {
  expect run_tool("x")
    == CommandResult { exit_code: 2, stderr: "catchup: \"x\": no such file or folder\n" }
  expect run_tool("", "\njump")
    == CommandResult { exit_code: 2, stderr: "catchup: line 2: there's no command 'jump'\n" }
}

const readme: [u8] = embed "../README.md"
const readme_example: [u8] = embed "../examples/straggler.txt"

fn indented(text: Str) -> Text {
  text.lines().map(line => if line.is_empty() { "\n" } else { "    {line}\n" }).join("")
}

test "README.md shows its example and the report that it gives" with scenarios {
  expect readme.contains(indented(readme_example.utf8_lossy()))
  expect readme.contains(indented(run_tool("--brief", readme_example).stdout))
}
