import server/scenarios { CommandResult }
import ./main { run_tool }
import ./playing { fixed_settings }
import ./traffic { Schedule }

const every_kind_of_line = """
  # Comments and blank lines are skipped.

  nodes 5
  budget 900
  chunk 80
  delay 2ms 1s
  patience 2h
  put tea-1 450 12 Green  tea #1
  adjust tea-1 -3
  remove tea-1
  traffic 100 writes to 20 products over 3d
  wait 1m30s
  wait until 5 has 40%
  crash 2
  crash 1 after 7 saves
  restart 2
  disconnect 3
  reconnect 3
  join 6
  wait until 6 is a member
  retire 2
  compact 6
  loss 99%
  repeat 100%
  """

test "every kind of line is read" {
  scenario = parse(every_kind_of_line)
  delay = Delay { shortest: 2ms, longest: 1s }
  expect scenario.settings
    == Settings { node_count: 5, budget: 900, message_bytes: 80, delay, patience: 2h }
  expect scenario.lines[0].number == 8
  expect scenario.lines.map(line => line.command) == [
    :write(:put("tea-1", Product { name: "Green tea #1", cents: 450, stock: 12 })),
    :write(:adjust("tea-1", -3)),
    :write(:remove("tea-1")),
    :traffic(Traffic { writes: 100, products: 20, duration: 72h }),
    :wait(90s),
    :wait_for_transfer(5, 40),
    :crash(2),
    :crash_after(1, 7),
    :restart(2),
    :set_connected(3, false),
    :set_connected(3, true),
    :join,
    :wait_for_member(6),
    :retire(2),
    :compact(6),
    :set_loss(99),
    :set_repeats(100),
  ]
}

test "a name is the rest of its line, with single spaces" with scenarios {
  input = "delay 10ms 10ms\nput a 1 1 Green \t tea # note\n"

  stdout = """
    Ended at 0d 00:00:00.060
    Writes: 1 made, 1 confirmed
    Messages: 12 sent, 0 lost, 0 repeated

    No snapshot was sent.

    Space in bytes, with a budget of 4,000 for each log
      node  entries  log  peak log  snapshot  at  taken  installed  disk  peak disk
         1        1   33        33         0   0      0          0    33         33
         2        1   33        33         0   0      0          0    33         33
         3        1   33        33         0   0      0          0    33         33

    Catalog of nodes 1, 2, 3: 1 product at position 1
      SKU  price  stock  name
      a     0.01      1  Green tea # note

    """

  expect run_tool("", input) == CommandResult { exit_code: 0, stdout }
}

fn complaint(text: Str) -> Text {
  _ = parse(text) catch e { return "{e.line_number}: {e.message}" }
  "none"
}

test complaint {
  "jump 2"                => "1: there's no command 'jump'"
  "\nwait"                => "2: expected 'wait DURATION' or 'wait until NODE has PERCENT' or 'wait until NODE is a member'"
  "put tea 450 12"        => "1: expected 'put SKU CENTS STOCK NAME'"
  "put tea -1 12 Tea"     => "1: expected a number from 0 to 4294967295, but found '-1'"
  "wait 1s\nnodes 5"      => "2: settings have to come before the first command"
  "nodes 0"               => "1: expected a number from 1 to 65535, but found '0'"
  "crash 4"               => "1: expected a number from 1 to 3, but found '4'"
  "wait until 1 has 5%"   => "1: the leader never receives a snapshot"
  "loss 100%"             => "1: expected 0% to 99%, but found '100%'"
  "wait -1s"              => "1: expected whole milliseconds, as in 250ms, 90s or 3d, but found '-1s'"
  "wait 5us"              => "1: expected whole milliseconds, as in 250ms, 90s or 3d, but found '5us'"
  "delay 0ms 5ms"         => "1: a delay is at least 1ms, and the shortest comes first"
  "delay 9ms 5ms"         => "1: a delay is at least 1ms, and the shortest comes first"
  "budget 37\nremove tea" => "2: a write of 19 bytes needs a budget of at least 38"
  "budget 38\nremove tea" => "none"
}

expect complaint("budget 73\ntraffic 1 writes to 9 products over 1s")
  == "2: a write of 37 bytes needs a budget of at least 74"

test "a setting is refused after a command, under its own line number" with scenarios {
  stderr = "catchup: line 3: settings have to come before the first command\n"
  expect run_tool("", "put a 100 1 Toy\n\nbudget 200\n") == CommandResult { exit_code: 2, stderr }
}

test "a node joins with the next number, and can't be named before that" {
  expect complaint("join 4\njoin 5\ncrash 5") == "none"
  expect complaint("nodes 65534\njoin 65535") == "none"
  expect complaint("crash 4\njoin 4") == "1: expected a number from 1 to 3, but found '4'"
  expect complaint("nodes 65535\njoin 65536") == "2: every node number up to 65535 has been used"

  number = each("1", "4", "6", "-5", "five")
  expect complaint("join 4\njoin {number}")
    == "2: expected 5, the next unused node number, but found '{number}'"
}

test "a retired node's number isn't used again" with scenarios {
  stderr = "catchup: line 3: expected 5, the next unused node number, but found '4'\n"
  expect run_tool("--brief", "join 4\nretire 4\njoin 4\n") == CommandResult { exit_code: 2, stderr }
}

test "any node but the leader may be asked to retire, once" {
  expect complaint("join 4\nretire 4\nretire 3\nretire 2\nrestart 4") == "none"
  expect complaint("retire 1") == "1: the leader can't retire"
  expect complaint("retire 4") == "1: expected a number from 1 to 3, but found '4'"
  expect complaint("retire 3\nretire 3") == "2: node 3 has already been asked to retire"
}

test "a compact names one node that has been started" {
  expect complaint("join 4\nretire 3\ncompact 1\ncompact 3\ncompact 4") == "none"
  expect complaint(each("compact", "compact 1 2")) == "1: expected 'compact NODE'"

  node = each("0", "4", "all")
  expect complaint("compact {node}\njoin 4")
    == "1: expected a number from 1 to 3, but found '{node}'"
}

test "a node can't compact before it has joined" with scenarios {
  stderr = "catchup: line 2: expected a number from 1 to 3, but found '4'\n"
  expect run_tool("", "put a 100 1 Toy\ncompact 4\njoin 4\n")
    == CommandResult { exit_code: 2, stderr }
}

test "lines may end in a bare carriage return" with scenarios {
  input = "# Two products\rdelay 10ms 10ms\rput a 1 1 x\rput b 2 2 y\rcrash 3\r"

  stdout = """
    Ended at 0d 00:00:00.060
    Writes: 2 made, 2 confirmed
    Messages: 8 sent, 0 lost, 0 repeated

    No snapshot was sent.

    Space in bytes, with a budget of 4,000 for each log
      node  entries  log  peak log  snapshot  at  taken  installed  disk  peak disk
         1        2   36        36         0   0      0          0    36         36
         2        2   36        36         0   0      0          0    36         36
         3        0    0         0         0   0      0          0     0          0

    Catalog of nodes 1, 2: 2 products at position 2
      SKU  price  stock  name
      a     0.01      1  x
      b     0.02      2  y

    Catalog of node 3 (down): 0 products at position 0, 2 writes behind

    """

  expect run_tool("", input) == CommandResult { exit_code: 1, stdout }
}

test "an error counts the lines however each of them ends" with scenarios {
  expect run_tool("", "put a 1 1 x\r\n# note\rwait 1s\n\rfrob\r")
    == CommandResult { exit_code: 2, stderr: "catchup: line 5: there's no command 'frob'\n" }
}

table Ending | text: Str {
  lf         | "\n"
  cr         | "\r"
  crlf       | "\r\n"
}

// The last five have the characters that some other programs take to end a line.
table SampleLine | text: Str                    | is_command: Bool {
  blank          | ""                           | false
  comment        | "# crash 3"                  | false
  crash          | "crash 3"                    | true
  put            | "put a 1 1 x"                | true
  form_feed      | "put a 1 1 x\u{c}crash 3"    | true
  vertical_tab   | "put a 1 1 x\u{b}crash 3"    | true
  next_line      | "# a\u{85}crash 3"           | false
  line_separator | "put a 1 1 x\u{2028}crash 3" | true
  paragraph      | "# a\u{2029}crash 3"         | false
}

test "each line is read on its own and under its number, however the lines end" (
  lines: List<(SampleLine, Ending)>,
  has_byte_order_mark: Bool,
  has_last_ending: Bool,
) {
  var text = if has_byte_order_mark { "\u{feff}" } else { "" }, expected = List<Line>()
  for index, (line, ending) in lines {
    text += line.text

    // Straight after a carriage return, a line feed would be the rest of that ending.
    if text.ends_with("\r") and ending is :lf { text += " " }
    if has_last_ending or index < lines.size - 1 { text += ending.text }
    if line.is_command {
      [alone] = parse(line.text).lines else panic("this is one command")
      expected.push(Line { number: index + 1, command: alone.command })
    }
  }

  expect parse(text).lines == expected
}

test "traffic is played if its only product takes half the budget" with scenarios {
  input = """
    {fixed_settings(budget: 68)}
    traffic 8 writes to 1 products over 0s
    """

  stdout = """
    Ended at 0d 00:00:00.200
    Writes: 8 made, 8 confirmed
    Messages: 40 sent, 0 lost, 0 repeated

    No snapshot was sent.

    Space in bytes, with a budget of 68 for each log
      node  entries  log  peak log  snapshot  at  taken  installed  disk  peak disk
         1        2   48        68        34   6      3          0    82        126
         2        2   48        68        34   6      3          0    82        126
         3        2   48        68        34   6      3          0    82        126

    Catalog of nodes 1, 2, 3: 1 product at position 8
      SKU       price  stock  name
      sku-0001  35.30    105  Blue bench

    """

  expect run_tool("", input) == CommandResult { exit_code: 0, stdout }
}

test "traffic is refused for the largest put of one of its own products" with scenarios {
  expect run_tool("", "budget 70\ntraffic 500 writes to 1 products over 1s\n").exit_code == 0
  expect run_tool("", "budget 67\ntraffic 500 writes to 1 products over 1s\n") == CommandResult {
    exit_code: 2,
    stderr: "catchup: line 2: a write of 34 bytes needs a budget of at least 68\n",
  }
}

test "a longer SKU counts only with the names that it comes with" with scenarios {
  input = """
    budget 76
    traffic 5 writes to 10042 products over 1s
    traffic 5 writes to 10043 products over 1s
    """

  stderr = "catchup: line 3: a write of 39 bytes needs a budget of at least 78\n"
  expect run_tool("", input) == CommandResult { exit_code: 2, stderr }
}

// The size of the largest write that the traffic makes. With this many writes to so few products,
// each product is put.
fn largest_made(products: ProductCount, seed: Int) -> Int {
  var schedule = Schedule(seed), largest = 0
  schedule.start(Traffic { writes: products * 50, products, duration: 0s }, 0s)
  while schedule.take_arrived(0s) is some(write) { largest = max(largest, write.bytes()) }
  largest
}

type FewProducts = u32 where 1 <= it <= 60

test "traffic needs twice the largest write that it could make, however many it makes" (
  products: FewProducts,
  writes: u32,
  seed: Int,
) {
  largest = largest_made(products, seed)
  line = "traffic {writes} writes to {products} products over 1s"
  expect complaint("budget {largest * 2}\n{line}") == "none"
  expect complaint("budget {largest * 2 - 1}\n{line}")
    == "2: a write of {largest} bytes needs a budget of at least {largest * 2}"
}
