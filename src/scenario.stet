// Reads a scenario: some settings, and then a command on each line. README.md lists them.
import time
import ./catalog { Product, Write }
import ./cluster { NodeCount, Settings }
import ./messages { NodeId, leader_id }
import ./network { Delay, LossPercent, Percent }
import ./replica { max_write_bytes }
import ./traffic { ProductCount, Traffic }

pub type Command =
  | write(Write)
  | traffic(Traffic)
  | wait(Duration)
  | wait_for_transfer(node: NodeId, percent: Percent)
  | wait_for_member(node: NodeId)
  | crash(node: NodeId)
  | crash_after(node: NodeId, saves: Size)
  | restart(node: NodeId)
  | set_connected(node: NodeId, is_connected: Bool)
  | join
  | retire(node: NodeId)
  | compact(node: NodeId)
  | set_loss(LossPercent)
  | set_repeats(Percent)

pub data Line { number: Int, command: Command }
pub data Scenario { settings: Settings = Settings {}, lines: List<Line> = [] }
pub data ScenarioError { line_number: Int, message: Text }

type Mistake { message: Text }

// The nodes that the lines so far have started, and those that they've asked to retire.
type Nodes { count: NodeCount, asked_to_retire: Set<NodeId> = Set() }

// How each line is written, for the message about one that isn't.
const forms: List<Text> = [
  "nodes COUNT",
  "budget BYTES",
  "chunk BYTES",
  "delay SHORTEST LONGEST",
  "patience DURATION",
  "put SKU CENTS STOCK NAME",
  "adjust SKU CHANGE",
  "remove SKU",
  "traffic COUNT writes to COUNT products over DURATION",
  "wait DURATION",
  "wait until NODE has PERCENT",
  "wait until NODE is a member",
  "crash NODE",
  "crash NODE after COUNT saves",
  "restart NODE",
  "disconnect NODE",
  "reconnect NODE",
  "join NODE",
  "retire NODE",
  "compact NODE",
  "loss PERCENT",
  "repeat PERCENT",
]

pub fn parse(text: Str) -> Scenario {
  var scenario = Scenario {}
  var nodes = Nodes { count: scenario.settings.node_count }

  // `lines` alone wouldn't end a line at a bare carriage return.
  unified = text.replace("\r\n", "\n").replace("\r", "\n")
  for index, line in unified.lines() {
    words = line.words().list()
    if words.is_empty() or words[0].starts_with("#") { continue }
    scenario.add_line(index + 1, words, edit nodes) catch mistake {
      fail ScenarioError { line_number: index + 1, message: mistake.message }
    }
  }

  scenario
}

fn Scenario.add_line(edit self, number: Int, words: [Str], edit nodes: Nodes) {
  if not parse_setting(edit @settings, words) {
    @lines.push(Line { number, command: parse_command(words, @settings, edit nodes) })
  } else if @lines.is_empty() {
    nodes.count = @settings.node_count
  } else {
    fail Mistake { message: "settings have to come before the first command" }
  }
}

// Returns false if the line isn't a setting.
fn parse_setting(edit settings: Settings, words: [Str]) -> Bool {
  match words {
    ["nodes", count] => settings.node_count = NodeCount(number_in(count, 1, u16.max_value()))
    ["budget", bytes] => settings.budget = parse_count(bytes, least: 1)
    ["chunk", bytes] => settings.message_bytes = parse_count(bytes, least: 1)
    ["delay", shortest, longest] => settings.delay = parse_delay(shortest, longest)
    ["patience", duration] => settings.patience = parse_duration(duration)
    else => return false
  }

  true
}

fn parse_command(words: [Str], settings: Settings, edit nodes: Nodes) -> Command {
  match words {
    ["put", sku, cents, stock, _, ..] => {
      name = words[4..].join(" ")
      product = Product { name, cents: parse_count(cents), stock: parse_count(stock) }
      write_command(:put(sku, product), settings)
    }
    ["adjust", sku, change] => {
      write_command(
        :adjust(sku, i32(number_in(change, i32.min_value(), i32.max_value()))),
        settings,
      )
    }
    ["remove", sku] => write_command(:remove(sku), settings)
    ["traffic", writes, "writes", "to", products, "products", "over", duration] => {
      traffic = Traffic {
        writes: parse_count(writes),
        products: ProductCount(parse_count(products, least: 1)),
        duration: parse_duration(duration),
      }

      check_fits(traffic.max_write_bytes(), settings)
      :traffic(traffic)
    }
    ["wait", duration] => :wait(parse_duration(duration))
    ["wait", "until", node, "has", percent] => {
      id = nodes.parse(node)
      if id == leader_id {
        fail Mistake { message: "the leader never receives a snapshot" }
      }

      :wait_for_transfer(id, parse_percent(percent, 100))
    }
    ["wait", "until", node, "is", "a", "member"] => :wait_for_member(nodes.parse(node))
    ["crash", node] => :crash(nodes.parse(node))
    ["crash", node, "after", saves, "save" | "saves"] => {
      :crash_after(nodes.parse(node), parse_count(saves))
    }
    ["restart", node] => :restart(nodes.parse(node))
    ["disconnect", node] => :set_connected(nodes.parse(node), false)
    ["reconnect", node] => :set_connected(nodes.parse(node), true)
    ["join", node] => nodes.join(node)
    ["retire", node] => nodes.retire(node)
    ["compact", node] => :compact(nodes.parse(node))
    ["loss", percent] => :set_loss(parse_percent(percent, 99))
    ["repeat", percent] => :set_repeats(parse_percent(percent, 100))
    else => fail misuse_of(words[0])
  }
}

fn misuse_of(word: Str) -> Mistake {
  known = forms.filter(form => form.starts_with("{word} "))
  if known.is_empty() { return Mistake { message: "there's no command '{word}'" } }
  Mistake { message: "expected {known.map(form => "'{form}'").join(" or ")}" }
}

fn write_command(take write: Write, settings: Settings) -> Command {
  check_fits(write.bytes(), settings)
  :write(write)
}

// A write that no log could accept would hold up all the later ones forever.
fn check_fits(write_bytes: Int, settings: Settings) {
  if write_bytes > max_write_bytes(settings.budget) {
    fail Mistake {
      message: "a write of {write_bytes} bytes needs a budget of at least {write_bytes * 2}",
    }
  }
}

fn number_in(word: Str, least: Int, most: Int) -> Int {
  if word.to_int() is some(number) and least <= number <= most { return number }
  fail Mistake { message: "expected a number from {least} to {most}, but found '{word}'" }
}

fn parse_count(word: Str, least: Int = 0) -> u32 { u32(number_in(word, least, u32.max_value())) }

fn Nodes.parse(self, word: Str) -> NodeId { number_in(word, 1, @count) }

fn Nodes.join(edit self, word: Str) -> Command {
  next = NodeCount.of(Int(@count) + 1)
    else fail Mistake { message: "every node number up to {@count} has been used" }

  if word.to_int() != Int(next) {
    fail Mistake { message: "expected {next}, the next unused node number, but found '{word}'" }
  }

  @count = next
  :join
}

fn Nodes.retire(edit self, word: Str) -> Command {
  node = @parse(word)
  if node == leader_id { fail Mistake { message: "the leader can't retire" } }
  if not @asked_to_retire.add(node) {
    fail Mistake { message: "node {node} has already been asked to retire" }
  }

  :retire(node)
}

fn parse_percent(word: Str, most: Percent) -> Percent {
  if word.strip_suffix("%")?.to_int() is some(percent) and 0 <= percent <= most { return percent }
  fail Mistake { message: "expected 0% to {most}%, but found '{word}'" }
}

fn parse_duration(word: Str) -> Duration {
  if time.parse_duration(word) is some(duration) and duration >= 0s {
    if duration == Duration.from_ms(duration.ms()) { return duration }
  }

  fail Mistake {
    message: "expected whole milliseconds, as in 250ms, 90s or 3d, but found '{word}'",
  }
}

fn parse_delay(shortest_word: Str, longest_word: Str) -> Delay {
  shortest = parse_duration(shortest_word)
  longest = parse_duration(longest_word)
  if 1ms <= shortest <= longest { return Delay { shortest, longest } }
  fail Mistake { message: "a delay is at least 1ms, and the shortest comes first" }
}
