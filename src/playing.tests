// Helpers for writing a scenario in a test, and playing it. To run the whole command on one, use
// `run_tool` in main.tests.
import ./cluster { Cluster }
import ./samples { replay }
import ./scenario { parse }
import ./simulation

// Every message takes 10ms, so that a run without traffic can be worked out by hand.
pub fn fixed_settings(budget: Size = 4000, chunk: Size = 500) -> Text {
  "budget {budget}\nchunk {chunk}\ndelay 10ms 10ms"
}

// Puts a product of 20 bytes for each letter.
pub fn toys(skus: Str) -> Text {
  skus.char_list().map(sku => "put {sku} 100 1 Toy").join("\n")
}

// Puts twenty products of 22 bytes. With a budget of 120, the leader saves a snapshot of 16 of
// them, and trims its log.
pub const mugs =
  List.filled_by(20, index => "put {mug(index)} {(index + 1) * 100} 50 Mug").join("\n")

fn mug(index: Int) -> Text { "a{(index % 20 + 1).zero_pad(2)}" }

// Sells one of each mug in turn. Each of these entries takes 19 bytes.
pub fn sales(count: Size) -> Text {
  List.filled_by(count, index => "adjust {mug(index)} -1\nwait 33ms").join("\n")
}

// Node 3 is back after a long absence, and is about to get a snapshot of many chunks.
pub const long_absence = """
  crash 3
  traffic 600 writes to 200 products over 10m
  wait 9m
  restart 3
  """

pub fn play(text: Str, seed: Int = 1) -> Cluster { simulation.run(parse(text), seed) }

pub fn has_every_write(cluster: Cluster, node: Int) -> Bool {
  cluster.replica(node).disk.confirmed == cluster.writes.size
    and cluster.replica(node).catalog.records() == replay(cluster.writes)
}

// The position of each node's catalog.
pub fn positions(cluster: Cluster) -> List<Int> {
  List.filled_by(
    cluster.roster().node_count(),
    index => Int(cluster.replica(index + 1).disk.confirmed),
  )
}
