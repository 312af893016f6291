// Helpers for writing a scenario in a test, and playing it. To run the whole command on one, use
// `run_tool` in main.tests.
import ./cluster { Cluster }
import ./samples { replay }
import ./scenario { parse }
import ./simulation

// Every message takes 10ms, so that a run without traffic can be worked out by hand.
pub fn fixed_settings(budget: Size = 4000, chunk: Size = 500) -> Text {
  "budget {budget}\nchunk {chunk}\ndelay 10ms 10ms"
}

// Puts a product of 20 bytes for each letter.
pub fn toys(skus: Str) -> Text {
  skus.char_list().map(sku => "put {sku} 100 1 Toy").join("\n")
}

pub fn play(text: Str, seed: Int = 1) -> Cluster { simulation.run(parse(text), seed) }

pub fn has_every_write(cluster: Cluster, node: Int) -> Bool {
  cluster.replica(node).disk.confirmed == cluster.writes.size
    and cluster.replica(node).catalog.records() == replay(cluster.writes)
}
