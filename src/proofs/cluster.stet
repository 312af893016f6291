part of cluster

// What's true to the writes so far stays true when the client makes another.
proof fn still_matches(cluster: Cluster, write: Write) {
  claim cluster.leader.replica.matches(cluster.writes + [write])
  claim every replica in cluster.followers { replica.matches(cluster.writes + [write]) }
  claim cluster.network.matches(cluster.writes + [write])

  prove every position in 0..=cluster.writes.size {
    replayed(cluster.writes + [write], position) == replayed(cluster.writes, position)
  }
}
