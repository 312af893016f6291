part of cluster

// What's true to the writes so far stays true when the client makes another.
proof fn still_matches(cluster: Cluster, write: Write) {
  claim cluster.leader.replica.matches(cluster.writes + [write])
  claim every replica in cluster.followers { replica.matches(cluster.writes + [write]) }
  claim cluster.network.matches(cluster.writes + [write])

  prove every position in 0..=cluster.writes.size {
    replayed(cluster.writes + [write], position) == replayed(cluster.writes, position)
  }
}

// A majority stays one as logs grow.
proof fn majority_lasts(roster: Roster, ends: [Int], further: [Int]) {
  require are_no_further(ends, further)
  claim every position: Int, leader_end: Int {
    if roster.majority_has(position, leader_end, ends) {
      roster.majority_has(position, leader_end, further)
    }
  }
}

proof fn one_holder_is_left(position: Int, members: [NodeId], ends: [Int], lost: [NodeId]) {
  require members.count(node => (ends.get(node - 1) else 0) >= position)
    > members.count(node => lost.has(node))
  claim any node in members {
    (ends.get(node - 1) else 0) >= position and not lost.has(node)
  }

  if (ends.get(members[0] - 1) else 0) < position or lost.has(members[0]) {
    one_holder_is_left(position, members[1..], ends, lost)
  }
}
