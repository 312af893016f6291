part of cluster

// What's true to the writes so far stays true when the client makes another.
proof fn still_matches(cluster: Cluster, write: Write) {
  claim cluster.leader.replica.matches(cluster.writes + [write])
  claim every replica in cluster.followers { replica.matches(cluster.writes + [write]) }
  claim cluster.network.matches(cluster.writes + [write])

  prove every position in 0..=cluster.writes.size {
    replayed(cluster.writes + [write], position) == replayed(cluster.writes, position)
  }
}

// A majority stays one as logs grow.
proof fn majority_lasts(roster: Roster, ends: [Int], further: [Int]) {
  require are_no_further(ends, further)
  claim every position: Int, leader_end: Int {
    if roster.majority_has(position, leader_end, ends) {
      roster.majority_has(position, leader_end, further)
    }
  }
}

proof fn one_holder_is_left(position: Int, ends: [Int], is_lost: [Bool]) {
  require ends.size == is_lost.size
  require ends.count(end => end >= position) > is_lost.count(lost => lost)
  claim any index, end in ends { end >= position and not is_lost[index] }

  if ends[0] < position or is_lost[0] { one_holder_is_left(position, ends[1..], is_lost[1..]) }
}
