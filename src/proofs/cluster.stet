part of cluster

// What's true to the writes so far stays true when the client makes another.
proof fn still_matches(cluster: Cluster, write: Write) {
  claim every replica in cluster.replicas { replica.matches(cluster.writes + [write]) }
  claim cluster.network.matches(cluster.writes + [write])

  prove every position in 0..=cluster.writes.size {
    replayed(cluster.writes + [write], position) == replayed(cluster.writes, position)
  }
}

proof fn recovers_its_catalog(replica: Replica, history: [Write]) {
  require replica.matches(history)
  claim replica.catalog.contents() == replica.disk.recovered()

  spec disk = replica.disk
  applying_continues_replay(disk.log, history, disk.snapshot.position, disk.confirmed)
}

// A majority stays one as logs grow.
proof fn majority_lasts(roster: Roster, ends: [Int]) {
  claim every further: List<Int>, position: Int {
    if are_no_further(ends, further) {
      roster.holders(position, ends) <= roster.holders(position, further)
    }
  }
}

// Once every follower is up to date, no write can be waiting for a majority.
proof fn rests_only_when_finished(cluster: Cluster) {
  spec leader = cluster.leader
  spec disk = cluster.replicas[leader_index].disk
  spec last = disk.log.last()

  require if cluster.can_take_every_write() {
    last == cluster.writes.size or not leader.knows_majority_has(disk, last)
  }

  require if leader.is_idle() {
    leader.roster.has_no_change_left()
      and disk.confirmed == last
      and every node in leader.roster.followers {
        is_up_to_date(leader.heard()[index_of(node)], disk)
      }
  }

  claim not cluster.is_stalled()

  if leader.is_idle() {
    prove every node in leader.roster.followers { end_of(node, leader.known_ends()) == last }
  }
}

proof fn one_holder_is_left(position: Int, members: [NodeId], ends: [Int], lost: [NodeId]) {
  require members.count(node => end_of(node, ends) >= position)
    > members.count(node => lost.has(node))
  claim any node in members { end_of(node, ends) >= position and not lost.has(node) }

  if end_of(members[0], ends) < position or lost.has(members[0]) {
    one_holder_is_left(position, members[1..], ends, lost)
  }
}
