// How the leader takes writes, and confirms those that a majority of the members have saved.
part of leader

// How far each follower's log is known to go.
pub spec fn Leader.known_ends(self) -> List<Int> { @heard().map(status => status?.last else 0) }

// True if a majority of the members are known to have `position`. `disk` is the leader's own.
pub spec fn Leader.knows_majority_has(self, disk: Disk, position: Int) -> Bool {
  @roster.majority_has(position, disk.log.last(), @known_ends())
}

pub spec fn are_no_further(ends: [Int], others: [Int]) -> Bool {
  ends.size == others.size and every index, end in ends { end <= others[index] }
}

// True if a majority of the members have every confirmed write, where the followers' logs end at
// `ends`.
pub spec fn Leader.majority_has_confirmed(self, disk: Disk, ends: [Int]) -> Bool {
  @roster.majority_has(disk.confirmed, disk.log.last(), ends)
}

// The leader confirms no more than a majority is known to have saved.
pub spec fn Leader.confirms_safely(self, before: Disk, after: Disk) -> Bool {
  after.confirmed == before.confirmed or @knows_majority_has(after, after.confirmed)
}

// Adds a client's write to the log. Returns false if it has to wait for earlier ones.
pub fn Leader.append(self, edit replica: Replica, write: Write) -> Bool {
  claim replica.disk.takes_nothing_back_from((old replica).disk)
  claim every history: List<Write> {
    if (old replica).matches(history) and history.get((old replica).disk.log.last()) == write {
      replica.matches(history)
    }
  }

  claim replica.disk.reach() <= max((old replica).disk.reach(), replica.disk.confirmed)
  claim @confirms_safely((old replica).disk, replica.disk)

  // No straggler holds up a write, unless a majority needs it.
  claim if succeeds and not result and write.bytes() <= max_write_bytes(replica.disk.budget) {
    not @knows_majority_has(replica.disk, replica.disk.log.last())
  }

  @confirm(edit replica)
  replica.append(write)
}

// Confirms and applies all that a majority of the members are known to have.
fn Leader.confirm(self, edit replica: Replica) {
  if replica.disk.confirmed < replica.disk.log.last() {
    replica.confirm(@saved_by_majority(replica.disk))
  }
}

// The highest position that more than half of the members are known to have saved.
fn Leader.saved_by_majority(self, disk: Disk) -> Int {
  claim @knows_majority_has(disk, result) and not @knows_majority_has(disk, result + 1)

  var positions = List<Int>()
  positions.reserve(1 + @roster.followers.size)
  positions.push(disk.log.last())
  for index, node in @roster.followers {
    invariant positions == @member_ends(disk, @roster.followers[..index])

    if @roster.is_member(node) { positions.push(@known_end(node)) }
  }

  spec unsorted = positions
  positions.sort()
  proof counts_around(positions, (positions.size - 1) / 2)
  spec median = positions[(positions.size - 1) / 2]
  prove positions.count(end => end >= median) == unsorted.count(end => end >= median)
  prove positions.count(end => end >= median + 1) == unsorted.count(end => end >= median + 1)
  proof counts_members(self, disk, @roster.followers, median)
  proof counts_members(self, disk, @roster.followers, median + 1)
  positions[(positions.size - 1) / 2]
}

// How far the follower's log is known to go.
fn Leader.known_end(self, node: NodeId) -> Int { @peers[index_of(node)].status?.last else 0 }
