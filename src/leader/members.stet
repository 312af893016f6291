// How the leader adds learners, makes them members, and retires nodes.
part of leader

// Takes on the next node as a learner, which the next `act` probes.
pub fn Leader.add_learner(edit self) {
  @roster.add_learner()
  @peers.push(Peer {})
}

// The node retires in the first `change_members` that allows it.
pub fn Leader.ask_to_retire(edit self, node: NodeId) {
  // allow(slow-guard): this runs once for each node, and `act` goes through as long a list.
  @roster.ask_to_retire(node)
}

// Makes every change of members that's allowed. Call it before `append` or `act`, since a write
// that they confirm could put a change off.
pub fn Leader.change_members(edit self, edit replica: Replica, edit events: List<Event>) {
  claim replica.disk.takes_nothing_back_from((old replica).disk)
  claim every history: List<Write> {
    if (old replica).matches(history) { replica.matches(history) }
  }

  spec confirmed = (old replica).disk.confirmed
  spec last = (old replica).disk.log.last()
  claim replica.disk.confirmed == confirmed and replica.disk.log.last() == last

  // However far the logs really go, a majority that has every confirmed write stays one.
  claim every ends: List<Int> {
    if are_no_further(@known_ends(), ends)
        and (old self).majority_has_confirmed((old replica).disk, ends) {
      @majority_has_confirmed(replica.disk, ends)
    }
  }

  // No change that's allowed is put off.
  claim if succeeds {
    (every node in @roster.learners { not @has_shown_confirmed(node, confirmed) })
      and every node in @roster.retiring { not @may_retire(node, confirmed) }
  }

  // So none is left once every follower has shown that it has every confirmed write.
  claim if succeeds and every node in @roster.followers { @has_shown_confirmed(node, confirmed) } {
    @roster.has_no_change_left()
  }

  while @next_to_promote(replica.disk.confirmed) is some(node) {
    @promote(edit replica, node)
    events.push(:change(node, :promoted))
  }

  while @next_to_retire(replica.disk.confirmed) is some(node) {
    @retire(edit replica, node)
    events.push(:change(node, :retired))
  }

  prove if every node in @roster.followers { @has_shown_confirmed(node, confirmed) } {
    @roster.holders(confirmed, @known_ends()) == @roster.follower_members()
  }

  prove if @roster.retiring.size > 0 {
    not @may_retire(@roster.retiring[0], confirmed) and @roster.followers.has(@roster.retiring[0])
  }

  prove if @roster.learners.size > 0 { @roster.followers.has(@roster.learners[0]) }
}

// True if the follower's latest answer shows that its log has every confirmed write.
pub spec fn Leader.has_shown_confirmed(self, node: NodeId, confirmed: Int) -> Bool {
  @heard().get(index_of(node)) is some(some(status)) and status.last >= confirmed
}

fn Leader.next_to_promote(self, confirmed: Int) -> NodeId? {
  try @roster.learners.first_where(node => {
    @peers[index_of(node)].status is some(status) and status.last >= confirmed
  })
}

fn Leader.promote(edit self, edit replica: Replica, node: NodeId) {
  proved require @roster.is_learner(node) and @has_shown_confirmed(node, replica.disk.confirmed)
  claim every ends: List<Int> {
    if are_no_further(@known_ends(), ends)
        and (old self).majority_has_confirmed((old replica).disk, ends) {
      @majority_has_confirmed(replica.disk, ends)
    }
  }

  replica.spend_save()
  @roster.promote(node)
}

// True for a learner, and for a member if a majority of the other members are known to have every
// confirmed write.
pub spec fn Leader.may_retire(self, node: NodeId, confirmed: Int) -> Bool {
  others =
    1 + @roster.holders(confirmed, @known_ends()) - Int(end_of(node, @known_ends()) >= confirmed)
  @roster.is_learner(node) or others * 2 > @roster.follower_members()
}

// The earliest request that's allowed.
fn Leader.next_to_retire(self, confirmed: Int) -> NodeId? {
  claim result == @roster.retiring.first_where(node => @may_retire(node, confirmed))

  if @roster.retiring.is_empty() { return none }
  members = 1 + @roster.followers.count(node => @roster.is_member(node))
  holders = 1 + @roster.followers.count(node => @holds_confirmed(node, confirmed))
  prove holders == 1 + @roster.holders(confirmed, @known_ends())
  try @roster.retiring.first_where(node => {
    @roster.is_learner(node) or (holders - Int(@holds_confirmed(node, confirmed))) * 2 > members - 1
  })
}

// True if the follower is a member that's known to have every confirmed write.
fn Leader.holds_confirmed(self, node: NodeId, confirmed: Int) -> Bool {
  @roster.is_member(node) and @known_end(node) >= confirmed
}

// Changes the roster and ends the node's reservation, in one save.
fn Leader.retire(edit self, edit replica: Replica, node: NodeId) {
  proved require @roster.retiring.has(node) and @may_retire(node, replica.disk.confirmed)
  claim every history: List<Write> {
    if (old replica).matches(history) { replica.matches(history) }
  }

  claim replica.disk.log.last() == (old replica).disk.log.last()
  claim @roster.is_retired(node) == succeeds
  claim if succeeds { not replica.disk.reservations.has(node) }

  claim every learner in @roster.learners { (old @roster).learners.has(learner) }
  claim every ends: List<Int> {
    if are_no_further(@known_ends(), ends)
        and (old self).majority_has_confirmed((old replica).disk, ends) {
      @majority_has_confirmed(replica.disk, ends)
    }
  }

  replica.release_all_for(node)
  @roster.retire(node)
  prove if (old @roster).is_member(node) {
    @knows_majority_has(replica.disk, replica.disk.confirmed)
  }

  prove every ends: List<Int> {
    if are_no_further(@known_ends(), ends) {
      @roster.holders(replica.disk.confirmed, @known_ends())
        <= @roster.holders(replica.disk.confirmed, ends)
    }
  }
}
