// The leader's rules. It has at most one request outstanding to each follower, and the answer
// decides what it sends next. If no answer comes, it probes until one does, and so never sends
// again what a follower has already saved.
import ./catalog { Write, record_bytes }
import ./disk { Disk }
import ./events { Event, Reason, Start }
import ./messages { NodeId, Payload, Request, Status, first_follower_id }
import ./replica { Replica, max_write_bytes }
import ./roster { Roster, end_of }

part leader/members, leader/sending, proofs/leader

pub data Policy {
  message_bytes: Size,  // the most entries or records that one message carries
  timeout: Duration,    // This has to be longer than a round trip.
  patience: Duration,   // how long a silent follower's reservation lasts
}

// Probes of a silent follower slow down until they're this far apart.
const slowest_probe = 10s

// What the leader knows of a follower. A crash loses it, and a probe brings it back.
type Peer {
  status: Status? = none,  // the latest answer
  pending: Pending? = none,
  was_probed: Bool = false,  // whether the latest request was a probe
}

// `silent_since` is when the first of a run of unanswered requests was sent.
type Pending { sent_at: Duration, timeout: Duration, silent_since: Duration }

fn Pending.deadline(self) -> Duration { @sent_at + @timeout }

pub type Leader {
  pub readonly replica: Replica,
  pub readonly roster: Roster,
  policy: Policy,
  peers: List<Peer>,  // in order of node, including those that have retired
}
  claim @peers.size == @roster.node_count() - 1
  claim every method { @replica.disk.takes_nothing_back_from((old @replica).disk) }
  claim every method { @roster.has_all_retired_of(old @roster) }

// The latest answer from each follower, in order of node.
pub spec fn Leader.heard(self) -> List<Status?> { @peers.map(peer => peer.status) }

// How far each follower's log is known to go.
pub spec fn Leader.known_ends(self) -> List<Int> { @heard().map(status => status?.last else 0) }

// True if no request is outstanding, and so no timeout is to come.
pub spec fn Leader.is_idle(self) -> Bool {
  every node in @roster.followers { @peers[node - first_follower_id].pending is none }
}

// True if a majority of the members are known to have `position`.
pub spec fn Leader.knows_majority_has(self, position: Int) -> Bool {
  @roster.majority_has(position, @replica.disk.log.last(), @known_ends())
}

pub spec fn are_no_further(ends: [Int], others: [Int]) -> Bool {
  ends.size == others.size and every index, end in ends { end <= others[index] }
}

// True if a majority of the members have every confirmed write, where the logs of nodes 2 and up
// end at `ends`.
pub spec fn Leader.majority_has_confirmed(self, ends: [Int]) -> Bool {
  @roster.majority_has(@replica.disk.confirmed, @replica.disk.log.last(), ends)
}

// The leader confirms no more than a majority is known to have saved.
pub spec fn Leader.confirmed_safely_since(self, before: Leader) -> Bool {
  disk = @replica.disk
  @heard() == before.heard()
    and (disk.confirmed == before.replica.disk.confirmed or @knows_majority_has(disk.confirmed))
}

pub fn Leader.new(budget: Size, take roster: Roster, policy: Policy) -> Leader {
  claim result.heard().size == (old roster).node_count() - 1
  claim every status in result.heard() { status is none }

  peers = List.filled(roster.node_count() - 1, Peer {})
  Leader { replica: Replica(budget), roster, policy, peers }
}

// A crash loses all that the leader knew of its followers. No rule reads what it knew of a retired
// node, and there may be very many, so they're skipped.
pub fn Leader.forget_followers(edit self) {
  claim every node in @roster.followers { @heard()[node - first_follower_id] is none }
  claim every index, status in @heard() { status is none or status == (old self).heard()[index] }

  for node in @roster.followers { @peers[node - first_follower_id] = Peer {} }
}

pub fn Leader.cut_power_after(edit self, saves: Size) { @replica.cut_power_after(saves) }
pub fn Leader.restore_power(edit self) { @replica.restore_power() }
pub fn Leader.compact(edit self) { @replica.compact() }

// Adds a client's write to the log. Returns false if it has to wait for earlier ones.
pub fn Leader.append(edit self, write: Write) -> Bool {
  claim every history: List<Write> {
    if (old @replica).matches(history) and history.get((old @replica).disk.log.last()) == write {
      @replica.matches(history)
    }
  }

  claim @confirmed_safely_since(old self)

  // No straggler holds up a write, unless a majority needs it.
  claim if succeeds and not result and write.bytes() <= max_write_bytes(@replica.disk.budget) {
    not @knows_majority_has(@replica.disk.log.last())
  }

  @replica.confirm(@saved_by_majority())
  @replica.append(write)
}

// Takes note of an answer, unless it's a late copy of an earlier one.
pub fn Leader.receive(edit self, status: Status) {
  claim @heard() == (old self).heard()
    or @heard() == (old self).heard().with_item_at(status.node - first_follower_id, status)

  edit peer = @peers[status.node - first_follower_id]
  if peer.pending?.sent_at != status.request_sent_at { return }
  peer.pending = none
  peer.status = status
}

pub spec fn all_match(requests: [Request], history: [Write]) -> Bool {
  every request in requests { request.payload.matches(history) }
}

pub spec fn all_within(requests: [Request], confirmed: Int) -> Bool {
  every request in requests { request.reach() <= confirmed }
}

pub spec fn is_up_to_date(status: Status?, leader: Disk) -> Bool {
  status?.last == leader.log.last() and status?.confirmed == leader.confirmed
}

// Does whatever is due. Call it after any write or answer, and at the next deadline.
pub fn Leader.act(
  edit self,
  now: Duration,
  edit requests: List<Request>,
  edit events: List<Event>,
) {
  claim every history: List<Write> {
    if (old @replica).matches(history) and all_match(old requests, history) {
      @replica.matches(history) and all_match(requests, history)
    }
  }

  claim @confirmed_safely_since(old self)
  claim if all_within(old requests, (old @replica).disk.confirmed) {
    all_within(requests, @replica.disk.confirmed)
  }

  // It confirms all that a majority of the members are known to have, whatever a learner lacks.
  claim every position in 0..=@replica.disk.log.last() {
    if succeeds and @knows_majority_has(position) { @replica.disk.confirmed >= position }
  }

  // It sends nothing to a retired node.
  claim every index in (old requests).size..requests.size {
    not @roster.is_retired(requests[index].to)
  }

  // It rests only when every follower has said that it has applied the whole log.
  claim if succeeds and @is_idle() {
    @replica.disk.confirmed == @replica.disk.log.last() and every node in @roster.followers {
      is_up_to_date(@heard()[node - first_follower_id], @replica.disk)
    }
  }

  if @replica.disk.confirmed < @replica.disk.log.last() { @replica.confirm(@saved_by_majority()) }
  spec last = @replica.disk.log.last()
  prove @replica.disk.confirmed == last or not @knows_majority_has(last)
  for index, node in @roster.followers {
    invariant @replica.disk.log.last() == last
    invariant every done in @roster.followers[..index] {
      served = @peers[done - first_follower_id]
      served.pending is not none or is_up_to_date(served.status, @replica.disk)
    }

    edit peer = @peers[node - first_follower_id]
    var payload = Payload.probe
    var next = Pending { sent_at: now, timeout: @policy.timeout, silent_since: now }
    if peer.pending is some(pending) {
      if now < pending.deadline() { continue }
      next.timeout = max(next.timeout, min(pending.timeout * 2, slowest_probe))
      next.silent_since = pending.silent_since
      if now - next.silent_since >= @policy.patience {
        give_up_on(edit @replica, node, edit events)
      }
    } else if peer.status is some(status) {
      plan_transfer(edit @replica, status, peer.was_probed, @policy, edit events)
      payload = next_payload(edit @replica, status, @policy, edit events) else continue
    }

    peer.pending = next
    peer.was_probed = payload is :probe
    confirmed = @replica.disk.confirmed
    requests.push(Request { to: node, sent_at: now, confirmed, payload })
  }
}

pub fn Leader.next_deadline(self) -> Duration? {
  claim (result is none) == @is_idle()

  var earliest: Duration? = none
  for node in @roster.followers {
    deadline = @peers[node - first_follower_id].pending?.deadline() else continue
    earliest = min(deadline, earliest else deadline)
  }

  earliest
}

// After `act`, this is false only for a follower that's known to be up to date.
pub fn Leader.is_waiting_for(self, node: NodeId) -> Bool {
  @peers[node - first_follower_id].pending is not none
}

// How far the follower's log is known to go.
fn Leader.known_end(self, node: NodeId) -> Int {
  @peers[node - first_follower_id].status?.last else 0
}

// The highest position that more than half of the members are known to have saved.
fn Leader.saved_by_majority(self) -> Int {
  claim @knows_majority_has(result) and not @knows_majority_has(result + 1)

  var positions = List<Int>()
  positions.reserve(1 + @roster.followers.size)
  positions.push(@replica.disk.log.last())
  for index, node in @roster.followers {
    invariant positions == @member_ends(@roster.followers[..index])

    if @roster.is_member(node) { positions.push(@known_end(node)) }
  }

  spec unsorted = positions
  positions.sort()
  proof counts_around(positions, (positions.size - 1) / 2)
  spec median = positions[(positions.size - 1) / 2]
  prove positions.count(end => end >= median) == unsorted.count(end => end >= median)
  prove positions.count(end => end >= median + 1) == unsorted.count(end => end >= median + 1)
  proof counts_members(self, @roster.followers, median)
  proof counts_members(self, @roster.followers, median + 1)
  positions[(positions.size - 1) / 2]
}
