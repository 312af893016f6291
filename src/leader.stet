// The leader's state, and `act`, which brings its rules together. Each subject has a file in
// leader/:
// - confirming.stet takes writes, and confirms them.
// - members.stet adds, promotes and retires nodes.
// - probing.stet decides when a follower is due a request, and when the patience has run out.
// - sending.stet chooses between entries and a snapshot, and fills each message.
import ./catalog { Write, record_bytes }
import ./disk { Disk }
import ./events { Event, Reason, Start }
import ./messages { NodeId, Payload, Request, Status, index_of }
import ./replica { Replica, max_write_bytes }
import ./roster { Roster, end_of }

part leader/confirming, leader/members, leader/probing, leader/sending, proofs/leader

pub data Policy {
  message_bytes: Size,  // the most entries or records that one message carries
  timeout: Duration,    // This has to be longer than a round trip.
  patience: Duration,   // how long a silent follower's reservation lasts
}

// The leader's replica is like any other node's, so it isn't here. The rules that need it are given
// it.
pub type Leader {
  pub readonly roster: Roster,
  policy: Policy,
  peers: List<Peer>,  // one for each node, though the leader's own is never used
}
  claim @peers.size == @roster.node_count()
  claim every method { @roster.has_all_retired_of(old @roster) }

// The latest answer from each node.
pub spec fn Leader.heard(self) -> List<Status?> { @peers.map(peer => peer.status) }

pub fn Leader.new(take roster: Roster, policy: Policy) -> Leader {
  claim result.heard().size == (old roster).node_count()
  claim every status in result.heard() { status is none }

  peers = List.filled(roster.node_count(), Peer {})
  Leader { roster, policy, peers }
}

// A crash loses all that the leader knew of its followers. No rule reads what it knew of a retired
// node, and there may be very many, so they're skipped.
pub fn Leader.forget_followers(edit self) {
  claim every node in @roster.followers { @heard()[index_of(node)] is none }
  claim every index, status in @heard() { status is none or status == (old self).heard()[index] }

  for node in @roster.followers { @peers[index_of(node)] = Peer {} }
}

pub spec fn all_match(requests: [Request], history: [Write]) -> Bool {
  every request in requests { request.payload.matches(history) }
}

pub spec fn all_within(requests: [Request], confirmed: Int) -> Bool {
  every request in requests { request.reach() <= confirmed }
}

pub spec fn is_up_to_date(status: Status?, leader: Disk) -> Bool {
  status?.last == leader.log.last() and status?.confirmed == leader.confirmed
}

// Does whatever is due. Call it after any write or answer, and at the next deadline.
pub fn Leader.act(
  edit self,
  edit replica: Replica,
  now: Duration,
  edit requests: List<Request>,
  edit events: List<Event>,
) {
  claim replica.disk.takes_nothing_back_from((old replica).disk)
  claim every history: List<Write> {
    if (old replica).matches(history) and all_match(old requests, history) {
      replica.matches(history) and all_match(requests, history)
    }
  }

  claim replica.disk.log.last() == (old replica).disk.log.last()
  claim @heard() == (old self).heard() and @confirms_safely((old replica).disk, replica.disk)
  claim if all_within(old requests, (old replica).disk.confirmed) {
    all_within(requests, replica.disk.confirmed)
  }

  // It confirms all that a majority of the members are known to have, whatever a learner lacks.
  claim every position in 0..=replica.disk.log.last() {
    if succeeds and @knows_majority_has(replica.disk, position) {
      replica.disk.confirmed >= position
    }
  }

  // It sends nothing to a retired node.
  claim every index in (old requests).size..requests.size {
    not @roster.is_retired(requests[index].to)
  }

  // It rests only when every follower has said that it has applied the whole log.
  claim if succeeds and @is_idle() {
    replica.disk.confirmed == replica.disk.log.last()
      and every node in @roster.followers { is_up_to_date(@heard()[index_of(node)], replica.disk) }
  }

  @confirm(edit replica)
  spec last = replica.disk.log.last()
  prove replica.disk.confirmed == last or not @knows_majority_has(replica.disk, last)
  for index, node in @roster.followers {
    invariant replica.disk.log.last() == last
    invariant every done in @roster.followers[..index] {
      served = @peers[index_of(done)]
      served.pending is not none or is_up_to_date(served.status, replica.disk)
    }

    edit peer = @peers[index_of(node)]
    payload: Payload = match peer.due(now, @policy.patience) {
      :nothing => continue
      :probe => :probe
      :give_up_and_probe => {
        give_up_on(edit replica, node, edit events)
        :probe
      }
      :follow_up(status) => {
        plan_transfer(edit replica, status, peer.was_probed, @policy, edit events)
        next_payload(edit replica, status, @policy, edit events) else continue
      }
    }

    request = Request { to: node, sent_at: now, confirmed: replica.disk.confirmed, payload }
    peer.note_request(request, @policy.timeout)
    requests.push(request)
  }
}
