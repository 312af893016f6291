// The leader's rules. It has at most one request outstanding to each follower, and the answer
// decides what it sends next. If no answer comes, it probes until one does, and so never sends
// again what a follower has already saved.
import ./catalog { Write }
import ./disk { Disk }
import ./messages { NodeId, Payload, Request, Status, first_follower_id }
import ./replica { Replica }

pub data Policy {
  node_count: Size,
  message_bytes: Size,  // the most entries or records that one message carries
  timeout: Duration,    // This has to be longer than a round trip.
}

// Probes of a silent follower slow down until they're this far apart.
const slowest_probe = 10s

// What the leader knows of a follower. A crash loses it, and a probe brings it back.
type Peer {
  node: NodeId,
  status: Status? = none,  // the latest answer
  pending: Pending? = none,
}

type Pending { sent_at: Duration, timeout: Duration }

fn Pending.deadline(self) -> Duration { @sent_at + @timeout }

pub type Leader { pub readonly replica: Replica, policy: Policy, peers: List<Peer> }

pub fn Leader.recover(take disk: Disk, policy: Policy) -> Leader {
  var peers = List<Peer>()
  for node in first_follower_id..=policy.node_count { peers.push(Peer { node }) }
  Leader { replica: Replica.recover(disk), policy, peers }
}

pub fn Leader.cut_power_after(edit self, saves: Size) { @replica.cut_power_after(saves) }

// Adds a client's write to the log. Returns false if it has to wait for earlier ones.
pub fn Leader.append(edit self, write: Write) -> Bool {
  @replica.confirm(@saved_by_majority())
  @replica.append(write)
}

// Takes note of an answer, unless it's a late copy of an earlier one.
pub fn Leader.receive(edit self, status: Status) {
  edit peer = @peers[status.node - first_follower_id]
  if peer.pending?.sent_at != status.request_sent_at { return }
  peer.pending = none
  peer.status = status
}

// Does whatever is due. Call it after any write or answer, and at the next deadline.
pub fn Leader.act(edit self, now: Duration, edit requests: List<Request>) {
  @replica.confirm(@saved_by_majority())
  for edit peer in @peers {
    var timeout = @policy.timeout, payload = Payload.probe
    if peer.pending is some(pending) {
      if now < pending.deadline() { continue }
      timeout = max(timeout, min(pending.timeout * 2, slowest_probe))
    } else if peer.status is some(status) {
      payload = next_payload(@replica.disk, status, @policy) else continue
    }

    peer.pending = Pending { sent_at: now, timeout }
    confirmed = @replica.disk.confirmed
    requests.push(Request { to: peer.node, sent_at: now, confirmed, payload })
  }
}

pub fn Leader.next_deadline(self) -> Duration? {
  @peers.filter_map(peer => peer.pending?.deadline()).min()
}

// After `act`, this is false only for a follower that's known to be up to date.
pub fn Leader.is_waiting_for(self, node: NodeId) -> Bool {
  @peers[node - first_follower_id].pending is not none
}

// The highest position that more than half of the nodes are known to have saved.
fn Leader.saved_by_majority(self) -> Int {
  var positions = @peers.map(peer => peer.status?.last else 0)
  positions.push(@replica.disk.log.last())
  positions.sort()
  positions[(positions.size - 1) / 2]
}

// Returns none if there's nothing to send.
fn next_payload(disk: Disk, status: Status, policy: Policy) -> Payload? {
  if status.last < disk.log.trimmed { return none }  // Entries can't help it.
  if status.last == disk.log.last() and status.confirmed == disk.confirmed { return none }
  :entries(status.last, disk.log.batch_after(status.last, policy.message_bytes))
}
