// When the leader sends. It has at most one request outstanding to each follower. If no answer
// comes, it probes until one does, and so never sends again what a follower has already saved.
part of leader

// Probes of a silent follower slow down until they're this far apart.
const slowest_probe = 10s

// What the leader knows of a follower. A crash loses it, and a probe brings it back.
type Peer {
  status: Status? = none,  // the latest answer
  pending: Pending? = none,
  was_probed: Bool = false,  // whether the latest request was a probe
}

// `silent_since` is when the first of a run of unanswered requests was sent.
type Pending { sent_at: Duration, timeout: Duration, silent_since: Duration }

fn Pending.deadline(self) -> Duration { @sent_at + @timeout }

// What the leader is due to do for one follower.
type Due =
  | nothing  // Its request may yet be answered.
  | probe
  | give_up_and_probe  // It has been silent for the patience.
  | follow_up(Status)  // It has answered.

fn Peer.due(self, now: Duration, patience: Duration) -> Due {
  if @pending is some(pending) {
    if now < pending.deadline() { return :nothing }
    return if now - pending.silent_since >= patience { :give_up_and_probe } else { :probe }
  }

  if @status is some(status) { :follow_up(status) } else { :probe }
}

// Starts to wait for an answer. If the last request got none, it waits twice as long as it did
// then.
fn Peer.note_request(edit self, request: Request, shortest_timeout: Duration) {
  now = request.sent_at
  var next = Pending { sent_at: now, timeout: shortest_timeout, silent_since: now }
  if @pending is some(unanswered) {
    next.timeout = max(next.timeout, min(unanswered.timeout * 2, slowest_probe))
    next.silent_since = unanswered.silent_since
  }

  @pending = next
  @was_probed = request.payload is :probe
}

// Takes note of an answer, unless it's a late copy of an earlier one.
pub fn Leader.receive(edit self, status: Status) {
  claim @heard() == (old self).heard()
    or @heard() == (old self).heard().with_item_at(index_of(status.node), status)

  edit peer = @peers[index_of(status.node)]
  if peer.pending?.sent_at != status.request_sent_at { return }
  peer.pending = none
  peer.status = status
}

// True if no request is outstanding, and so no timeout is to come.
pub spec fn Leader.is_idle(self) -> Bool {
  every node in @roster.followers { @peers[index_of(node)].pending is none }
}

pub fn Leader.next_deadline(self) -> Duration? {
  claim (result is none) == @is_idle()

  var earliest: Duration? = none
  for node in @roster.followers {
    deadline = @peers[index_of(node)].pending?.deadline() else continue
    earliest = min(deadline, earliest else deadline)
  }

  earliest
}

// After `act`, this is false only for a follower that's known to be up to date.
pub fn Leader.is_waiting_for(self, node: NodeId) -> Bool {
  @peers[index_of(node)].pending is not none
}
