// Helpers for the tests in leader/, which carry each message by hand. Every write in them takes 20
// bytes.
import ./follower

const budget = 200

fn new_leader(node_count: Size) -> Leader {
  policy = Policy { message_bytes: 40, timeout: 1s, patience: 1h }
  Leader(budget, Roster(node_count), policy)
}

fn new_follower() -> Replica { Replica(budget) }

fn answer(edit replica: Replica, request: Request) -> Status {
  var events = List<Event>()
  follower.answer(edit replica, request, edit events)
}

fn Leader.request_to(edit self, node: NodeId, now: Duration) -> Request? {
  var requests = List<Request>(), events = List<Event>()
  @act(now, edit requests, edit events)
  try requests.first_where(request => request.to == node)
}

// Carries the next request to a follower, and its answer back. Returns what was sent.
fn Leader.exchange(edit self, node: NodeId, edit replica: Replica, now: Duration) -> Payload? {
  request = try @request_to(node, now)
  @receive(answer(edit replica, request))
  request.payload
}
