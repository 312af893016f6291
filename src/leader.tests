// Helpers for the tests in leader/, which carry each message by hand. Every write in them takes 20
// bytes.
import ./follower

const budget = 200

// Node 1, with the leader's rules and its own replica.
type LeadingNode { rules: Leader, replica: Replica }

fn new_leader(node_count: Size, timeout: Duration = 1s) -> LeadingNode {
  policy = Policy { message_bytes: 40, timeout, patience: 1h }
  LeadingNode { rules: Leader(Roster(node_count), policy), replica: Replica(budget) }
}

fn new_follower() -> Replica { Replica(budget) }

fn answer(edit replica: Replica, request: Request) -> Status {
  var events = List<Event>()
  follower.answer(edit replica, request, edit events)
}

fn LeadingNode.append(edit self, write: Write) -> Bool { @rules.append(edit @replica, write) }

fn LeadingNode.request_to(edit self, node: NodeId, now: Duration) -> Request? {
  var requests = List<Request>(), events = List<Event>()
  @rules.act(edit @replica, now, edit requests, edit events)
  try requests.first_where(request => request.to == node)
}

// Carries the next request to a follower, and its answer back. Returns what was sent.
fn LeadingNode.exchange(edit self, node: NodeId, edit replica: Replica, now: Duration) -> Payload? {
  request = try @request_to(node, now)
  @rules.receive(answer(edit replica, request))
  request.payload
}
