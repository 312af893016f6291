// These tests carry each message by hand. Every write in them takes 20 bytes.
import ./follower
import ./samples { put, replay }

const budget = 200

fn new_leader(node_count: Size) -> Leader {
  policy = Policy { message_bytes: 40, timeout: 1s, patience: 1h }
  Leader(budget, Roster(node_count), policy)
}

fn new_follower() -> Replica { Replica(budget) }

fn answer(edit replica: Replica, request: Request) -> Status {
  var events = List<Event>()
  follower.answer(edit replica, request, edit events)
}

fn Leader.request_to(edit self, node: NodeId, now: Duration) -> Request? {
  var requests = List<Request>(), events = List<Event>()
  @act(now, edit requests, edit events)
  try requests.first_where(request => request.to == node)
}

// Carries the next request to a follower, and its answer back. Returns what was sent.
fn Leader.exchange(edit self, node: NodeId, edit replica: Replica, now: Duration) -> Payload? {
  request = try @request_to(node, now)
  @receive(answer(edit replica, request))
  request.payload
}

test "entries go out in batches, and are applied once a majority has them" {
  var leader = new_leader(3), replica = new_follower()
  writes = [put("a"), put("b"), put("c")]
  for write in writes { expect leader.append(write) }
  expect leader.exchange(2, edit replica, 1ms) == :probe
  expect leader.exchange(2, edit replica, 2ms) == :entries(0, writes[..2])
  expect replica.disk.confirmed == 0 and leader.replica.disk.confirmed == 0
  expect leader.exchange(2, edit replica, 3ms) == :entries(2, writes[2..])
  expect leader.exchange(2, edit replica, 4ms) == :entries(3, [])
  expect leader.exchange(2, edit replica, 5ms) is none
  expect replica.catalog.records() == replay(writes)
  expect not leader.is_waiting_for(2) and leader.is_waiting_for(3)
}

test "two nodes out of four aren't a majority" {
  var leader = new_leader(4), replica = new_follower()
  expect leader.append(put("a"))
  for round in 0..4 { _ = leader.exchange(2, edit replica, round * 1ms) }
  expect replica.disk.log.last() == 1 and leader.replica.disk.confirmed == 0
}

test "probes of a silent follower slow down, and a late answer is ignored" {
  var leader = new_leader(2), replica = new_follower(), times = List<Duration>()
  first = leader.request_to(2, 0s) else panic("a new leader probes")
  for _ in 0..6 {
    now = leader.next_deadline() else panic("a probe is outstanding")
    expect leader.request_to(2, now - 1ms) is none
    expect leader.request_to(2, now)?.payload == :probe
    times.push(now)
  }

  expect times == [1s, 3s, 7s, 15s, 25s, 35s]
  leader.receive(answer(edit replica, first))
  expect leader.is_waiting_for(2)
}

test "a probe is never given less time than a round trip" {
  policy = Policy { message_bytes: 40, timeout: 1m, patience: 1h }
  var leader = Leader(budget, Roster(2), policy)
  for now in [0m, 1m, 2m] {
    expect leader.request_to(2, now)?.payload == :probe and leader.next_deadline() == now + 1m
  }
}
