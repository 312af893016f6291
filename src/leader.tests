// These tests carry each message by hand. Every write in them takes 20 bytes.
import ./follower
import ./samples { put, replay }

const budget = 200

fn new_leader(node_count: Size) -> Leader {
  policy = Policy { message_bytes: 40, timeout: 1s, patience: 1h }
  Leader(budget, Roster(node_count), policy)
}

fn new_follower() -> Replica { Replica(budget) }

fn answer(edit replica: Replica, request: Request) -> Status {
  var events = List<Event>()
  follower.answer(edit replica, request, edit events)
}

fn Leader.request_to(edit self, node: NodeId, now: Duration) -> Request? {
  var requests = List<Request>(), events = List<Event>()
  @act(now, edit requests, edit events)
  try requests.first_where(request => request.to == node)
}

// Carries the next request to a follower, and its answer back. Returns what was sent.
fn Leader.exchange(edit self, node: NodeId, edit replica: Replica, now: Duration) -> Payload? {
  request = try @request_to(node, now)
  @receive(answer(edit replica, request))
  request.payload
}

test "entries go out in batches, and are applied once a majority has them" {
  var leader = new_leader(3), replica = new_follower()
  writes = [put("a"), put("b"), put("c")]
  for write in writes { expect leader.append(write) }
  expect leader.exchange(2, edit replica, 1ms) == :probe
  expect leader.exchange(2, edit replica, 2ms) == :entries(0, writes[..2])
  expect replica.disk.confirmed == 0 and leader.replica.disk.confirmed == 0
  expect leader.exchange(2, edit replica, 3ms) == :entries(2, writes[2..])
  expect leader.exchange(2, edit replica, 4ms) == :entries(3, [])
  expect leader.exchange(2, edit replica, 5ms) is none
  expect replica.catalog.records() == replay(writes)
  expect not leader.is_waiting_for(2) and leader.is_waiting_for(3)
}

test "two nodes out of four aren't a majority" {
  var leader = new_leader(4), replica = new_follower()
  expect leader.append(put("a"))
  for round in 0..4 { _ = leader.exchange(2, edit replica, round * 1ms) }
  expect replica.disk.log.last() == 1 and leader.replica.disk.confirmed == 0
}

test "probes of a silent follower slow down, and a late answer is ignored" {
  var leader = new_leader(2), replica = new_follower(), times = List<Duration>()
  first = leader.request_to(2, 0s) else panic("a new leader probes")
  for _ in 0..6 {
    now = leader.next_deadline() else panic("a probe is outstanding")
    expect leader.request_to(2, now - 1ms) is none
    expect leader.request_to(2, now)?.payload == :probe
    times.push(now)
  }

  expect times == [1s, 3s, 7s, 15s, 25s, 35s]
  leader.receive(answer(edit replica, first))
  expect leader.is_waiting_for(2)
}

test "a probe is never given less time than a round trip" {
  policy = Policy { message_bytes: 40, timeout: 1m, patience: 1h }
  var leader = Leader(budget, Roster(2), policy)
  for now in [0m, 1m, 2m] {
    expect leader.request_to(2, now)?.payload == :probe and leader.next_deadline() == now + 1m
  }
}

// A leader, a follower that keeps up, and a straggler, which is node 3.
type Trio { leader: Leader, steady: Replica, straggler: Replica, now: Duration = 0s }

fn Trio.new() -> Trio {
  Trio { leader: new_leader(3), steady: new_follower(), straggler: new_follower() }
}

// Has a majority confirm `count` writes, which go round `products` products. Whatever is sent to
// the straggler meanwhile is lost.
fn Trio.write(edit self, count: Int, products: Int) {
  for index in 0..count {
    expect @leader.append(put("{index % products}"))
    while @leader.exchange(2, edit @steady, @now) is not none { @now += 1ms }
  }
}

// Carries the next request to the straggler, and says what it was.
fn Trio.serve(edit self) -> Text {
  @now = max(@now + 1ms, @leader.next_deadline() else 0s)
  match @leader.exchange(3, edit @straggler, @now) {
    none => "nothing"
    some(:probe) => "probe"
    some(:entries(after, _)) => "entries after {after}"
    some(:chunk(chunk)) => "snapshot {chunk.position} from {chunk.offset}"
  }
}

fn first_choice(writes: Int, products: Int) -> Text {
  var trio = Trio()
  trio.write(writes, products)
  expect trio.serve() == "probe"
  trio.serve()
}

// The log holds 10 entries, and a snapshot is saved at every sixth.
test first_choice {
  6, 1   => "entries after 0"    // There's no snapshot yet.
  10, 6  => "entries after 0"    // The snapshot is as large as its entries.
  10, 5  => "snapshot 6 from 0"  // It's smaller.
  11, 10 => "snapshot 6 from 0"  // The first entry is trimmed.
}

// The straggler has the first two of the six records in the snapshot at position 6.
fn trio_in_transfer() -> Trio {
  var trio = Trio()
  trio.write(11, 10)
  expect trio.serve() == "probe" and trio.serve() == "snapshot 6 from 0"
  trio
}

test "a transfer resumes after either end crashes, though there's a newer snapshot" {
  var trio = trio_in_transfer()
  trio.write(4, 10)
  expect trio.leader.replica.disk.snapshot.position == 12
  expect trio.leader.replica.disk.bytes() == 200 + 200 + 120
  if each(true, false) { trio.leader.forget_followers() } else { trio.straggler.restore_power() }

  for step in ["probe", "snapshot 6 from 2", "snapshot 6 from 4", "entries after 6"] {
    expect trio.serve() == step
  }

  expect trio.leader.replica.disk.bytes() == 200 + 200
}

test "a chunk isn't sent again if only its answer was lost" {
  var trio = trio_in_transfer()
  request = trio.leader.request_to(3, trio.now + 1ms) else panic("a chunk is due")
  _ = answer(edit trio.straggler, request)
  expect trio.serve() == "probe" and trio.serve() == "snapshot 6 from 4"
}

test "after a long silence, a transfer starts over only if there's a newer snapshot" {
  (writes, next) = each((1, "snapshot 6 from 2"), (2, "snapshot 12 from 0"))
  var trio = trio_in_transfer()
  trio.write(writes, 10)
  trio.now += 1h
  expect trio.serve() == "probe" and trio.serve() == next
}

test "an old snapshot is reserved for just as long as the patience" {
  (silence, is_reserved) = each((1h - 1ms, true), (1h, false))
  var trio = trio_in_transfer()
  silent_since = trio.now
  trio.write(2, 10)
  expect trio.leader.request_to(3, silent_since + silence)?.payload == :probe
  expect (trio.leader.replica.disk.outgoing_to(3) is not none) == is_reserved
}
