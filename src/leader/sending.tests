import ../samples { put }

// A leader, a follower that keeps up, and a straggler, which is node 3.
type Trio { leader: LeadingNode, steady: Replica, straggler: Replica, now: Duration = 0s }

fn Trio.new() -> Trio {
  Trio { leader: new_leader(3), steady: new_follower(), straggler: new_follower() }
}

// Has a majority confirm `count` writes, which go round `products` products. Whatever is sent to
// the straggler meanwhile is lost.
fn Trio.write(edit self, count: Int, products: Int) {
  for index in 0..count {
    expect @leader.append(put("{index % products}"))
    while @leader.exchange(2, edit @steady, @now) is not none { @now += 1ms }
  }
}

// Carries the next request to the straggler, and says what it was.
fn Trio.serve(edit self) -> Text {
  @now = max(@now + 1ms, @leader.rules.next_deadline() else 0s)
  match @leader.exchange(3, edit @straggler, @now) {
    none => "nothing"
    some(:probe) => "probe"
    some(:entries(after, _)) => "entries after {after}"
    some(:chunk(chunk)) => "snapshot {chunk.position} from {chunk.offset}"
  }
}

fn first_choice(writes: Int, products: Int) -> Text {
  var trio = Trio()
  trio.write(writes, products)
  expect trio.serve() == "probe"
  trio.serve()
}

// The log holds 10 entries, and a snapshot is saved at every sixth.
test first_choice {
  6, 1   => "entries after 0"    // There's no snapshot yet.
  10, 6  => "entries after 0"    // The snapshot is as large as its entries.
  10, 5  => "snapshot 6 from 0"  // It's smaller.
  11, 10 => "snapshot 6 from 0"  // The first entry is trimmed.
}

// The straggler has the first two of the six records in the snapshot at position 6.
fn trio_in_transfer() -> Trio {
  var trio = Trio()
  trio.write(11, 10)
  expect trio.serve() == "probe" and trio.serve() == "snapshot 6 from 0"
  trio
}

test "a transfer resumes after either end crashes, though there's a newer snapshot" {
  var trio = trio_in_transfer()
  trio.write(4, 10)
  expect trio.leader.replica.disk.snapshot.position == 12
  expect trio.leader.replica.disk.bytes() == 200 + 200 + 120
  if each(true, false) {
    trio.leader.rules.forget_followers()
  } else {
    trio.straggler.restore_power()
  }

  for step in ["probe", "snapshot 6 from 2", "snapshot 6 from 4", "entries after 6"] {
    expect trio.serve() == step
  }

  expect trio.leader.replica.disk.bytes() == 200 + 200
}

test "a chunk isn't sent again if only its answer was lost" {
  var trio = trio_in_transfer()
  request = trio.leader.request_to(3, trio.now + 1ms) else panic("a chunk is due")
  _ = answer(edit trio.straggler, request)
  expect trio.serve() == "probe" and trio.serve() == "snapshot 6 from 4"
}

test "after a long silence, a transfer starts over only if there's a newer snapshot" {
  (writes, next) = each((1, "snapshot 6 from 2"), (2, "snapshot 12 from 0"))
  var trio = trio_in_transfer()
  trio.write(writes, 10)
  trio.now += 1h
  expect trio.serve() == "probe" and trio.serve() == next
}

test "an old snapshot is reserved for just as long as the patience" {
  (silence, is_reserved) = each((1h - 1ms, true), (1h, false))
  var trio = trio_in_transfer()
  silent_since = trio.now
  trio.write(2, 10)
  expect trio.leader.request_to(3, silent_since + silence)?.payload == :probe
  expect (trio.leader.replica.disk.outgoing_to(3) is not none) == is_reserved
}
