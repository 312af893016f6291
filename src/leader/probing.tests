test "probes of a silent follower slow down, and a late answer is ignored" {
  var leader = new_leader(2), replica = new_follower(), times = List<Duration>()
  first = leader.request_to(2, 0s) else panic("a new leader probes")
  for _ in 0..6 {
    now = leader.next_deadline() else panic("a probe is outstanding")
    expect leader.request_to(2, now - 1ms) is none
    expect leader.request_to(2, now)?.payload == :probe
    times.push(now)
  }

  expect times == [1s, 3s, 7s, 15s, 25s, 35s]
  leader.receive(answer(edit replica, first))
  expect leader.is_waiting_for(2)
}

test "a probe is never given less time than a round trip" {
  policy = Policy { message_bytes: 40, timeout: 1m, patience: 1h }
  var leader = Leader(budget, Roster(2), policy)
  for now in [0m, 1m, 2m] {
    expect leader.request_to(2, now)?.payload == :probe and leader.next_deadline() == now + 1m
  }
}
