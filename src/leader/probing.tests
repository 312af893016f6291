test "probes of a silent follower slow down, and a late answer is ignored" {
  var leader = new_leader(2), replica = new_follower(), times = List<Duration>()
  first = leader.request_to(2, 0s) else panic("a new leader probes")
  for _ in 0..6 {
    now = leader.rules.next_deadline() else panic("a probe is outstanding")
    expect leader.request_to(2, now - 1ms) is none
    expect leader.request_to(2, now)?.payload == :probe
    times.push(now)
  }

  expect times == [1s, 3s, 7s, 15s, 25s, 35s]
  leader.rules.receive(answer(edit replica, first))
  expect leader.rules.is_waiting_for(2)
}

test "a probe is never given less time than a round trip" {
  var leader = new_leader(2, timeout: 1m)
  for now in [0m, 1m, 2m] {
    expect leader.request_to(2, now)?.payload == :probe and leader.rules.next_deadline() == now + 1m
  }
}
