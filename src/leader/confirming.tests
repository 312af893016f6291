import ../samples { put, replay }

test "entries go out in batches, and are applied once a majority has them" {
  var leader = new_leader(3), replica = new_follower()
  writes = [put("a"), put("b"), put("c")]
  for write in writes { expect leader.append(write) }
  expect leader.exchange(2, edit replica, 1ms) == :probe
  expect leader.exchange(2, edit replica, 2ms) == :entries(0, writes[..2])
  expect replica.disk.confirmed == 0 and leader.replica.disk.confirmed == 0
  expect leader.exchange(2, edit replica, 3ms) == :entries(2, writes[2..])
  expect leader.exchange(2, edit replica, 4ms) == :entries(3, [])
  expect leader.exchange(2, edit replica, 5ms) is none
  expect replica.catalog.records() == replay(writes)
  expect not leader.rules.is_waiting_for(2) and leader.rules.is_waiting_for(3)
}

test "two nodes out of four aren't a majority" {
  var leader = new_leader(4), replica = new_follower()
  expect leader.append(put("a"))
  for round in 0..4 { _ = leader.exchange(2, edit replica, round * 1ms) }
  expect replica.disk.log.last() == 1 and leader.replica.disk.confirmed == 0
}
