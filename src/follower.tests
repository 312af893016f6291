import ./messages { Payload }
import ./samples { chunk_of, put, replay }

test "a follower skips entries that it has, and those that would leave a gap" {
  var replica = Replica(200), events = List<Event>()
  writes = [put("a"), put("b"), put("c"), put("d")]
  for (from, to, last) in [(0, 2, 2), (0, 1, 2), (3, 4, 2), (1, 3, 3)] {
    payload = Payload.entries(from, writes[from..to])
    request = Request { to: 2, sent_at: 0s, confirmed: 4, payload }
    expect answer(edit replica, request, edit events).last == last
    expect replica.catalog.records() == replay(writes[..last])
  }
}

fn only_chunk_of(position: Size) -> Request {
  payload = Payload.chunk(chunk_of(position, [], 0, 40))
  Request { to: 2, sent_at: 0s, confirmed: position, payload }
}

test "a late chunk that sets off a delayed install doesn't get the credit for it" {
  var replica = Replica(100), events = List<Event>()
  replica.cut_power_after(2)  // The chunk is saved, but not installed.
  expect answer(edit replica, only_chunk_of(9), edit events) fails _
  replica.restore_power()
  expect answer(edit replica, only_chunk_of(7), edit events).last == 9
  expect events == [:transfer(2, 9, :installed)]
}
