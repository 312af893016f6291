import ./messages { Payload }
import ./samples { chunk_of }

fn only_chunk_of(position: Size) -> Request {
  payload = Payload.chunk(chunk_of(position, [], 0, 40))
  Request { to: 2, sent_at: 0s, confirmed: position, payload }
}

test "a late chunk that sets off a delayed install doesn't get the credit for it" {
  var replica = Replica(100), events = List<Event>()
  replica.cut_power_after(2)  // The chunk is saved, but not installed.
  expect answer(edit replica, only_chunk_of(9), edit events) fails _
  replica.recover()
  expect answer(edit replica, only_chunk_of(7), edit events).last == 9
  expect events == [:transfer(2, 9, :installed)]
}
