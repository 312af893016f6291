// A follower's rules. It remembers nothing but its replica, and a request that's late or repeated
// does no harm.
import ./catalog { Write }
import ./messages { Request, Status }
import ./replica { Replica }

pub fn answer(edit replica: Replica, request: Request) -> Status {
  match request.payload {
    :probe => {}
    :entries(after, writes) => append_entries(edit replica, after, writes, request.confirmed)
  }

  replica.confirm(request.confirmed)
  Status {
    node: request.to,
    request_sent_at: request.sent_at,
    last: replica.disk.log.last(),
    confirmed: replica.disk.confirmed,
  }
}

// Appends the writes that continue the log, and skips any that it has already.
fn append_entries(edit replica: Replica, after: Size, writes: [Write], confirmed: Size) {
  for index, write in writes {
    if after + index != replica.disk.log.last() { continue }
    replica.confirm(confirmed)  // Only confirmed entries can make room for the next one.
    if not replica.append(write) { return }
  }
}
