// A follower's rules. It remembers nothing but its replica, and a request that's late or repeated
// does no harm.
import ./catalog { Write }
import ./events { Event }
import ./messages { Progress, Request, Status, are_entries_of }
import ./replica { Replica }

pub fn answer(edit replica: Replica, request: Request, edit events: List<Event>) -> Status {
  claim replica.disk.takes_nothing_back_from((old replica).disk)
  claim every history: List<Write> {
    if (old replica).matches(history) and request.payload.matches(history) {
      replica.matches(history)
    }
  }

  // It applies nothing that the leader hasn't vouched for, and reports just what it has saved.
  claim replica.disk.reach() <= max((old replica).disk.reach(), request.reach())
  claim if succeeds {
    result.node == request.to
      and result.last == replica.disk.log.last()
      and result.confirmed == replica.disk.confirmed
      and result.partial?.position == replica.disk.partial?.position
      and result.partial?.records == replica.disk.partial?.records.size
  }

  match request.payload {
    :probe => {}
    :entries(after, writes) => append_entries(edit replica, after, writes, request.confirmed)
    :chunk(chunk) => if replica.receive_chunk(chunk) {
      events.push(:transfer(request.to, replica.disk.snapshot.position, :installed))
    }
  }

  replica.confirm(request.confirmed)
  Status {
    node: request.to,
    request_sent_at: request.sent_at,
    last: replica.disk.log.last(),
    confirmed: replica.disk.confirmed,
    partial: replica.disk.partial.map(partial => {
      Progress { position: partial.position, records: partial.records.size }
    }),
  }
}

// Appends the writes that continue the log, and skips any that it has already.
fn append_entries(edit replica: Replica, after: Size, writes: [Write], confirmed: Size) {
  claim every history: List<Write> {
    if (old replica).matches(history) and are_entries_of(history, after, writes) {
      replica.matches(history)
    }
  }

  claim replica.disk.reach() <= max((old replica).disk.reach(), confirmed)

  for index, write in writes {
    invariant replica.disk.reach() <= max((old replica).disk.reach(), confirmed)

    if after + index != replica.disk.log.last() { continue }
    replica.confirm(confirmed)  // Only confirmed entries can make room for the next one.
    if not replica.append(write) { return }
  }
}
