// What the leader's disk holds for one straggler: the outgoing snapshot that it's being sent, the
// trimmed entries that are kept for it, or both. A reservation outlasts newer snapshots and
// crashes, so that the straggler can finish its transfer and go on from there.
import ./catalog { Catalog, Write, after_write, record_bytes }
import ./log { Log }
import ./messages { NodeId }
import ./outgoing { Outgoing }
import ./snapshot { Snapshot }

// A transfer always starts in the first state, and two things move it on:
//
//                           the follower's log reaches    its kept entries would
//                           the outgoing snapshot         pass their limit
//   snapshot_and_entries    entries_only                  snapshot_only
//   snapshot_only           no reservation                -
//   entries_only            -                             no reservation
//
// In any state, the reservation ends if the follower reaches the latest snapshot, retires, or is
// given up on.
pub type Reservation =
  | snapshot_and_entries(outgoing: Outgoing, message_bytes: Size)  // the entries after the snapshot
  | snapshot_only(outgoing: Outgoing)
  | entries_only(keeping: Keeping)

// The trimmed entries past `after` are kept for a follower. They may take as many bytes as the
// latest snapshot or one message, whichever is larger.
pub data Keeping { after: Size, message_bytes: Size }

// The snapshot that's being sent, or none if the transfer is over.
pub fn Reservation.outgoing(self) -> edit Outgoing? {
  match edit self {
    :snapshot_and_entries(outgoing, _) | :snapshot_only(outgoing) => outgoing
    :entries_only(_) => none
  }
}

// Which entries are kept, or none if the keeping has ended.
pub fn Reservation.keeping(self) -> Keeping? {
  match self {
    :snapshot_and_entries(outgoing, message_bytes) => Keeping {
      after: outgoing.position,
      message_bytes,
    }
    :snapshot_only(_) => none
    :entries_only(keeping) => keeping
  }
}

// True if the two differ only in how much of the outgoing snapshot is copied or set aside.
pub spec fn Reservation.is_same_as(self, other: Reservation) -> Bool {
  @keeping() == other.keeping()
    and if other.outgoing() is some(earlier) {
      @outgoing() is some(outgoing) and outgoing.is_same_snapshot_as(earlier)
    } else {
      @outgoing() is none
    }
}

pub spec fn are_the_same(
  reservations: Map<NodeId, Reservation>,
  others: Map<NodeId, Reservation>,
) -> Bool {
  (every node, _ in reservations { others.has(node) }) and every node, other in others {
    reservations.get(node) is some(reservation) and reservation.is_same_as(other)
  }
}

// Call this just before the write is applied to the latest snapshot.
pub fn prepare_transfers(
  edit reservations: Map<NodeId, Reservation>,
  write: Write,
  latest: Catalog,
) {
  proved require every _, reservation in reservations {
    if reservation.outgoing() is some(outgoing) { outgoing.can_be_read_from(latest.contents()) }
  }

  claim every _, reservation in reservations {
    if reservation.outgoing() is some(outgoing) {
      outgoing.can_be_read_from(after_write(latest.contents(), write))
    }
  }

  claim are_the_same(reservations, old reservations)

  for _, edit reservation in reservations { reservation.prepare_for(write, latest) }
}

fn Reservation.prepare_for(edit self, write: Write, latest: Catalog) {
  proved require if @outgoing() is some(outgoing) { outgoing.can_be_read_from(latest.contents()) }
  claim if @outgoing() is some(outgoing) {
    outgoing.can_be_read_from(after_write(latest.contents(), write))
  }

  claim @is_same_as(old self)

  if edit @outgoing() is some(outgoing) { outgoing.prepare_for(write, latest) }
}

// True if trimming the log as far as `trimmed` would make the kept entries take more bytes than
// both the latest snapshot and one message.
pub spec fn Keeping.is_past_limit(self, log: Log, trimmed: Int, latest: Snapshot) -> Bool {
  bytes = log.size_of(@after, trimmed)
  bytes > latest.catalog.contents().sum(record_bytes) and bytes > @message_bytes
}

spec fn is_outgrown(reservation: Reservation?, log: Log, latest: Snapshot) -> Bool {
  reservation is some(reserved)
    and reserved.keeping() is some(keeping)
    and keeping.is_past_limit(log, log.trimmed, latest)
}

// True if `after` has the outgoing snapshot of `before`, if there was one, and nothing else.
spec fn is_without_entries(after: Reservation?, before: Reservation?) -> Bool {
  if before is some(reservation) and reservation.outgoing() is some(outgoing) {
    after is some(:snapshot_only(same)) and identical(same, outgoing)
  } else {
    after is none
  }
}

// Ends the keeping for each follower whose kept entries have passed their limit. Any transfer goes
// on.
pub fn end_outgrown_keeping(
  edit reservations: Map<NodeId, Reservation>,
  log: Log,
  latest: Snapshot,
) {
  proved require every _, reservation in reservations {
    if reservation.keeping() is some(keeping) { log.dropped <= keeping.after }
  }

  claim every node: NodeId {
    before = (old reservations).get(node)
    after = reservations.get(node)
    if is_outgrown(before, log, latest) {
      is_without_entries(after, before)
    } else {
      identical(after, before)
    }
  }

  var outgrown = List<NodeId>()
  for node, reservation in reservations {
    invariant every other: NodeId {
      outgrown.has(other)
        == (not _rest.has(other) and is_outgrown(reservations.get(other), log, latest))
    }

    if reservation.keeping() is some(keeping) and keeping.has_outgrown_limit(log, latest) {
      outgrown.push(node)
    }
  }

  for index, node in outgrown {
    invariant every other: NodeId {
      before = (old reservations).get(other)
      after = reservations.get(other)
      if outgrown[..index].has(other) {
        is_without_entries(after, before)
      } else {
        identical(after, before)
      }
    }

    match reservations.swap_remove(node) {
      some(:snapshot_and_entries(outgoing, _) | :snapshot_only(outgoing)) =>
        reservations[node] = :snapshot_only(outgoing)
      some(:entries_only(_)) | none => {}
    }
  }
}

fn Keeping.has_outgrown_limit(self, log: Log, latest: Snapshot) -> Bool {
  @after < log.trimmed
    and log.bytes_between(@after, log.trimmed) > max(latest.catalog.bytes, @message_bytes)
}

// Drops the trimmed entries that aren't kept for any follower.
pub fn drop_unkept(edit log: Log, reservations: Map<NodeId, Reservation>) {
  proved require every _, reservation in reservations {
    if reservation.keeping() is some(keeping) { log.dropped <= keeping.after }
  }

  claim log.has_same_entries_as(old log)
  claim every history: List<Write> {
    if (old log).matches(history) { log.matches(history) }
  }

  claim every _, reservation in reservations {
    if reservation.keeping() is some(keeping) { log.dropped <= keeping.after }
  }

  claim log.dropped == log.trimmed
    or any _, reservation in reservations { reservation.keeping()?.after == log.dropped }

  var position = log.trimmed
  for _, reservation in reservations {
    if reservation.keeping() is some(keeping) { position = min(position, keeping.after) }
  }

  log.drop_through(position)
}
