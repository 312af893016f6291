// What the leader sends to a follower that has answered: entries, or a snapshot in chunks. This is
// where transfers start, resume and end.
part of leader

// True if a follower's next entry is trimmed, or if the entries that it lacks and the snapshot
// covers take more bytes than both the snapshot and one message. The entries that are kept for it
// count as part of the log.
spec fn is_snapshot_better(disk: Disk, status: Status, policy: Policy) -> Bool {
  missing = disk.log.size_of(status.last, disk.snapshot.position)
  is_kept = disk.keeping_for(status.node) is some(keeping) and keeping.after <= status.last
  (status.last < disk.log.trimmed and not is_kept)
    or (missing > disk.snapshot.catalog.contents().sum(record_bytes)
      and missing > policy.message_bytes)
}

// Says why the follower that sent `status` should get the snapshot, or returns none if it should
// get entries.
fn reason_for_snapshot(disk: Disk, status: Status, policy: Policy) -> Reason? {
  claim (result is not none) == is_snapshot_better(disk, status, policy)

  last = status.last
  if last < disk.trimmed_for(status.node) { return :trimmed(last + 1) }
  if last >= disk.snapshot.position { return none }

  // Entries that fit in one message can't be beaten.
  entry_bytes = disk.log.bytes_between(last, disk.snapshot.position)
  if entry_bytes > max(disk.snapshot.catalog.bytes, policy.message_bytes) {
    return :smaller(entry_bytes)
  }

  none
}

// Ends, resumes or starts the transfer to the follower that sent `status`. One that's under way
// isn't given up for a newer snapshot, or steady writes could keep every transfer from finishing.
fn plan_transfer(
  edit replica: Replica,
  status: Status,
  was_probed: Bool,
  policy: Policy,
  edit events: List<Event>,
) {
  claim every history: List<Write> {
    if (old replica).matches(history) { replica.matches(history) }
  }

  claim replica.disk.log.last() == (old replica).disk.log.last()

  spec disk = (old replica).disk
  claim if succeeds {
    planned = replica.disk.outgoing_to(status.node)
    if disk.outgoing_to(status.node) is some(outgoing) and status.last < outgoing.position {
      planned == outgoing
    } else if is_snapshot_better(disk, status, policy) {
      planned is some(started) and started.is_copy_of(disk.snapshot)
    } else {
      planned is none
    }
  }

  // So the leader never needs an entry that it no longer has.
  claim if succeeds {
    replica.disk.outgoing_to(status.node) is not none
      or status.last >= replica.disk.trimmed_for(status.node)
  }

  // No entry is kept for a follower that has reached the latest snapshot.
  claim if succeeds and status.last >= disk.snapshot.position {
    replica.disk.keeping_for(status.node) is none
  }

  // Until then, the entries are kept from the start of a transfer, and go only as it gets them.
  claim if succeeds and status.last < disk.snapshot.position {
    sent = replica.disk.outgoing_to(status.node)?.position
    kept_after = replica.disk.keeping_for(status.node)?.after
    if sent is not none and sent != disk.outgoing_to(status.node)?.position {
      kept_after == sent
    } else if disk.keeping_for(status.node) is some(keeping) {
      kept_after is some(after) and after == max(keeping.after, status.last)
    } else {
      kept_after is none
    }
  }

  node = status.node
  sending = replica.disk.outgoing_to(node)?.position
  replica.release_through(node, status.last)
  if sending is some(position) {
    if status.last < position {
      if was_probed {
        events.push(:transfer(node, position, :resumed(status.records_of(position))))
      }

      return
    }

    events.push(:transfer(node, position, :released))
  }

  reason = reason_for_snapshot(replica.disk, status, policy) else return
  replica.start_transfer(node, policy.message_bytes)
  snapshot = replica.disk.snapshot
  start = Start { reason, records: snapshot.catalog.products.size, bytes: snapshot.catalog.bytes }
  events.push(:transfer(node, snapshot.position, :started(start)))
}

// Returns none if the follower is up to date.
fn next_payload(
  edit replica: Replica,
  status: Status,
  policy: Policy,
  edit events: List<Event>,
) -> Payload? {
  spec disk = (old replica).disk
  claim every history: List<Write> {
    if (old replica).matches(history) { replica.matches(history) }
  }

  claim every history: List<Write> {
    if disk.matches(history) and result is some(payload) { payload.matches(history) }
  }

  // A transfer goes on from the records that the follower has saved, and entries from its last one.
  claim if disk.outgoing_to(status.node) is some(snapshot) {
    result is some(:chunk(chunk))
      and chunk.position == snapshot.position
      and chunk.offset
        == if status.partial is some(saved) and saved.position == snapshot.position {
          saved.records
        } else {
          0
        }
      and (chunk.records.size > 0 or chunk.offset == chunk.total)
  } else if status.last == disk.log.last() and status.confirmed == disk.confirmed {
    result is none
  } else {
    result is some(:entries(after, writes))
      and after == status.last
      and (writes.size > 0 or after == disk.log.last())
  }

  if replica.disk.outgoing_to(status.node)?.position is some(position) {
    chunk = replica.chunk_for(status.node, status.records_of(position), policy.message_bytes)
    events.push(
      :transfer(status.node, chunk.position, :chunk_sent(chunk.records.sum(record_bytes)))
    )
    return :chunk(chunk)
  }

  log = replica.disk.log
  if status.last == log.last() and status.confirmed == replica.disk.confirmed { return none }
  :entries(status.last, log.batch_after(status.last, policy.message_bytes))
}

// Frees what was reserved for a follower that has gone away. A transfer of the latest snapshot
// takes no extra space, so that one goes on.
fn give_up_on(edit replica: Replica, node: NodeId, edit events: List<Event>) {
  claim every history: List<Write> {
    if (old replica).matches(history) { replica.matches(history) }
  }

  claim replica.disk.log.last() == (old replica).disk.log.last()

  reservation = replica.disk.reservation_for(node) else return
  sending = reservation.outgoing()?.position
  if sending == replica.disk.snapshot.position { return }
  replica.release_all_for(node)
  if sending is some(position) { events.push(:transfer(node, position, :abandoned)) }
}
