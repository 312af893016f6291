// What the leader's disk holds for one straggler: the outgoing snapshot that it's being sent, the
// trimmed entries that are kept for it, or both. A reservation outlasts newer snapshots and
// crashes, so that the straggler can finish its transfer and go on from there.
import ./outgoing { Outgoing }

// A transfer always starts in the first state, and two things move it on:
//
//                           the follower's log reaches    its kept entries would
//                           the outgoing snapshot         pass their limit
//   snapshot_and_entries    entries_only                  snapshot_only
//   snapshot_only           no reservation                -
//   entries_only            -                             no reservation
//
// In any state, the reservation ends if the follower reaches the latest snapshot, retires, or is
// given up on.
pub type Reservation =
  | snapshot_and_entries(outgoing: Outgoing, message_bytes: Size)  // the entries after the snapshot
  | snapshot_only(outgoing: Outgoing)
  | entries_only(keeping: Keeping)

// The trimmed entries past `after` are kept for a follower. They may take as many bytes as the
// latest snapshot or one message, whichever is larger.
pub data Keeping { after: Size, message_bytes: Size }

// The snapshot that's being sent, or none if the transfer is over.
pub fn Reservation.outgoing(self) -> edit Outgoing? {
  match edit self {
    :snapshot_and_entries(outgoing, _) | :snapshot_only(outgoing) => outgoing
    :entries_only(_) => none
  }
}

// Which entries are kept, or none if the keeping has ended.
pub fn Reservation.keeping(self) -> Keeping? {
  match self {
    :snapshot_and_entries(outgoing, message_bytes) => Keeping {
      after: outgoing.position,
      message_bytes,
    }
    :snapshot_only(_) => none
    :entries_only(keeping) => keeping
  }
}
