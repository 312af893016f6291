// What happens in a run that the report may tell of. No rule reads these.
import ./messages { NodeId }

// Why the leader sends a snapshot and not entries.
pub type Reason =
  | trimmed(needed: Int)       // the follower's next entry is gone
  | smaller(entry_bytes: Int)  // the entries that the snapshot stands for take more room

pub data Start { reason: Reason, records: Size, bytes: Int }

pub type TransferStep =
  | started(Start)
  | chunk_sent(bytes: Int)
  | resumed(offset: Size)
  | installed
  | released   // The follower has reached the snapshot's position.
  | abandoned  // The follower was silent for too long, and there's a newer snapshot.

pub type Fault = crashed | disconnected

// A step in a node's joining or leaving.
pub type Change = joined | promoted | asked_to_retire | retired

pub type Event =
  | transfer(node: NodeId, position: Size, step: TransferStep)
  | fault(node: NodeId, fault: Fault)
  | change(node: NodeId, change: Change)

pub data TimedEvent { time: Duration, event: Event }
