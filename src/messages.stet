// What the nodes send each other. The leader sends requests, and a follower answers each one with
// its status.
import ./catalog { Write }
import ./disk { Disk }
import ./snapshot { Chunk }

// Nodes are numbered from 1.
pub type NodeId = Int where it >= 1

pub const leader_id = 1
pub const first_follower_id = 2

// Where a node is in a list that has an item for each node. Every such list has them all in order,
// including the leader and those that have retired.
pub fn index_of(node: NodeId) -> Int { node - 1 }

pub data Request {
  to: NodeId,

  // This matches an answer to its request. A leader that restarts at that very time uses it again,
  // which does no harm, since either answer is newer than any that it has heard.
  sent_at: Duration,
  confirmed: Size,
  payload: Payload,
}

// The furthest position that the request could bring a catalog to.
pub spec fn Request.reach(self) -> Int {
  if @payload is :chunk(chunk) { max(@confirmed, chunk.position) } else { @confirmed }
}

pub type Payload =
  | probe  // only asks for the status
  | entries(after: Size, writes: List<Write>)
  | chunk(Chunk)

pub spec fn Payload.matches(self, history: [Write]) -> Bool {
  match self {
    :probe => true
    :entries(after, writes) => are_entries_of(history, after, writes)
    :chunk(chunk) => chunk.matches(history)
  }
}

pub spec fn are_entries_of(history: [Write], after: Int, writes: [Write]) -> Bool {
  every index, write in writes { history.get(after + index) == write }
}

// All that a status reports has been saved, so it stays true if the follower crashes.
pub data Status {
  node: NodeId,
  request_sent_at: Duration,
  last: Int,
  confirmed: Size,
  partial: Progress?,
}

pub spec fn Status.is_true_of(self, disk: Disk) -> Bool {
  @last <= disk.log.last() and @confirmed <= disk.confirmed
}

// How many records a follower has of the snapshot at a position.
pub data Progress { position: Size, records: Size }

pub fn Status.records_of(self, position: Size) -> Size {
  if @partial is some(partial) and partial.position == position { partial.records } else { 0 }
}
