// Pieces together the story of each snapshot transfer from a run's journal. The nodes can't keep it
// themselves, since a crash would lose it.
import ./events { Event, Fault, Start, TimedEvent, TransferStep }
import ./messages { NodeId, leader_id }

pub type Milestone =
  | started
  | fault(node: NodeId, fault: Fault)
  | resumed(offset: Size)  // for the first time after a fault
  | installed
  | overtaken  // Entries got the follower there first.
  | abandoned  // The follower was silent for too long.
  | retired

pub data Transfer {
  node: NodeId,
  position: Size,
  start: Start,
  timeline: List<(Duration, Milestone)> = [],
  chunks_sent: Int = 0,
  bytes_sent: Int = 0,
  resumptions: Int = 0,  // after a fault or a lost message
  has_ended: Bool = false,
}

// Returns the transfers in the order that they started.
pub fn from_journal(journal: [TimedEvent]) -> List<Transfer> {
  // The leader never starts to send one snapshot to one follower twice.
  var transfers = Map<(Int, Int), Transfer>(), latest = Map<Int, Int>()
  for timed in journal {
    match timed.event {
      :transfer(node, position, step) => {
        if step is :started(start) {
          transfers[(node, position)] = Transfer { node, position, start }
          latest[node] = position
        }

        edit transfer = transfers.get((node, position)) else panic("a transfer starts first")
        transfer.add_step(timed.time, step)
      }
      :fault(failed, fault) => for node, position in latest {
        edit transfer = transfers[(node, position)]
        if not transfer.has_ended and (failed == node or failed == leader_id) {
          transfer.timeline.push((timed.time, :fault(failed, fault)))
        }
      }
      :change(node, change) => if change is :retired
          and latest.swap_remove(node) is some(position) {
        edit transfer = transfers[(node, position)]
        if not transfer.has_ended { transfer.end(timed.time, :retired) }
      }
    }
  }

  transfers.values()
}

fn Transfer.add_step(edit self, time: Duration, step: TransferStep) {
  match step {
    :started(_) => @timeline.push((time, :started))
    :chunk_sent(bytes) => {
      @chunks_sent += 1
      @bytes_sent += bytes
    }
    :resumed(offset) => {
      @resumptions += 1
      if @timeline.last() is some((_, :fault(_, _))) { @timeline.push((time, :resumed(offset))) }
    }
    :installed => @end(time, :installed)
    :released => if not @has_ended { @end(time, :overtaken) }
    :abandoned => if not @has_ended { @end(time, :abandoned) }
  }
}

fn Transfer.end(edit self, time: Duration, outcome: Milestone) {
  @timeline.push((time, outcome))
  @has_ended = true
}
