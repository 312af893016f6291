const start = Start { reason: :trimmed(1), records: 4, bytes: 80 }

fn step(step: TransferStep) -> Event { :transfer(3, 9, step) }

// The milestones of a transfer to node 3, if these events follow its start.
fn milestones(events: [Event]) -> List<Milestone> {
  journal = ([step(:started(start))] + events).map(event => TimedEvent { time: 0s, event })
  from_journal(journal)[0].timeline[1..].map(entry => entry.1)
}

test "only the faults at either end of an open transfer are in its story" {
  expect milestones([:fault(2, :crashed)]).is_empty()
  expect milestones([:fault(1, :crashed), :fault(3, :disconnected)])
    == [:fault(1, :crashed), :fault(3, :disconnected)]
  expect milestones([step(:installed), :fault(3, :crashed)]) == [:installed]
}

test "a resumption is a milestone only after a fault" {
  events = [step(:resumed(1)), :fault(3, :crashed), step(:resumed(2)), step(:resumed(3))]
  expect milestones(events) == [:fault(3, :crashed), :resumed(2)]
}

test "the way that a transfer ends" {
  expect milestones([step(:installed), step(:released)]) == [:installed]
  expect milestones([step(:installed), step(:abandoned)]) == [:installed]
  expect milestones([step(:released)]) == [:overtaken]

  // A late copy of the last chunk can still finish it.
  expect milestones([step(:abandoned), step(:installed)]) == [:abandoned, :installed]
}

test "a retirement ends only that node's transfer, and only if it's open" {
  expect milestones([:change(3, :retired), :fault(1, :crashed)]) == [:retired]
  expect milestones([:change(2, :retired), :change(3, :asked_to_retire)]).is_empty()
  expect milestones([step(:installed), :change(3, :retired)]) == [:installed]
  expect milestones([step(:abandoned), :change(3, :retired)]) == [:abandoned]
}
