import ./catalog { Record }
import ./samples { Edit, chunk_of, put, recovered, replay }

// Appends and confirms `count` writes of 20 bytes each.
fn fill(edit replica: Replica, count: Int) {
  for _ in 0..count {
    expect replica.append(put("a", u32(replica.disk.confirmed)))
    replica.confirm(replica.disk.log.last())
  }
}

// After a crash, the catalog has to be the one that the disk would give.
fn restart(edit replica: Replica) {
  replica.restore_power()
  expect replica.catalog.records() == recovered(replica.disk)
}

test "a snapshot is saved at half the budget, and entries go only when room is needed" {
  var replica = Replica(100)
  fill(edit replica, 3)
  expect replica.disk.snapshot.position == 0
  fill(edit replica, 2)
  expect replica.disk.snapshot.position == 3 and replica.disk.log.trimmed == 0
  fill(edit replica, 2)
  expect replica.disk.snapshot.position == 6 and replica.disk.log.trimmed == 2

  // The peak is a full log and two snapshots, as one replaced the other.
  expect replica.disk.usage.peak_log_bytes == 100 and replica.disk.usage.peak_bytes == 140
}

test "a write waits while unconfirmed ones fill half the budget" {
  var replica = Replica(80)
  expect replica.append(put("a")) and replica.append(put("b"))
  expect not replica.append(put("c"))
  expect replica.catalog.records().is_empty()
  replica.confirm(1)
  expect replica.append(put("c"))
}

type Budget = Int where 48 <= it <= 200

test "a power cut at any save loses nothing" (edits: List<Edit>, budget: Budget, saves: u8) {
  writes = edits.map(change => change.write())
  var replica = Replica(budget)
  replica.cut_power_after(saves % 32)
  while replica.disk.confirmed < writes.size {
    {
      replica.confirm(replica.disk.log.last())
      if writes.get(replica.disk.log.last()) is some(write) {
        is_accepted = replica.append(write)
        expect is_accepted
      }
    } catch _ {
      reached = replica.disk.confirmed
      restart(edit replica)
      expect replica.disk.confirmed == reached
      replica.cut_power_after(1 + saves % 5)
    }

    expect replica.catalog.records() == replay(writes[..replica.disk.confirmed])
    expect replica.disk.log.bytes <= budget
  }
}

// A snapshot of four records, which goes in two chunks of 40 bytes.
fn records_at(position: Size) -> List<Record> {
  replay(["p", "q", "r", "s"].map(sku => put(sku, u32(position))))
}

fn chunk(position: Size, offset: Size) -> Chunk {
  chunk_of(position, records_at(position), offset, 40)
}

test "the old catalog serves until the last chunk, wherever the power fails" {
  var replica = Replica(100)
  fill(edit replica, 2)
  working = replica.catalog.records()
  replica.cut_power_after(each(0..4))
  for offset in [0, 2] {
    _ = replica.receive_chunk(chunk(9, offset)) catch _ { break }
  }

  restart(edit replica)
  expect replica.catalog.records() == working and replica.disk.confirmed == 2

  saved = replica.disk.partial?.records.size else 0
  if saved == 0 { expect not replica.receive_chunk(chunk(9, 0)) }
  expect replica.receive_chunk(chunk(9, max(saved, 2)))
  expect replica.catalog.records() == records_at(9)
  expect replica.disk.confirmed == 9 and replica.disk.bytes() == 80
}

test "chunks of two snapshots are never mixed" {
  var replica = Replica(100)
  for (position, offset) in [(7, 2), (7, 0), (9, 2), (9, 0), (7, 2), (7, 0), (9, 0)] {
    expect not replica.receive_chunk(chunk(position, offset))
  }

  expect replica.receive_chunk(chunk(9, 2))
  expect replica.catalog.records() == records_at(9)
  expect not replica.receive_chunk(chunk(9, 0)) and replica.disk.partial is none
}

test "a partial snapshot is dropped once the log overtakes it" {
  var replica = Replica(100)
  expect not replica.receive_chunk(chunk(2, 0))
  fill(edit replica, 2)
  expect replica.disk.partial is none and not replica.receive_chunk(chunk(2, 2))
}

test "an empty snapshot empties the catalog" {
  var replica = Replica(100)
  fill(edit replica, 2)
  expect replica.receive_chunk(chunk_of(9, [], 0, 40))
  expect replica.catalog.records().is_empty()
}

test "compacting saves a snapshot only at a new position, and empties the log" {
  var replica = Replica(100)
  replica.compact()
  expect replica.disk.usage.snapshots_taken == 0
  fill(edit replica, 2)
  for _ in 0..2 {
    replica.compact()
    disk = replica.disk
    expect disk.snapshot.position == 2 and disk.log.bytes == 0 and disk.bytes() == 20
    expect disk.usage.snapshots_taken == 1 and disk.usage.peak_bytes == 40 + 20
  }
}

test "compacting leaves the entries that aren't confirmed, which can still be applied" {
  var replica = Replica(100)
  expect replica.append(put("a")) and replica.append(put("b"))
  confirmed = each(0, 1)
  replica.confirm(confirmed)
  replica.compact()
  expect replica.disk.snapshot.position == confirmed and replica.disk.log.trimmed == confirmed
  expect replica.catalog.records().size == confirmed

  restart(edit replica)
  replica.confirm(2)
  expect replica.catalog.records() == replay([put("a"), put("b")])
}

test "a power cut in compacting keeps the snapshot and the trims that were saved" {
  var replica = Replica(100)
  fill(edit replica, 3)
  working = replica.catalog.records()
  (saves, position, trimmed) = each((0, 0, 0), (1, 3, 0), (2, 3, 1), (3, 3, 2), (4, 3, 3))
  replica.cut_power_after(saves)
  var has_lost_power = false
  replica.compact() catch _ { has_lost_power = true }
  expect has_lost_power == (saves < 4)

  restart(edit replica)
  expect replica.disk.snapshot.position == position and replica.disk.log.trimmed == trimmed
  expect replica.catalog.records() == working
}

test "a snapshot that's partly received outlasts compacting" {
  var replica = Replica(100)
  fill(edit replica, 2)
  expect not replica.receive_chunk(chunk(9, 0))
  replica.compact()
  expect replica.disk.bytes() == 20 + 40
  expect replica.receive_chunk(chunk(9, 2))
  expect replica.catalog.records() == records_at(9)
}
