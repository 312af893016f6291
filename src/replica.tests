import ./samples { Edit, outgoing, put, replay }
import ./snapshot { Outgoing }

// Appends and confirms `count` writes of 20 bytes each.
fn fill(edit replica: Replica, count: Int) {
  for _ in 0..count {
    expect replica.append(put("a", u32(replica.disk.confirmed)))
    replica.confirm(replica.disk.log.last())
  }
}

test "a snapshot is saved at half the budget, and entries go only when room is needed" {
  var replica = Replica.recover(Disk.new(100))
  fill(edit replica, 3)
  expect replica.disk.snapshot.position == 0
  fill(edit replica, 2)
  expect replica.disk.snapshot.position == 3 and replica.disk.log.trimmed == 0
  fill(edit replica, 2)
  expect replica.disk.snapshot.position == 6 and replica.disk.log.trimmed == 2

  // The peak is a full log and two snapshots, as one replaced the other.
  expect replica.disk.usage.peak_log_bytes == 100 and replica.disk.usage.peak_bytes == 140
}

test "a write waits while unconfirmed ones fill half the budget" {
  var replica = Replica.recover(Disk.new(80))
  expect replica.append(put("a")) and replica.append(put("b"))
  expect not replica.append(put("c"))
  expect replica.catalog.records().is_empty()
  replica.confirm(1)
  expect replica.append(put("c"))
}

test "a disk refuses an entry rather than trim one that no snapshot covers" {
  var disk = Disk.new(40)
  expect disk.append(put("a")) and disk.append(put("b"))
  disk.confirm(2)
  expect not disk.append(put("c")) and disk.log.trimmed == 0
}

type Budget = Int where 48 <= it <= 200

test "a power cut at any save loses nothing" (edits: List<Edit>, budget: Budget, saves: u8) {
  writes = edits.map(change => change.write())
  var replica = Replica.recover(Disk.new(budget))
  replica.cut_power_after(saves % 32)
  while replica.disk.confirmed < writes.size {
    {
      replica.confirm(replica.disk.log.last())
      if writes.get(replica.disk.log.last()) is some(write) {
        is_accepted = replica.append(write)
        expect is_accepted
      }
    } catch _ {
      reached = replica.disk.confirmed
      replica = Replica.recover(replica.disk)
      expect replica.disk.confirmed == reached
      replica.cut_power_after(1 + saves % 5)
    }

    expect replica.catalog.records() == replay(writes[..replica.disk.confirmed])
    expect replica.disk.log.bytes <= budget
  }
}

// A snapshot of four records, which goes in two chunks of 40 bytes.
fn snapshot_at(position: Size) -> Outgoing {
  outgoing(position, replay(["p", "q", "r", "s"].map(sku => put(sku, u32(position)))))
}

fn chunk(position: Size, offset: Size) -> Chunk { snapshot_at(position).chunk_at(offset, 40) }

test "a chunk stops at its limit, but always has a record if one is left" {
  expect snapshot_at(9).chunk_at(0, 59).records.size == 2
  expect snapshot_at(9).chunk_at(0, 60).records.size == 3
  expect snapshot_at(9).chunk_at(3, 1).records.size == 1
  expect snapshot_at(9).chunk_at(4, 60).records.is_empty()
}

test "the old catalog serves until the last chunk, wherever the power fails" {
  var replica = Replica.recover(Disk.new(100))
  fill(edit replica, 2)
  working = replica.catalog.records()
  replica.cut_power_after(each(0..4))
  for offset in [0, 2] {
    _ = replica.receive_chunk(chunk(9, offset)) catch _ { break }
  }

  replica = Replica.recover(replica.disk)
  expect replica.catalog.records() == working and replica.disk.confirmed == 2

  saved = replica.disk.partial?.records.size else 0
  if saved == 0 { expect not replica.receive_chunk(chunk(9, 0)) }
  expect replica.receive_chunk(chunk(9, max(saved, 2)))
  expect replica.catalog.records() == snapshot_at(9).records
  expect replica.disk.confirmed == 9 and replica.disk.bytes() == 80
}

test "chunks of two snapshots are never mixed" {
  var replica = Replica.recover(Disk.new(100))
  for (position, offset) in [(7, 2), (7, 0), (9, 2), (9, 0), (7, 2), (7, 0), (9, 0)] {
    expect not replica.receive_chunk(chunk(position, offset))
  }

  expect replica.receive_chunk(chunk(9, 2))
  expect replica.catalog.records() == snapshot_at(9).records
  expect not replica.receive_chunk(chunk(9, 0)) and replica.disk.partial is none
}

test "a partial snapshot is dropped once the log overtakes it" {
  var replica = Replica.recover(Disk.new(100))
  expect not replica.receive_chunk(chunk(2, 0))
  fill(edit replica, 2)
  expect replica.disk.partial is none and not replica.receive_chunk(chunk(2, 2))
}

test "an empty snapshot empties the catalog" {
  var replica = Replica.recover(Disk.new(100))
  fill(edit replica, 2)
  expect replica.receive_chunk(outgoing(9, []).chunk_at(0, 40))
  expect replica.catalog.records().is_empty()
}
