import ./samples { Edit, put, replay }

// Appends and confirms `count` writes of 20 bytes each.
fn fill(edit replica: Replica, count: Int) {
  for _ in 0..count {
    expect replica.append(put("a", u32(replica.disk.confirmed)))
    replica.confirm(replica.disk.log.last())
  }
}

test "a snapshot is saved at half the budget, and entries go only when room is needed" {
  var replica = Replica.recover(Disk.new(100))
  fill(edit replica, 3)
  expect replica.disk.snapshot.position == 0
  fill(edit replica, 2)
  expect replica.disk.snapshot.position == 3 and replica.disk.log.trimmed == 0
  fill(edit replica, 2)
  expect replica.disk.snapshot.position == 6 and replica.disk.log.trimmed == 2

  // The peak is a full log and two snapshots, as one replaced the other.
  expect replica.disk.usage.peak_log_bytes == 100 and replica.disk.usage.peak_bytes == 140
}

test "a write waits while unconfirmed ones fill half the budget" {
  var replica = Replica.recover(Disk.new(80))
  expect replica.append(put("a")) and replica.append(put("b"))
  expect not replica.append(put("c"))
  expect replica.catalog.records().is_empty()
  replica.confirm(1)
  expect replica.append(put("c"))
}

test "a disk refuses an entry rather than trim one that no snapshot covers" {
  var disk = Disk.new(40)
  expect disk.append(put("a")) and disk.append(put("b"))
  disk.confirm(2)
  expect not disk.append(put("c")) and disk.log.trimmed == 0
}

type Budget = Int where 48 <= it <= 200

test "a power cut at any save loses nothing" (edits: List<Edit>, budget: Budget, saves: u8) {
  writes = edits.map(change => change.write())
  var replica = Replica.recover(Disk.new(budget))
  replica.cut_power_after(saves % 32)
  while replica.disk.confirmed < writes.size {
    {
      replica.confirm(replica.disk.log.last())
      if writes.get(replica.disk.log.last()) is some(write) {
        is_accepted = replica.append(write)
        expect is_accepted
      }
    } catch _ {
      reached = replica.disk.confirmed
      replica = Replica.recover(replica.disk)
      expect replica.disk.confirmed == reached
      replica.cut_power_after(1 + saves % 5)
    }

    expect replica.catalog.records() == replay(writes[..replica.disk.confirmed])
    expect replica.disk.log.bytes <= budget
  }
}
