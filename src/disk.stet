// A node's simulated disk, which is all that survives a crash.
//
// Each change is one save, which happens whole or not at all. The power can fail between any two
// saves, and so in the middle of whatever the node was doing.
import ./catalog { Record, Write }
import ./log { Log }
import ./snapshot { Snapshot }

pub type PowerCut {}

pub type Disk {
  pub readonly budget: Size,  // the most bytes that the log may take
  pub readonly log: Log,
  pub readonly snapshot: Snapshot,
  pub readonly confirmed: Size = 0,  // a majority is known to have saved the log up to here
  pub readonly usage: Usage = Usage {},
  power: Power = Power {},
}
  // Entries are trimmed only when the saved snapshot covers them.
  claim @log.trimmed <= @snapshot.position
  claim @snapshot.position <= @confirmed <= @log.last()
  claim @log.bytes <= @budget

// Statistics for the report. No rule reads them.
pub data Usage { snapshots_taken: Int = 0, peak_log_bytes: Int = 0, peak_bytes: Int = 0 }

type Power { saves_left: Size? = none }

fn Power.spend_save(edit self) {
  left = @saves_left else return
  if left == 0 { fail PowerCut {} }
  @saves_left = left - 1
}

pub fn Disk.new(budget: Size) -> Disk {
  Disk { budget, log: Log.empty_after(0), snapshot: Snapshot.of(0, []) }
}

// Lets `saves` more saves through, and fails the rest. With none, the power stays on.
pub fn Disk.cut_power_after(edit self, saves: Size?) { @power.saves_left = saves }

pub fn Disk.bytes(self) -> Int { @log.bytes + @snapshot.bytes }

fn Disk.measure(edit self, extra_bytes: Int = 0) {
  @usage.peak_log_bytes = max(@usage.peak_log_bytes, @log.bytes)
  @usage.peak_bytes = max(@usage.peak_bytes, @bytes() + extra_bytes)
}

// Returns false if there's no room, even after trimming all that the snapshot covers. It trims no
// more than it has to, since a straggler may yet need those entries.
pub fn Disk.append(edit self, write: Write) -> Bool {
  while @log.bytes + write.bytes() > @budget {
    if @log.trimmed == @snapshot.position { return false }
    @power.spend_save()
    @log.trim_first()
  }

  @power.spend_save()
  @log.append(write)
  @measure()
  true
}

pub fn Disk.confirm(edit self, position: Size) {
  require @confirmed <= position <= @log.last()

  @power.spend_save()
  @confirmed = position
}

// Saves the records of the catalog at the confirmed position.
pub fn Disk.save_snapshot(edit self, take records: List<Record>) {
  @power.spend_save()
  newer = Snapshot.of(@confirmed, records)
  @measure(extra_bytes: newer.bytes)  // The old snapshot stays until the new one is whole.
  @snapshot = newer
  @usage.snapshots_taken += 1
}
