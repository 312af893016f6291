// The rules that the leader and the followers share: how to apply entries to a catalog, when to
// save a snapshot of it, and how a received snapshot replaces it.
//
// The budget is split in two. Unconfirmed entries may fill one half, and a snapshot is saved when
// confirmed entries that none covers fill the other. So trimming can always make room, as
// `Replica.append` claims.
import ./catalog { Catalog, Write, replayed }
import ./disk { Disk }
import ./messages { NodeId }
import ./snapshot { Chunk }

// The working catalog is always at the disk's confirmed position.
pub type Replica { pub readonly disk: Disk, pub readonly catalog: Catalog }
  claim every method { @disk.takes_nothing_back_from(old @disk) }

pub spec fn Replica.matches(self, history: [Write]) -> Bool {
  @disk.matches(history) and @catalog.contents() == replayed(history, @disk.confirmed)
}

// The size of the largest write that a log with this budget accepts.
pub fn max_write_bytes(budget: Size) -> Int { budget / 2 }

pub fn Replica.new(budget: Size) -> Replica {
  claim every history: List<Write> { result.matches(history) }

  Replica { disk: Disk.new(budget), catalog: Catalog.of([]) }
}

pub fn Replica.restore_power(edit self) {
  claim @disk.holds_the_same_as(old @disk) and @disk.has_steady_power()
  claim every history: List<Write> {
    if (old self).matches(history) { @matches(history) }
  }

  @disk.restore_power()
}

pub fn Replica.cut_power_after(edit self, saves: Size) { @disk.cut_power_after(saves) }
pub fn Replica.spend_save(edit self) { @disk.spend_save() }
pub fn Replica.compact(edit self) { @disk.compact() }

pub fn Replica.start_transfer(edit self, node: NodeId, message_bytes: Size) {
  @disk.start_transfer(node, message_bytes)
}

pub fn Replica.chunk_for(edit self, node: NodeId, offset: Size, max_bytes: Int) -> Chunk {
  @disk.chunk_for(node, offset, max_bytes)
}

pub fn Replica.release_through(edit self, node: NodeId, last: Int) {
  @disk.release_through(node, last)
}

pub fn Replica.release_all_for(edit self, node: NodeId) { @disk.release_all_for(node) }

// The size of the entries that are saved but not yet applied.
pub spec fn Replica.unconfirmed_size(self) -> Int {
  @disk.log.size_of(@disk.confirmed, @disk.log.last())
}

// Adds the write to the log. Returns false if it has to wait for earlier ones to be confirmed.
pub fn Replica.append(edit self, write: Write) -> Bool {
  claim every history: List<Write> {
    if (old self).matches(history) and history.get((old @disk).log.last()) == write {
      @matches(history)
    }
  }

  claim @disk.reach() <= (old @disk).reach()

  // Trimming can always make room, so only unconfirmed entries can hold a write up.
  claim if succeeds {
    result == (((old self).unconfirmed_size() + write.bytes()) * 2 <= @disk.budget)
  }

  claim @disk.log.last() == (old @disk).log.last() + Int(succeeds and result)
  claim if (old @disk).has_steady_power() { succeeds and @disk.has_steady_power() }

  // However full the log is, a replica that has applied all of it takes the next write.
  claim if succeeds and (old @disk).confirmed == (old @disk).log.last() {
    result or write.bytes() > max_write_bytes(@disk.budget)
  }

  // A snapshot is saved once the confirmed entries that none covers take over half the budget.
  spec covered = (old @disk).snapshot.position
  spec is_due = (old @disk).log.size_of(covered, (old @disk).confirmed) * 2 > (old @disk).budget
  claim if succeeds and result {
    @disk.snapshot.position == if is_due { @disk.confirmed } else { covered }
  }

  unconfirmed_bytes = @disk.log.bytes_between(@disk.confirmed, @disk.log.last())
  if unconfirmed_bytes + write.bytes() > max_write_bytes(@disk.budget) { return false }
  if @is_snapshot_due() { @disk.save_snapshot() }
  @disk.append(write)
}

fn Replica.is_snapshot_due(self) -> Bool {
  @disk.log.bytes_between(@disk.snapshot.position, @disk.confirmed) > @disk.budget / 2
}

// Applies the entries up to `position`, or as many of them as are in the log.
pub fn Replica.confirm(edit self, position: Int) {
  claim every history: List<Write> {
    if (old self).matches(history) { @matches(history) }
  }

  claim @disk.confirmed == (old @disk).confirmed
    or @disk.confirmed == min(position, @disk.log.last())
  claim if succeeds { @disk.confirmed >= min(position, @disk.log.last()) }

  applied = @disk.confirmed
  target = min(position, @disk.log.last())
  if target <= applied { return }
  @disk.confirm(target)
  @disk.log.apply_to(edit @catalog, applied, @disk.confirmed)
}

// Returns true if the chunk completed a snapshot, which has now replaced the catalog.
pub fn Replica.receive_chunk(edit self, chunk: Chunk) -> Bool {
  // Until then, the working catalog is left alone.
  claim (succeeds and result) or identical(@catalog, old @catalog)
  claim every history: List<Write> {
    if (old self).matches(history) and chunk.matches(history) { @matches(history) }
  }

  @disk.save_chunk(chunk)
  if not @disk.install_if_whole() { return false }
  @catalog = @disk.snapshot.catalog
  true
}
