// A node's simulated disk.
//
// Each change is one save, which happens whole or not at all. The power can fail between any two
// saves, and so in the middle of whatever the node was doing.
import ./catalog { Catalog, Record, Write, record_bytes }
import ./log { Log }
import ./messages { NodeId }
import ./outgoing { Outgoing }
import ./reservation {
  Keeping, Reservation, are_the_same, drop_unkept, end_outgrown_keeping, prepare_transfers,
}
import ./snapshot { Chunk, Partial, Snapshot }

pub type PowerCut {}

pub type Disk {
  pub readonly budget: Size,  // the most bytes that the log may take
  pub readonly log: Log,
  pub readonly snapshot: Snapshot,
  pub readonly confirmed: Size = 0,  // a majority is known to have saved the log up to here
  pub readonly partial: Partial? = none,
  pub readonly reservations: Map<NodeId, Reservation> = Map(),  // Only a leader has any.
  pub readonly usage: Usage = Usage {},
  power: Power = Power {},
}
  // Entries are trimmed only when the saved snapshot covers them.
  claim @log.trimmed <= @snapshot.position
  claim @snapshot.position <= @confirmed <= @log.last()
  claim @log.bytes <= @budget
  claim if @partial is some(partial) { partial.position > @log.last() }
  claim every _, reservation in @reservations {
    if reservation.outgoing() is some(outgoing) {
      outgoing.position <= @snapshot.position
        and outgoing.can_be_read_from(@snapshot.catalog.contents())
    }
  }

  // The trimmed entries that are stored are just those that are kept for some follower.
  claim every _, reservation in @reservations {
    if reservation.keeping() is some(keeping) {
      @log.dropped <= keeping.after <= @snapshot.position
    }
  }
  claim @log.dropped == @log.trimmed
    or any _, reservation in @reservations { reservation.keeping()?.after == @log.dropped }

  claim every method { @takes_nothing_back_from(old self) }

// The catalog's position, the end of the log and a transfer's chunks only ever move on.
pub spec fn Disk.takes_nothing_back_from(self, before: Disk) -> Bool {
  @confirmed >= before.confirmed and @log.last() >= before.log.last() and @loses_no_chunk_of(before)
}

// Saved chunks go only for a newer snapshot, or once the log has reached their position.
spec fn Disk.loses_no_chunk_of(self, before: Disk) -> Bool {
  earlier = before.partial else return true
  if @log.last() >= earlier.position { return true }
  later = @partial else return false
  later.position > earlier.position
    or (later.position == earlier.position and earlier.records.is_prefix_of(later.records))
}

// True if the two differ in nothing but the power.
pub spec fn Disk.holds_the_same_as(self, other: Disk) -> Bool {
  identical(self, Disk { ..other, power: @power })
}

// True if the two are sending the same snapshots to the same followers.
pub spec fn Disk.sends_the_same_as(self, other: Disk) -> Bool {
  every node: NodeId {
    if other.outgoing_to(node) is some(earlier) {
      @outgoing_to(node) is some(outgoing) and outgoing.is_same_snapshot_as(earlier)
    } else {
      @outgoing_to(node) is none
    }
  }
}

pub spec fn Disk.matches(self, history: [Write]) -> Bool {
  @log.matches(history)
    and @snapshot.matches(history)
    and (if @partial is some(partial) { partial.matches(history) } else { true })
    and every _, reservation in @reservations {
      if reservation.outgoing() is some(outgoing) { outgoing.matches(history) }
    }
}

// The records of the snapshot, after the confirmed entries that follow it.
pub spec fn Disk.recovered(self) -> List<Record> {
  @log.applied_to(@snapshot.catalog.contents(), @snapshot.position, @confirmed)
}

// The furthest position that the catalog has reached, or would by finishing its partial snapshot.
pub spec fn Disk.reach(self) -> Int { max(@confirmed, @partial?.position else 0) }

// True if the snapshot is of the catalog, and was saved only if the last one wasn't, and the log
// has just the entries that weren't confirmed.
pub spec fn Disk.is_compaction_of(self, before: Disk) -> Bool {
  was_behind = before.snapshot.position != before.confirmed
  @snapshot.position == @log.trimmed == before.confirmed
    and @usage.snapshots_taken == before.usage.snapshots_taken + Int(was_behind)
    and @log.bytes == before.log.size_of(before.confirmed, before.log.last())
}

// True if no power cut is on its way.
pub spec fn Disk.has_steady_power(self) -> Bool { @power.saves_left is none }

// Statistics for the report. No rule reads them.
pub data Usage {
  snapshots_taken: Int = 0,
  snapshots_installed: Int = 0,
  peak_log_bytes: Int = 0,
  peak_bytes: Int = 0,
}

type Power { saves_left: Size? = none }

fn Power.spend_save(edit self) {
  left = @saves_left else return
  if left == 0 { fail PowerCut {} }
  @saves_left = left - 1
}

pub fn Disk.new(budget: Size) -> Disk {
  claim every history: List<Write> { result.matches(history) }

  Disk {
    budget,
    log: Log.empty_after(0),
    snapshot: Snapshot { position: 0, catalog: Catalog.of([]) },
  }
}

// Lets `saves` more saves through, and fails the rest.
pub fn Disk.cut_power_after(edit self, saves: Size) { @power.saves_left = saves }

// Lets every save through again, whether the power has failed or was still to.
pub fn Disk.restore_power(edit self) { @power.saves_left = none }

// Stands for a save of something that's stored beside the log and snapshots, and takes no space.
pub fn Disk.spend_save(edit self) { @power.spend_save() }

pub fn Disk.bytes(self) -> Int {
  kept_entry_bytes = @log.bytes_between(@log.dropped, @log.trimmed)
  var bytes = @log.bytes + kept_entry_bytes + @snapshot.catalog.bytes + (@partial?.bytes else 0)

  // A snapshot is stored once, however many followers it's being sent to.
  var counted = Set<Int>()
  for _, reservation in @reservations {
    outgoing = reservation.outgoing() else continue
    if outgoing.position != @snapshot.position and counted.add(outgoing.position) {
      bytes += outgoing.bytes
    }
  }

  bytes
}

pub fn Disk.reservation_for(self, node: NodeId) -> read Reservation? {
  claim identical(result, @reservations.get(node))

  // Nearly every request asks this, and there are usually none, so it's worth skipping the search.
  if @reservations.is_empty() { none } else { @reservations.get(node) }
}

// The snapshot that's being sent to the follower, if any is.
pub fn Disk.outgoing_to(self, node: NodeId) -> read Outgoing? {
  (try @reservation_for(node)).outgoing()
}

// Which entries are kept for the follower, if any are.
pub fn Disk.keeping_for(self, node: NodeId) -> Keeping? { (try @reservation_for(node)).keeping() }

// The position just before the first entry that the follower may be sent. Entries that are kept for
// another follower don't count.
pub fn Disk.trimmed_for(self, node: NodeId) -> Int {
  min(@log.trimmed, @keeping_for(node)?.after else @log.trimmed)
}

fn Disk.measure(edit self) {
  @usage.peak_log_bytes = max(@usage.peak_log_bytes, @log.bytes)
  @usage.peak_bytes = max(@usage.peak_bytes, @bytes())
}

// Returns false if there's no room, even after trimming all that the snapshot covers. It trims no
// more than it has to, since a straggler may yet need those entries.
pub fn Disk.append(edit self, write: Write) -> Bool {
  claim every history: List<Write> {
    if (old self).matches(history) and history.get((old @log).last()) == write { @matches(history) }
  }

  spec before = old @log
  claim if succeeds {
    result == (before.size_of(@snapshot.position, before.last()) + write.bytes() <= @budget)
  }

  claim @log.last() == before.last() + Int(succeeds and result)
  claim @reach() <= (old self).reach()
  claim @log.trimmed == before.trimmed
    or before.size_of(@log.trimmed - 1, before.last()) + write.bytes() > @budget
  claim if (old self).has_steady_power() { succeeds and @has_steady_power() }

  while @log.bytes + write.bytes() > @budget {
    invariant @log.is_tail_of(before)
    invariant @log.trimmed == before.trimmed
      or before.size_of(@log.trimmed - 1, before.last()) + write.bytes() > @budget

    if @log.trimmed == @snapshot.position { return false }
    @trim_first()
  }

  prove @log.bytes == before.size_of(@log.trimmed, before.last())
  prove before.size_of(@snapshot.position, before.last()) <= @log.bytes

  @power.spend_save()
  @log.append(write)
  if @partial?.position == @log.last() { @partial = none }  // The log has overtaken it.
  @measure()
  true
}

// Keeping ends for each follower whose kept entries this one would take past their limit.
fn Disk.trim_first(edit self) {
  proved require @log.trimmed < @snapshot.position
  claim every history: List<Write> {
    if (old self).matches(history) { @matches(history) }
  }

  claim @log.is_tail_of(old @log) and @log.trimmed == (old @log).trimmed + Int(succeeds)
  claim @sends_the_same_as(old self)
  claim if (old self).has_steady_power() { succeeds and @has_steady_power() }
  claim every node: NodeId {
    before = (old self).keeping_for(node)
    if succeeds
        and before is some(keeping)
        and keeping.is_past_limit(old @log, @log.trimmed, @snapshot) {
      @keeping_for(node) is none
    } else {
      @keeping_for(node) == before
    }
  }

  @power.spend_save()
  @log.trim_first()
  end_outgrown_keeping(edit @reservations, @log, @snapshot)
  drop_unkept(edit @log, @reservations)
}

pub fn Disk.confirm(edit self, position: Size) {
  require @confirmed <= position <= @log.last()

  @power.spend_save()
  @confirmed = position
}

// Saves a snapshot at the confirmed position. A catalog can be far larger than a log, so this
// brings the old snapshot up to date and doesn't copy every record.
pub fn Disk.save_snapshot(edit self) {
  claim every history: List<Write> {
    if (old self).matches(history) { @matches(history) }
  }

  claim @sends_the_same_as(old self)
  claim if (old self).has_steady_power() { succeeds and @has_steady_power() }
  claim @snapshot.position == if succeeds { @confirmed } else { (old @snapshot).position }
  claim @usage.snapshots_taken == (old @usage).snapshots_taken + Int(succeeds)

  @power.spend_save()
  bytes_before = @bytes()
  for done in @snapshot.position..@confirmed {
    invariant are_the_same(@reservations, old @reservations)

    write = @log.at(done + 1)
    prepare_transfers(edit @reservations, write, @snapshot.catalog)
    @snapshot.catalog.apply(write)
  }

  @snapshot.position = @confirmed

  // The space is that of a real disk, where the old snapshot stays until the new one is whole.
  @usage.peak_bytes = max(@usage.peak_bytes, bytes_before + @snapshot.catalog.bytes)
  @usage.snapshots_taken += 1
}

// Brings the snapshot up to the confirmed position, and trims all that it covers. Unconfirmed
// entries stay, since no snapshot may have them and the leader may be counting on this copy.
pub fn Disk.compact(edit self) {
  claim every history: List<Write> {
    if (old self).matches(history) { @matches(history) }
  }

  claim @confirmed == old @confirmed and @log.last() == (old @log).last()
  claim @sends_the_same_as(old self)
  claim if succeeds { @is_compaction_of(old self) }
  claim if (old self).has_steady_power() { succeeds }

  if @snapshot.position < @confirmed { @save_snapshot() }
  while @log.trimmed < @snapshot.position { @trim_first() }
}

// Reserves the latest snapshot for a follower, and from now on keeps the entries after it, in place
// of any that were kept for it before.
pub fn Disk.start_transfer(edit self, node: NodeId, message_bytes: Size) {
  claim every history: List<Write> {
    if (old self).matches(history) { @matches(history) }
  }

  claim @log.has_same_entries_as(old @log)

  @power.spend_save()
  @reservations[node] = :snapshot_and_entries(Outgoing.of(@snapshot), message_bytes)
  drop_unkept(edit @log, @reservations)
}

// Reads a chunk of the snapshot that's being sent to the follower. That's no save.
pub fn Disk.chunk_for(edit self, node: NodeId, offset: Size, max_bytes: Int) -> Chunk {
  edit outgoing = @reservations[node].outgoing() else panic("a transfer is under way")
  outgoing.chunk_at(offset, max_bytes, @snapshot.catalog)
}

// Frees whatever the follower no longer needs, now that its log ends at `last`. If that's nothing,
// it's no save.
pub fn Disk.release_through(edit self, node: NodeId, last: Int) {
  claim every history: List<Write> {
    if (old self).matches(history) { @matches(history) }
  }

  claim @log.has_same_entries_as(old @log)

  reservation = @reservation_for(node) else return
  if last >= @snapshot.position { return @release_all_for(node) }
  match reservation {
    :snapshot_and_entries(outgoing, message_bytes) => if last >= outgoing.position {
      @keep_only(node, Keeping { after: last, message_bytes })
    }
    :snapshot_only(outgoing) => if last >= outgoing.position { @release_all_for(node) }
    :entries_only(keeping) => if last > keeping.after {
      @keep_only(node, Keeping { ..keeping, after: last })
    }
  }
}

// Cuts the follower's reservation down to these entries.
fn Disk.keep_only(edit self, node: NodeId, keeping: Keeping) {
  proved require @log.dropped <= keeping.after <= @snapshot.position
  claim every history: List<Write> {
    if (old self).matches(history) { @matches(history) }
  }

  claim @log.has_same_entries_as(old @log)

  @power.spend_save()
  @reservations[node] = :entries_only(keeping)
  drop_unkept(edit @log, @reservations)
}

// Ends a follower's transfer and the keeping of its entries.
pub fn Disk.release_all_for(edit self, node: NodeId) {
  claim every history: List<Write> {
    if (old self).matches(history) { @matches(history) }
  }

  claim @log.has_same_entries_as(old @log)

  @power.spend_save()
  _ = @reservations.swap_remove(node)
  drop_unkept(edit @log, @reservations)
}

spec fn Disk.needs(self, chunk: Chunk) -> Bool {
  if @partial is some(partial) and partial.position >= chunk.position {
    partial.position == chunk.position and partial.records.size == chunk.offset
  } else {
    chunk.position > @log.last() and chunk.offset == 0
  }
}

// Saves a chunk that continues the partial snapshot, or begins a newer one. Any other is a late
// copy, or follows one that was lost, and is ignored.
pub fn Disk.save_chunk(edit self, chunk: Chunk) {
  claim every history: List<Write> {
    if (old self).matches(history) and chunk.matches(history) { @matches(history) }
  }

  // The chunk that a transfer needs next is never ignored.
  claim if succeeds and (old self).needs(chunk) {
    @partial is some(partial)
      and partial.position == chunk.position
      and partial.records.size == chunk.offset + chunk.records.size
  }

  if chunk.position <= @log.last() { return }
  if chunk.offset == 0 and chunk.position > (@partial?.position else 0) {
    @power.spend_save()
    @partial = Partial { position: chunk.position, total: chunk.total }
  }

  edit partial = @partial else return
  if chunk.position != partial.position or chunk.offset != partial.records.size { return }
  @power.spend_save()
  partial.records.extend(chunk.records)
  partial.bytes += chunk.records.sum(record_bytes)
  @measure()
}

// If the partial snapshot is whole, it replaces the saved one and the log, and this returns true.
pub fn Disk.install_if_whole(edit self) -> Bool {
  claim every history: List<Write> {
    if (old self).matches(history) { @matches(history) }
  }

  claim if succeeds {
    result == ((old @partial) is some(partial) and partial.records.size == partial.total)
  }

  if not (@partial?.is_whole() else false) { return false }
  @power.spend_save()
  whole = @partial.take() else panic("there's a whole snapshot")
  @log = Log.empty_after(whole.position)
  @reservations.clear()  // They relied on the old log and snapshot.
  @confirmed = whole.position
  @snapshot = Snapshot { position: whole.position, catalog: Catalog.of(whole.records) }
  @usage.snapshots_installed += 1
  true
}
