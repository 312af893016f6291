// A replica's log. Positions count writes from 1, and 0 is the position of an empty catalog.
//
// A trimmed entry no longer counts toward the log's size, but can be read until it's dropped.
// That's how the leader keeps entries for a straggler.
import ./catalog { Catalog, Record, Write, after_write, replayed }

// `offset` is how many bytes were appended before this entry, so that any stretch of the log can be
// measured without a walk through it.
type Entry { write: Write, offset: Int }

pub type Log {
  entries: Deque<Entry>,
  end_offset: Int = 0,
  pub readonly dropped: Size,  // the position just before the first entry
  pub readonly trimmed: Size,  // the position just before the first entry that isn't trimmed
  pub readonly bytes: Int = 0,
}
  claim @dropped <= @trimmed <= @dropped + @entries.size
  claim @bytes == @entries.items()[@trimmed - @dropped..].sum(entry => entry.write.bytes())
  claim every index, entry in @entries.items() {
    entry.offset + @entries.items()[index..].sum(later => later.write.bytes()) == @end_offset
  }

// The size of the entries after `after`, up to and including `through`, added up one by one.
pub spec fn Log.size_of(self, after: Int, through: Int) -> Int {
  if not (@dropped <= after <= through <= @dropped + @entries.size) { return 0 }
  @entries.items()[after - @dropped..through - @dropped].sum(entry => entry.write.bytes())
}

pub spec fn Log.matches(self, history: [Write]) -> Bool {
  @dropped + @entries.size <= history.size
    and every index, entry in @entries.items() { entry.write == history[@dropped + index] }
}

// What `records` become by the entries after `after`, up to and including `through`.
pub spec fn Log.applied_to(self, records: [Record], after: Int, through: Int) -> List<Record> {
  if not (@dropped <= after < through <= @dropped + @entries.size) { return records }
  write = @entries.items()[through - @dropped - 1].write
  after_write(@applied_to(records, after, through - 1), write)
}

pub proof fn applying_continues_replay(log: Log, history: [Write], after: Int, through: Int) {
  require log.matches(history) and log.dropped <= after <= through <= log.last()
  claim log.applied_to(replayed(history, after), after, through) == replayed(history, through)

  if after < through { applying_continues_replay(log, history, after, through - 1) }
}

// True if this is `longer` with none or more of its first entries trimmed or dropped.
pub spec fn Log.is_tail_of(self, longer: Log) -> Bool {
  longer.trimmed <= @trimmed
    and longer.dropped <= @dropped <= longer.last()
    and @entries.items() == longer.entries.items()[@dropped - longer.dropped..]
}

// True if the two differ only in how many of their trimmed entries are dropped.
pub spec fn Log.has_same_entries_as(self, longer: Log) -> Bool {
  @is_tail_of(longer)
    and @trimmed == longer.trimmed
    and @last() == longer.last()
    and @bytes == longer.bytes
}

pub fn Log.empty_after(position: Size) -> Log {
  Log { entries: Deque.of([]), dropped: position, trimmed: position }
}

pub fn Log.last(self) -> Int { @dropped + @entries.size }

pub fn Log.at(self, position: Int) -> read Write {
  require @dropped < position <= @last()
  claim every history: List<Write> {
    if @matches(history) { result == history[position - 1] }
  }

  @entries[position - @dropped - 1].write
}

pub fn Log.append(edit self, take write: Write) {
  claim every history: List<Write> {
    if (old self).matches(history) and history.get((old self).last()) == old write {
      @matches(history)
    }
  }

  size = write.bytes()
  @entries.push_back(Entry { write, offset: @end_offset })
  @end_offset += size
  @bytes += size
}

pub fn Log.trim_first(edit self) {
  claim every history: List<Write> {
    if (old self).matches(history) { @matches(history) }
  }

  @bytes -= @at(@trimmed + 1).bytes()
  @trimmed += 1
}

pub fn Log.drop_through(edit self, position: Int) {
  require @dropped <= position <= @trimmed
  claim @dropped == position and @has_same_entries_as(old self)
  claim every history: List<Write> {
    if (old self).matches(history) { @matches(history) }
  }

  while @dropped < position {
    _ = @entries.pop_front()
    @dropped += 1
  }
}

// Brings a catalog from the position `after` to the position `through`.
pub fn Log.apply_to(self, edit catalog: Catalog, after: Size, through: Size) {
  proved require after <= through
  claim every history: List<Write> {
    if @matches(history) and (old catalog).contents() == replayed(history, after) {
      catalog.contents() == replayed(history, through)
    }
  }

  for done in after..through { catalog.apply(@at(done + 1)) }
}

// The size of the entries after `after`, up to and including `through`.
pub fn Log.bytes_between(self, after: Int, through: Int) -> Int {
  require @dropped <= after <= through <= @last()
  claim result == @size_of(after, through)

  @offset_after(through) - @offset_after(after)
}

fn Log.offset_after(self, position: Int) -> Int {
  if position == @last() { @end_offset } else { @entries[position - @dropped].offset }
}

// The writes after `position` that fit in `max_bytes`. The first is included whatever its size.
pub fn Log.batch_after(self, position: Int, max_bytes: Int) -> List<Write> {
  require @dropped <= position <= @last()
  claim position + result.size <= @last()
  claim every index, write in result { write == @at(position + index + 1) }
  claim result.is_empty() == (position == @last())
  claim result.size <= 1 or @size_of(position, position + result.size) <= max_bytes
  claim position + result.size == @last()
    or @size_of(position, position + result.size + 1) > max_bytes

  var writes = List<Write>()
  for done in position..@last() {
    if done > position and @bytes_between(position, done + 1) > max_bytes { break }
    writes.push(@at(done + 1))
  }

  writes
}
