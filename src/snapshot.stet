// Snapshots, which are full copies of the catalog at a log position, and the chunks they travel in.
import ./catalog { Record, Write, record_bytes, replayed }

// A copy shares the records, as a second link to a file would.
pub type Snapshot {
  pub readonly position: Size,
  pub readonly records: Frozen<List<Record>>,
  pub readonly bytes: Int,
}
  claim @bytes == @records.value.sum(record_bytes)

pub spec fn Snapshot.matches(self, history: [Write]) -> Bool {
  @position <= history.size and @records.value == replayed(history, @position)
}

pub fn Snapshot.of(position: Size, take records: List<Record>) -> Snapshot {
  Snapshot { position, bytes: records.sum(record_bytes), records: Frozen.of(records) }
}

// A run of a snapshot's records, which starts after the first `offset` of its `total`.
pub data Chunk { position: Size, total: Size, offset: Size, records: List<Record> }

pub spec fn Chunk.matches(self, history: [Write]) -> Bool {
  whole = replayed(history, @position)
  end = @offset + @records.size
  @position <= history.size
    and @total == whole.size
    and end <= @total
    and @records == whole[@offset..end]
}

// The records from `offset` on that fit in `max_bytes`. The first is included whatever its size.
pub fn Snapshot.chunk_at(self, offset: Size, max_bytes: Int) -> Chunk {
  require offset <= @records.size
  claim every history: List<Write> {
    if @matches(history) { result.matches(history) }
  }

  claim result.position == @position and result.offset == offset
  claim result.records.is_empty() == (offset == @records.size)
  claim result.records.size <= 1 or result.records.sum(record_bytes) <= max_bytes

  var end = offset, bytes = 0
  while end < @records.size {
    bytes += record_bytes(@records.value[end])
    if end > offset and bytes > max_bytes { break }
    end += 1
  }

  Chunk {
    position: @position,
    total: @records.size,
    offset,
    records: copy @records.value[offset..end],
  }
}

// The start of a snapshot that's being received.
pub data Partial { position: Size, total: Size, records: List<Record> = [], bytes: Int = 0 }

pub spec fn Partial.matches(self, history: [Write]) -> Bool {
  whole = replayed(history, @position)
  @position <= history.size and @total == whole.size and @records.is_prefix_of(whole)
}

pub fn Partial.is_whole(self) -> Bool { @records.size == @total }
