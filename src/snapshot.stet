// Snapshots, which are full copies of the catalog at a log position, and the chunks they travel in.
import ./catalog { Catalog, Record, Write, record_bytes, replayed }

pub data Snapshot { position: Size, catalog: Catalog }

pub spec fn Snapshot.matches(self, history: [Write]) -> Bool {
  @position <= history.size and @catalog.contents() == replayed(history, @position)
}

// A snapshot that's being sent, with its records in a row so that a chunk can start at any of them.
pub data Outgoing { position: Size, records: List<Record>, bytes: Int }

pub spec fn Outgoing.matches(self, history: [Write]) -> Bool {
  @position <= history.size and @records == replayed(history, @position)
}

pub spec fn Outgoing.is_copy_of(self, snapshot: Snapshot) -> Bool {
  @position == snapshot.position
    and @records == snapshot.catalog.contents()
    and @bytes == @records.sum(record_bytes)
}

pub fn Outgoing.of(snapshot: Snapshot) -> Outgoing {
  claim result.is_copy_of(snapshot)

  catalog = snapshot.catalog
  Outgoing { position: snapshot.position, records: catalog.records(), bytes: catalog.bytes }
}

// A run of a snapshot's records, which starts after the first `offset` of its `total`.
pub data Chunk { position: Size, total: Size, offset: Size, records: List<Record> }

pub spec fn Chunk.matches(self, history: [Write]) -> Bool {
  whole = replayed(history, @position)
  end = @offset + @records.size
  @position <= history.size
    and @total == whole.size
    and end <= @total
    and @records == whole[@offset..end]
}

// The records from `offset` on that fit in `max_bytes`. The first is included whatever its size.
pub fn Outgoing.chunk_at(self, offset: Size, max_bytes: Int) -> Chunk {
  require offset <= @records.size
  claim every history: List<Write> {
    if @matches(history) { result.matches(history) }
  }

  claim result.position == @position and result.offset == offset
  claim result.records.is_empty() == (offset == @records.size)
  claim result.records.size <= 1 or result.records.sum(record_bytes) <= max_bytes

  var end = offset, bytes = 0
  while end < @records.size {
    bytes += record_bytes(@records[end])
    if end > offset and bytes > max_bytes { break }
    end += 1
  }

  Chunk { position: @position, total: @records.size, offset, records: copy @records[offset..end] }
}

// The start of a snapshot that's being received.
pub data Partial { position: Size, total: Size, records: List<Record> = [], bytes: Int = 0 }

pub spec fn Partial.matches(self, history: [Write]) -> Bool {
  whole = replayed(history, @position)
  @position <= history.size and @total == whole.size and @records.is_prefix_of(whole)
}

pub fn Partial.is_whole(self) -> Bool { @records.size == @total }
