// Snapshots, which are full copies of the catalog at a log position, and the chunks they travel in.
import ./catalog { Record, record_bytes }

// A copy shares the records, as a second link to a file would.
pub data Snapshot { position: Size, records: Frozen<List<Record>>, bytes: Int }

pub fn Snapshot.of(position: Size, take records: List<Record>) -> Snapshot {
  Snapshot { position, bytes: records.sum(record_bytes), records: Frozen.of(records) }
}

// A run of a snapshot's records, which starts after the first `offset` of its `total`.
pub data Chunk { position: Size, total: Size, offset: Size, records: List<Record> }

// The records from `offset` on that fit in `max_bytes`. The first is included whatever its size.
pub fn Snapshot.chunk_at(self, offset: Size, max_bytes: Int) -> Chunk {
  require offset <= @records.size

  var end = offset, bytes = 0
  while end < @records.size {
    bytes += record_bytes(@records.value[end])
    if end > offset and bytes > max_bytes { break }
    end += 1
  }

  Chunk {
    position: @position,
    total: @records.size,
    offset,
    records: copy @records.value[offset..end],
  }
}

// The start of a snapshot that's being received.
pub data Partial { position: Size, total: Size, records: List<Record> = [], bytes: Int = 0 }

pub fn Partial.is_whole(self) -> Bool { @records.size == @total }
