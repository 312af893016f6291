// Snapshots, which are full copies of the catalog at a log position, and the chunks they travel in.
import ./catalog { Catalog, Record, Write, record_bytes, replayed }

pub data Snapshot { position: Size, catalog: Catalog }

pub spec fn Snapshot.matches(self, history: [Write]) -> Bool {
  @position <= history.size and @catalog.contents() == replayed(history, @position)
}

// A run of a snapshot's records, which starts after the first `offset` of its `total`.
pub data Chunk { position: Size, total: Size, offset: Size, records: List<Record> }

pub spec fn Chunk.matches(self, history: [Write]) -> Bool {
  whole = replayed(history, @position)
  end = @offset + @records.size
  @position <= history.size
    and @total == whole.size
    and end <= @total
    and @records == whole[@offset..end]
}

// The start of a snapshot that's being received.
pub data Partial { position: Size, total: Size, records: List<Record> = [], bytes: Int = 0 }

pub spec fn Partial.matches(self, history: [Write]) -> Bool {
  whole = replayed(history, @position)
  @position <= history.size and @total == whole.size and @records.is_prefix_of(whole)
}

pub fn Partial.is_whole(self) -> Bool { @records.size == @total }
