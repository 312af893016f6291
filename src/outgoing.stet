// A snapshot that's being sent.
//
// A transfer may end after a chunk or two of a very large catalog. So it doesn't start with a copy
// of its snapshot, but reads the disk's latest one as it goes, and sets aside whatever a newer
// snapshot is about to change. That only saves the simulation's time. The space that a node reports
// is still that of a whole copy.
import sorted
import ./catalog {
  Catalog, Product, Record, Write, after_write, record_bytes, replayed, write_leaves_other_skus,
}
import ./snapshot { Chunk, Snapshot }

part proofs/outgoing

// Setting one record aside takes no longer than copying this many.
const copies_per_change = 16

// What the snapshot has for a SKU.
type Original = absent | present(Product)

pub type Outgoing {
  pub readonly position: Size,
  pub readonly total: Size,  // how many records it has
  pub readonly bytes: Int,
  pub readonly records: ProofOnly<List<Record>>,

  // Its first records, in a row so that a chunk can start at any of them.
  copied: List<Record> = [],

  // Until that's all of them, these follow the writes that newer snapshots have taken in.
  originals: sorted.SortedMap<Text, Original>,
  changes: Size = 0,
}
  claim sorted.is_ascending(@records) and @total == @records.size
  claim @copied.is_prefix_of(@records)
  claim @originals.is_valid()

pub spec fn Outgoing.matches(self, history: [Write]) -> Bool {
  @position <= history.size and @records == replayed(history, @position)
}

pub spec fn Outgoing.is_copy_of(self, snapshot: Snapshot) -> Bool {
  @position == snapshot.position
    and @records == snapshot.catalog.contents()
    and @bytes == @records.sum(record_bytes)
}

// True if the two differ only in how much is copied or set aside.
pub spec fn Outgoing.is_same_snapshot_as(self, other: Outgoing) -> Bool {
  @position == other.position and @records == other.records and @bytes == other.bytes
}

// True if any records that aren't copied yet can be worked out from those of the latest snapshot.
pub spec fn Outgoing.can_be_read_from(self, latest: [Record]) -> Bool {
  opaque
  @copied.size == @total or is_restored(@records, latest, @originals.entries())
}

pub fn Outgoing.of(snapshot: Snapshot) -> Outgoing {
  claim result.is_copy_of(snapshot) and result.can_be_read_from(snapshot.catalog.contents())

  catalog = snapshot.catalog
  Outgoing {
    position: snapshot.position,
    total: catalog.products.size,
    bytes: catalog.bytes,
    records: proof_only(catalog.contents()),
    originals: sorted.SortedMap.new(),
  }
}

// Call this just before the write is applied to the latest snapshot.
pub fn Outgoing.prepare_for(edit self, write: Write, latest: Catalog) {
  proved require @can_be_read_from(latest.contents())
  claim @is_same_snapshot_as(old self)
  claim @can_be_read_from(after_write(latest.contents(), write))

  if @copied.size == @total { return }

  // Once keeping track has cost about as much as a whole copy, it makes that copy and is done.
  @changes += 1
  if @changes > @total / copies_per_change { return @copy_first(@total, latest) }

  sku = write.sku()
  if not @originals.has(sku) {
    original: Original = if latest.products.get(sku) is some(product) {
      :present(product)
    } else {
      :absent
    }

    proof sets_aside(@records, latest.contents(), @originals.entries(), OriginalEntry {
      key: sku,
      value: original,
    })

    _ = @originals.put(sku, original)
  }

  proof outlasts_write(@records, latest.contents(), @originals.entries(), write)
}

// Goes on copying until it has `count` records, by merging the originals with the latest records.
fn Outgoing.copy_first(edit self, count: Int, latest: Catalog) {
  proved require @can_be_read_from(latest.contents()) and @copied.size < count <= @total
  claim @copied.size == count and @can_be_read_from(latest.contents())

  var current = latest.products.iter(), originals = @originals.iter()
  if @copied.last() is some(last) {
    proof merge_resumes(@records, latest.contents(), @originals.entries(), @copied.size - 1)
    current = current.greater_than(last.key)
    originals = originals.greater_than(last.key)
  }

  while @copied.size < count {
    // What's copied is right, and the two iterators have just what's needed for the rest.
    invariant @copied.size <= count and @copied.is_prefix_of(@records)
    invariant current.is_valid() and originals.is_valid()
    invariant not current.is_reversed() and not originals.is_reversed()
    invariant is_restored(@records[@copied.size..], current.entries(), originals.entries())

    spec rest = @records[@copied.size..]
    prove sorted.is_ascending(rest)

    // The lesser SKU goes first, and an original takes the place of the record with its SKU.
    record = (copy current).first()
    if (copy originals).first() is some(original)
        and not (record is some(earlier) and earlier.key < original.key) {
      proof merge_steps(rest, current.entries(), originals.entries(), Sku { key: original.key })
      _ = originals.next()
      if record?.key == original.key { _ = current.next() }
      if original.value is :present(product) {
        @copied.push(Record { key: original.key, value: product })
      }
    } else {
      unchanged = record else panic("the snapshot has more records")
      proof merge_steps(rest, current.entries(), originals.entries(), Sku { key: unchanged.key })
      _ = current.next()
      @copied.push(unchanged)
    }
  }
}

// The records from `offset` on that fit in `max_bytes`. The first is included whatever its size.
pub fn Outgoing.chunk_at(edit self, offset: Size, max_bytes: Int, latest: Catalog) -> Chunk {
  require offset <= @total
  proved require @can_be_read_from(latest.contents())
  claim @is_same_snapshot_as(old self) and @can_be_read_from(latest.contents())
  claim every history: List<Write> {
    if @matches(history) { result.matches(history) }
  }

  claim result.position == @position and result.offset == offset
  claim result.records.is_empty() == (offset == @total)
  claim result.records.size <= 1 or result.records.sum(record_bytes) <= max_bytes

  var end = offset, bytes = 0, records = List<Record>()
  while end < @total {
    // Copying twice as far as is needed keeps the searches for where to go on few.
    if end >= @copied.size { @copy_first(min(end * 2 + 1, @total), latest) }
    bytes += record_bytes(@copied[end])
    if end > offset and bytes > max_bytes { break }
    records.push(@copied[end])
    end += 1
  }

  Chunk { position: @position, total: @total, offset, records }
}
