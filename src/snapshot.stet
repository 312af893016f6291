// Snapshots, which are full copies of the catalog at a log position.
import ./catalog { Record, record_bytes }

// A copy shares the records, as a second link to a file would.
pub data Snapshot { position: Size, records: Frozen<List<Record>>, bytes: Int }

pub fn Snapshot.of(position: Size, take records: List<Record>) -> Snapshot {
  Snapshot { position, bytes: records.sum(record_bytes), records: Frozen.of(records) }
}
