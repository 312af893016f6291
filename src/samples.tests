// Sample writes for the tests, and a plain model of what they do.
import ./catalog { Catalog, Product, Record, Write }
import ./disk { Disk }
import ./outgoing { Outgoing }
import ./snapshot { Chunk, Snapshot }

// With only a few SKUs, generated writes often name the same one.
pub type Sku = apple | bolt | cup | drum

pub type Edit = put(Sku, stock: u8) | adjust(Sku, change: i8) | remove(Sku)

pub fn Edit.write(self) -> Write {
  match self {
    :put(sku, stock) => put(sku.name, stock)
    :adjust(sku, change) => :adjust(sku.name, change)
    :remove(sku) => :remove(sku.name)
  }
}

// As an entry or a record, this takes 19 bytes and those of the SKU.
pub fn put(sku: Str, stock: u32 = 1) -> Write {
  :put(sku, Product { name: "Toy", cents: 100, stock })
}

// A chunk of a snapshot that has these records.
pub fn chunk_of(position: Size, records: [Record], offset: Size, max_bytes: Int) -> Chunk {
  catalog = Catalog.of(records)
  var outgoing = Outgoing.of(Snapshot { position, catalog })
  outgoing.chunk_at(offset, max_bytes, catalog)
}

// The records that a node would recover from nothing but its disk.
pub fn recovered(disk: Disk) -> List<Record> {
  saved = disk.snapshot.position
  entries = List.filled_by(disk.confirmed - saved, index => copy disk.log.at(saved + index + 1))
  replay(entries, disk.snapshot.catalog.records())
}

// The records that the writes leave, worked out without the catalog's own code.
pub fn replay(writes: [Write], start: [Record] = []) -> List<Record> {
  var records = copy start
  for write in writes {
    match write {
      :put(sku, product) => {
        records.retain(record => record.key != sku)
        records.push(Record { key: sku, value: product })
      }
      :remove(sku) => records.retain(record => record.key != sku)
      :adjust(sku, change) => for edit record in records {
        stock = Int(record.value.stock) + Int(change)
        if record.key == sku and 0 <= stock <= 4_294_967_295 { record.value.stock = u32(stock) }
      }
    }
  }

  records.sorted_by(record => record.key[..])
}
