// The product catalog, and the writes that change it.
import sorted

part proofs/catalog

pub data Product { name: Text, cents: u32, stock: u32 }

// A product, keyed by its SKU.
pub type Record = sorted.Entry<Text, Product>

pub type Write =
  | put(sku: Text, product: Product)  // adds a product, or replaces it
  | adjust(sku: Text, change: i32)    // changes a product's stock
  | remove(sku: Text)

// The bytes that a record or a log entry takes apart from its texts: numbers, lengths and a tag.
const fixed_bytes = 16

fn product_bytes(sku: Str, product: Product) -> Int { fixed_bytes + sku.size + product.name.size }

pub fn record_bytes(record: Record) -> Int { product_bytes(record.key, record.value) }

pub fn Write.sku(self) -> read Text {
  match self {
    :put(sku, _) | :adjust(sku, _) | :remove(sku) => sku
  }
}

// The bytes that the write takes as a log entry.
pub fn Write.bytes(self) -> Int {
  match self {
    :put(sku, product) => product_bytes(sku, product)
    :adjust(sku, _) | :remove(sku) => fixed_bytes + sku.size
  }
}

pub type Catalog { pub readonly products: sorted.SortedMap<Text, Product>, pub readonly bytes: Int }
  claim @products.is_valid()
  claim @bytes == @products.entries().sum(record_bytes)

pub spec fn Catalog.contents(self) -> List<Record> { @products.entries() }

// What a write means.
pub spec fn after_write(records: [Record], write: Write) -> List<Record> {
  opaque
  match write {
    :put(sku, product) => sorted.with_entry(records, Record { key: sku, value: product })
    :remove(sku) => sorted.without_key(records, sku)
    :adjust(sku, change) => {
      product = sorted.lookup(records, sku) else return records
      stock = u32.of(Int(product.stock) + change) else return records
      sorted.with_entry(records, Record { key: sku, value: Product { ..product, stock } })
    }
  }
}

// The records of a replica that started empty, and applied every write up to `position`. `history`
// is the whole log, with nothing trimmed. Each kind of state has a `matches` that ties it to this.
pub spec fn replayed(history: [Write], position: Int) -> List<Record> {
  if not (1 <= position <= history.size) { return [] }
  after_write(replayed(history, position - 1), history[position - 1])
}

pub fn Catalog.of(records: [Record]) -> Catalog {
  claim if sorted.is_ascending(records) { result.contents() == records }

  var products = sorted.SortedMap.new<Text, Product>()
  for at, record in records {
    // Sorted records go in at the end, so the map is always the part that's done.
    invariant if sorted.is_ascending(records) { products.entries() == records[..at] }

    proof puts_last(records, at)
    _ = products.put(record.key, record.value)
  }

  var bytes = 0
  for record in products.iter() {
    invariant bytes + _rest.entries().sum(record_bytes) == products.entries().sum(record_bytes)

    bytes += record_bytes(record)
  }

  Catalog { products, bytes }
}

// Returns a copy of every record, in order of SKU.
pub fn Catalog.records(self) -> List<Record> {
  claim result == @contents()

  var records = List<Record>()
  for record in @products.iter() { records.push(record) }
  records
}

// A write is in the log before it's applied, so it can't be refused here. An adjustment that has no
// product, or would take the stock out of range, changes nothing on any replica.
pub fn Catalog.apply(edit self, write: Write) {
  claim @contents() == after_write(old @contents(), write)

  match write {
    :put(sku, product) => {
      if @products.put(sku, product) is some(replaced) { @bytes -= product_bytes(sku, replaced) }
      @bytes += product_bytes(sku, product)
    }
    :remove(sku) => if @products.remove(sku) is some(removed) {
      @bytes -= product_bytes(sku, removed)
    }
    :adjust(sku, change) => {
      edit product = @products.get(sku) else return
      product.stock = u32.of(Int(product.stock) + change) else return
    }
  }
}
