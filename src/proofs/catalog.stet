part of catalog

// Putting sorted records one by one adds each at the end.
proof fn puts_last(records: [Record], at: Int) {
  require 0 <= at < records.size
  claim if sorted.is_ascending(records) {
    sorted.with_entry(records[..at], records[at]) == records[..at + 1]
  }

  if sorted.is_ascending(records) { all_below(records[..at], records[at].key) }
}

proof fn all_below(records: [Record], sku: Text) {
  require every record in records { sorted.lt(record.key, sku) }
  claim sorted.count_below(records, sku) == records.size

  if records.size > 0 { all_below(records[1..], sku) }
}

proof fn edit_keeps_order(records: [Record], record: Record) {
  require sorted.is_ascending(records)
  claim sorted.is_ascending(sorted.with_entry(records, record))
  claim sorted.is_ascending(sorted.without_key(records, record.key))

  sorted.edits_keep_order(records, record)
}

proof fn write_keeps_order(records: [Record], write: Write) {
  require sorted.is_ascending(records)
  claim sorted.is_ascending(after_write(records, write))

  match write {
    :put(sku, product) => edit_keeps_order(records, Record { key: sku, value: product })
    :remove(_) => {}  // The prover sees for itself that what's left is in order.
    :adjust(sku, change) => if sorted.lookup(records, sku) is some(product) {
      if u32.of(Int(product.stock) + change) is some(stock) {
        edit_keeps_order(records, Record { key: sku, value: Product { ..product, stock } })
      }
    }
  }
}

pub proof fn replayed_is_sorted(history: [Write], position: Int) {
  about replayed(history, position)
  claim sorted.is_ascending(replayed(history, position))

  if 1 <= position <= history.size {
    replayed_is_sorted(history, position - 1)
    write_keeps_order(replayed(history, position - 1), history[position - 1])
  }
}

pub proof fn write_leaves_other_skus(
  records: [Record],
  write: Write,
  other: sorted.WrappedKey<Text>,
) {
  require sorted.is_ascending(records)
  claim if other.key != write.sku() {
    sorted.lookup(after_write(records, write), other.key) == sorted.lookup(records, other.key)
  }

  if other.key == write.sku() { return }
  match write {
    :put(sku, product) =>
      sorted.edits_leave_other_keys(records, Record { key: sku, value: product }, other)
    :remove(sku) => {
      any_product = Product { name: "", cents: 0, stock: 0 }
      sorted.edits_leave_other_keys(records, Record { key: sku, value: any_product }, other)
    }
    :adjust(sku, change) => if sorted.lookup(records, sku) is some(product) {
      if u32.of(Int(product.stock) + change) is some(stock) {
        sorted.edits_leave_other_keys(
          records,
          Record { key: sku, value: Product { ..product, stock } },
          other,
        )
      }
    }
  }
}
