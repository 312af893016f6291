part of outgoing

type OriginalEntry = sorted.Entry<Text, Original>

// True if `records` has what `originals` says for each SKU in it, and what `latest` has for any
// other.
spec fn is_restored(records: [Record], latest: [Record], originals: [OriginalEntry]) -> Bool {
  opaque
  every sku: Sku {
    sorted.lookup(records, sku.key) == restored(latest, originals, sku)
  }
}

// In a record, a text has the size limit that `lookup` needs, which a proof's bare text doesn't.
type Sku = sorted.WrappedKey<Text>

spec fn restored(latest: [Record], originals: [OriginalEntry], sku: Sku) -> Product? {
  match sorted.lookup(originals, sku.key) {
    none => sorted.lookup(latest, sku.key)
    some(:absent) => none
    some(:present(product)) => product
  }
}

// A lookup is settled by the first entry, or else goes on to the rest.
proof fn looks_at_first<V: Any>(entries: [sorted.Entry<Text, V>], sku: Text) {
  require sorted.is_ascending(entries)
  claim if entries.size == 0 { sorted.lookup(entries, sku) is none }
  claim if entries.size > 0 { sorted.is_ascending(entries[1..]) }
  claim if entries.size > 0 and sku < entries[0].key { sorted.lookup(entries, sku) is none }
  claim if entries.size > 0 and sku == entries[0].key {
    identical(sorted.lookup(entries, sku), some(entries[0].value))
  }

  claim if entries.size > 0 and sku <= entries[0].key { sorted.lookup(entries[1..], sku) is none }
  claim if entries.size > 0 and entries[0].key < sku {
    identical(sorted.lookup(entries, sku), sorted.lookup(entries[1..], sku))
  }
}

proof fn looks_only_above<V: Any>(entries: [sorted.Entry<Text, V>], last: Text, sku: Text) {
  require sorted.is_ascending(entries)

  spec above = sorted.entries_above(entries, last)
  claim if last < sku {
    identical(sorted.lookup(above, sku), sorted.lookup(entries, sku))
  } else {
    sorted.lookup(above, sku) is none
  }

  if entries.size > 0 and entries[0].key < last { looks_only_above(entries[1..], last, sku) }
}

// The merge can go on from the last record that was copied.
proof fn merge_resumes(records: [Record], latest: [Record], originals: [OriginalEntry], at: Int) {
  require is_restored(records, latest, originals) and 0 <= at < records.size
  require sorted.is_ascending(records)
    and sorted.is_ascending(latest)
    and sorted.is_ascending(originals)

  spec last = records[at].key
  spec rest_of_latest = sorted.entries_above(latest, last)
  spec rest_of_originals = sorted.entries_above(originals, last)
  claim is_restored(records[at + 1..], rest_of_latest, rest_of_originals)

  sorted.ranges_resume_at_entry(records, at)
  prove every sku: Sku {
    sorted.lookup(records[at + 1..], sku.key) == restored(rest_of_latest, rest_of_originals, sku)
  } by {
    looks_only_above(records, last, sku.key)
    looks_only_above(originals, last, sku.key)
  }
}

// The entries, without the first if it has this SKU.
spec fn past<V: Any>(entries: [sorted.Entry<Text, V>], sku: Text) -> [sorted.Entry<Text, V>] {
  if entries.size > 0 and entries[0].key == sku { entries[1..] } else { entries }
}

spec fn starts_from<V: Any>(entries: [sorted.Entry<Text, V>], sku: Text) -> Bool {
  entries.size == 0 or sku <= entries[0].key
}

// The least SKU of the two lists gives the next record, if it gives any.
proof fn merge_steps(records: [Record], latest: [Record], originals: [OriginalEntry], least: Sku) {
  require is_restored(records, latest, originals)
  require sorted.is_ascending(records)
    and sorted.is_ascending(latest)
    and sorted.is_ascending(originals)
  require starts_from(latest, least.key) and starts_from(originals, least.key)
  claim is_restored(past(records, least.key), past(latest, least.key), past(originals, least.key))
  claim if originals.size > 0 and originals[0].key == least.key {
    if originals[0].value is :present(product) {
      records.size > 0 and records[0].key == least.key and records[0].value == product
    } else {
      records.size == 0 or records[0].key != least.key
    }
  } else if latest.size > 0 and latest[0].key == least.key {
    records.size > 0 and records[0] == latest[0]
  }

  // Every record comes from one of the two lists, so none is before the least SKU.
  if records.size > 0 {
    looks_at_first(records, records[0].key)
    looks_at_first(latest, records[0].key)
    looks_at_first(originals, records[0].key)
  }

  prove starts_from(records, least.key)

  looks_at_first(latest, least.key)
  looks_at_first(originals, least.key)
  prove every sku: Sku {
    sorted.lookup(past(records, least.key), sku.key)
      == restored(past(latest, least.key), past(originals, least.key), sku)
  } by {
    looks_at_first(records, sku.key)
    looks_at_first(latest, sku.key)
    looks_at_first(originals, sku.key)
  }
}

// A write may change a SKU whose original is set aside.
proof fn outlasts_write(
  records: [Record],
  latest: [Record],
  originals: [OriginalEntry],
  write: Write,
) {
  require is_restored(records, latest, originals) and sorted.is_ascending(latest)
  require sorted.lookup(originals, write.sku()) is not none
  claim is_restored(records, after_write(latest, write), originals)

  prove every sku: Sku {
    restored(after_write(latest, write), originals, sku) == restored(latest, originals, sku)
  } by {
    write_leaves_other_skus(latest, write, sku)
  }
}

// Setting aside what the latest snapshot has for a SKU changes nothing that's restored.
proof fn sets_aside(
  records: [Record],
  latest: [Record],
  originals: [OriginalEntry],
  entry: OriginalEntry,
) {
  require is_restored(records, latest, originals) and sorted.is_ascending(originals)
  require sorted.lookup(originals, entry.key) is none
  require match entry.value {
    :absent => sorted.lookup(latest, entry.key) is none
    :present(product) => sorted.lookup(latest, entry.key) == product
  }

  spec more = sorted.with_entry(originals, entry)
  claim is_restored(records, latest, more) and sorted.lookup(more, entry.key) is not none

  sorted.lookup_after_edits(originals, entry)
  prove every sku: Sku {
    restored(latest, more, sku) == restored(latest, originals, sku)
  } by {
    if sku.key != entry.key { sorted.edits_leave_other_keys(originals, entry, sku) }
  }
}
