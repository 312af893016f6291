import ./samples { Edit, put, replay }

fn after(writes: [Write]) -> Catalog {
  var catalog = Catalog.of([])
  for write in writes { catalog.apply(write) }
  catalog
}

fn stock_after(writes: [Write]) -> List<u32> {
  after(writes).records().map(record => record.value.stock)
}

test "an adjustment changes the stock only if the result is in range" {
  expect stock_after([put("a", 5), :adjust("a", -5)]) == [0]
  expect stock_after([put("a", 5), :adjust("a", -6)]) == [5]
  expect stock_after([put("a", 4_294_967_294), :adjust("a", 1)]) == [4_294_967_295]
  expect stock_after([put("a", 4_294_967_294), :adjust("a", 2)]) == [4_294_967_294]
  expect stock_after([:adjust("a", 1)]).is_empty()
}

test "a catalog agrees with a plain list" (edits: List<Edit>) {
  writes = edits.map(each_edit => each_edit.write())
  expect after(writes).records() == replay(writes)
  expect after(writes).bytes == replay(writes).sum(record_bytes)
}

test "a catalog can be rebuilt from its records" (edits: List<Edit>) {
  records = replay(edits.map(each_edit => each_edit.write()))
  expect Catalog.of(records).records() == records
}

expect put("apple").bytes() == 24 and Write.remove("apple").bytes() == 21
expect replay([put("apple")]).map(record_bytes) == [24]
