import server/scenarios { CommandResult }
import ./main { run_tool }
import ./playing { fixed_settings }
import ./samples { Edit, put, replay }

fn after(writes: [Write]) -> Catalog {
  var catalog = Catalog.of([])
  for write in writes { catalog.apply(write) }
  catalog
}

fn stock_after(writes: [Write]) -> List<u32> {
  after(writes).records().map(record => record.value.stock)
}

test "an adjustment changes the stock only if the result is in range" {
  expect stock_after([put("a", 5), :adjust("a", -5)]) == [0]
  expect stock_after([put("a", 5), :adjust("a", -6)]) == [5]
  expect stock_after([put("a", 4_294_967_294), :adjust("a", 1)]) == [4_294_967_295]
  expect stock_after([put("a", 4_294_967_294), :adjust("a", 2)]) == [4_294_967_294]
  expect stock_after([:adjust("a", 1)]).is_empty()
}

test "an adjustment that changes nothing is still confirmed" with scenarios {
  input = """
    {fixed_settings(budget: 200, chunk: 40)}
    put a 100 2 Toy
    adjust a -3
    adjust b 1
    put c 5 4294967294 Cup
    adjust c 2
    adjust c 1
    adjust a -2
    """

  stdout = """
    Ended at 0d 00:00:00.120
    Writes: 7 made, 7 confirmed
    Messages: 24 sent, 0 lost, 0 repeated

    No snapshot was sent.

    Space in bytes, with a budget of 200 for each log
      node  entries  log  peak log  snapshot  at  taken  installed  disk  peak disk
         1        7  125       125         0   0      0          0   125        125
         2        7  125       125        40   6      1          0   165        165
         3        7  125       125        40   6      1          0   165        165

    Catalog of nodes 1, 2, 3: 2 products at position 7
      SKU  price       stock  name
      a     1.00           0  Toy
      c     0.05  4294967295  Cup

    """

  expect run_tool("", input) == CommandResult { exit_code: 0, stdout }
}

test "a catalog agrees with a plain list" (edits: List<Edit>) {
  writes = edits.map(each_edit => each_edit.write())
  expect after(writes).records() == replay(writes)
  expect after(writes).bytes == replay(writes).sum(record_bytes)
}

test "a catalog can be rebuilt from its records" (edits: List<Edit>) {
  records = replay(edits.map(each_edit => each_edit.write()))
  expect Catalog.of(records).records() == records
}

expect put("apple").bytes() == 24 and Write.remove("apple").bytes() == 21
expect replay([put("apple")]).map(record_bytes) == [24]
