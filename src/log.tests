import ./samples { Edit, put }

type Step = append(Edit) | trim | drop(count: u8)

test "a log agrees with a list that's never trimmed" (steps: List<Step>) {
  var log = Log.empty_after(0), all = List<Write>(), trimmed = 0, dropped = 0
  for step in steps {
    match step {
      :append(change) => {
        log.append(change.write())
        all.push(change.write())
      }
      :trim => if trimmed < all.size {
        log.trim_first()
        trimmed += 1
      }
      :drop(count) => {
        dropped = min(dropped + count, trimmed)
        log.drop_through(dropped)
      }
    }
  }

  expect log.dropped == dropped and log.trimmed == trimmed and log.last() == all.size
  expect log.bytes == all[trimmed..].sum(write => write.bytes())
  for at in dropped..=all.size {
    expect log.bytes_between(dropped, at) == all[dropped..at].sum(write => write.bytes())
    expect log.batch_after(at, Int.max_value()) == all[at..]
  }
}

test "a batch stops at its limit, but always has a write if there is one" {
  var log = Log.empty_after(10)
  for sku in ["a", "b", "c"] { log.append(put(sku)) }  // These take 20 bytes each.
  expect log.batch_after(10, 40) == [put("a"), put("b")]
  expect log.batch_after(10, 39) == [put("a")]
  expect log.batch_after(11, 1) == [put("b")]
  expect log.batch_after(13, 40).is_empty()
}
