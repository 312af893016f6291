// These tests follow the entries that a disk trims, the space that it takes, and the snapshots
// that it sends.
import ./catalog { Record }
import ./samples { chunk_of, put, replay }

// Each of these takes 20 bytes, as a record or an entry.
fn records(count: Int) -> List<Record> { replay(List.filled_by(count, index => put("{index}"))) }

// Appends a new product, and saves a snapshot that has it.
fn Disk.grow(edit self) {
  expect @append(put("{@confirmed}"))
  @confirm(@confirmed + 1)
  @save_snapshot()
}

test "a disk refuses an entry rather than trim one that no snapshot covers" {
  var disk = Disk.new(40)
  expect disk.append(put("a")) and disk.append(put("b"))
  disk.confirm(2)
  expect not disk.append(put("c")) and disk.log.trimmed == 0
}

test "a snapshot is counted once, for as long as any transfer needs it" {
  var disk = Disk.new(100)
  disk.grow()
  disk.start_transfer(2, 40)
  disk.start_transfer(3, 40)
  expect disk.bytes() == 20 + 20
  disk.grow()
  expect disk.bytes() == 40 + 40 + 20
  disk.release_all_for(2)
  expect disk.bytes() == 40 + 40 + 20
  disk.release_all_for(3)
  expect disk.bytes() == 40 + 40
}

test "chunks take space as they arrive, and the peaks outlast the install" {
  var disk = Disk.new(100)
  disk.grow()
  disk.save_chunk(chunk_of(9, records(4), 0, 40))
  expect disk.bytes() == 20 + 20 + 40
  disk.save_chunk(chunk_of(9, records(4), 2, 40))
  expect disk.bytes() == 20 + 20 + 80
  expect disk.install_if_whole() and disk.bytes() == 80
  expect disk.append(:remove("0")) and disk.log.bytes == 17
  expect disk.usage.peak_log_bytes == 20 and disk.usage.peak_bytes == 120
}

test "a chunk stops at its limit, but always has a record if one is left" {
  expect chunk_of(9, records(4), 0, 59).records.size == 2
  expect chunk_of(9, records(4), 0, 60).records.size == 3
  expect chunk_of(9, records(4), 3, 1).records.size == 1
  expect chunk_of(9, records(4), 4, 60).records.is_empty()
}

// A step of a leader that sends snapshots to nodes 2 and 3.
type Step =
  | change(sku: u8, kind: Change)
  | save
  | start(is_third: Bool)
  | send(is_third: Bool, max_bytes: u8)
  | send_again(is_third: Bool, back: u8)

type Change = put | adjust | remove

// The SKUs that steps change are among a catalog's first few, its last few, and those past either
// end.
fn Change.write(self, number: u8, size: Int, stock: u32) -> Write {
  sku = (if number % 2 == 0 { number % 24 / 2 } else { size * 2 + 2 - number % 24 / 2 }).zero_pad(4)
  match self {
    :put => put(sku, stock)
    :adjust => :adjust(sku, 1)
    :remove => :remove(sku)
  }
}

// The records that a transfer has to send, and how many of them it has sent.
type Expected { records: List<Record>, sent: Size = 0 }

fn Disk.check_chunk(edit self, node: NodeId, edit expected: Expected, max_bytes: Int) {
  chunk = @chunk_for(node, expected.sent, max_bytes)
  expect chunk.total == expected.records.size and chunk.offset == expected.sent
  expect chunk.records.is_empty() == (expected.sent == expected.records.size)
  expect chunk.records == expected.records[expected.sent..].first_items(chunk.records.size)
  expected.sent += chunk.records.size
}

test "a transfer sends its own snapshot, however many newer ones are saved meanwhile" (
  size: u8,
  steps: List<Step>,
) {
  var disk = Disk.new(1_000_000), transfers = Map<NodeId, Expected>()
  for number in 1..=size { expect disk.append(put((Int(number) * 2).zero_pad(4))) }
  for index, step in [Step.save, Step.start(false)] + steps {
    match step {
      :change(number, kind) => expect disk.append(kind.write(number, size, u32(index)))
      :save => {
        disk.confirm(disk.log.last())
        disk.compact()
      }
      :start(is_third) => {
        disk.start_transfer(2 + Int(is_third), 40)
        transfers[2 + Int(is_third)] = Expected { records: disk.snapshot.catalog.records() }
      }
      :send(is_third, max_bytes) => if edit transfers.get(2 + Int(is_third)) is some(expected) {
        disk.check_chunk(2 + Int(is_third), edit expected, max_bytes)
      }
      :send_again(is_third, back) => if edit transfers.get(2 + Int(is_third)) is some(expected) {
        expected.sent = max(expected.sent - back, 0)
      }
    }
  }

  disk.confirm(disk.log.last())
  disk.compact()
  for node, edit expected in transfers {
    while expected.sent < expected.records.size { disk.check_chunk(node, edit expected, 100) }
  }
}
