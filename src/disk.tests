// These tests follow the space that a disk takes. Each entry or record in them takes 20 bytes.
import ./catalog { Record }
import ./samples { outgoing, put, replay }

fn records(count: Int) -> List<Record> { replay(List.filled_by(count, index => put("{index}"))) }

// Appends a new product, and saves a snapshot that has it.
fn Disk.grow(edit self) {
  expect @append(put("{@confirmed}"))
  @confirm(@confirmed + 1)
  @save_snapshot()
}

test "a snapshot is counted once, for as long as any transfer keeps it" {
  var disk = Disk.new(100)
  disk.grow()
  disk.keep_for(2, 40)
  disk.keep_for(3, 40)
  expect disk.bytes() == 20 + 20
  disk.grow()
  expect disk.bytes() == 40 + 40 + 20
  disk.release_all_for(2)
  expect disk.bytes() == 40 + 40 + 20
  disk.release_all_for(3)
  expect disk.bytes() == 40 + 40
}

test "chunks take space as they arrive, and the peaks outlast the install" {
  var disk = Disk.new(100)
  disk.grow()
  incoming = outgoing(9, records(4))
  disk.save_chunk(incoming.chunk_at(0, 40))
  expect disk.bytes() == 20 + 20 + 40
  disk.save_chunk(incoming.chunk_at(2, 40))
  expect disk.bytes() == 20 + 20 + 80
  expect disk.install_if_whole() and disk.bytes() == 80
  expect disk.append(:remove("0")) and disk.log.bytes == 17
  expect disk.usage.peak_log_bytes == 20 and disk.usage.peak_bytes == 120
}
