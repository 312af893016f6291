import ./playing { fixed_settings, has_every_write, play }
import ./transfers { Milestone }

fn positions(cluster: Cluster) -> List<Int> {
  List.filled_by(
    cluster.roster().node_count(),
    index => Int(cluster.replica(index + 1).disk.confirmed),
  )
}

test "a run goes on until all that can be done is done" {
  traffic = "traffic 300 writes to 50 products over 1h"
  expect positions(play(traffic)) == [300, 300, 300]
  expect positions(play("nodes 1\n{traffic}")) == [300]
  expect positions(play("crash 3\n{traffic}")) == [300, 300, 0]
  expect positions(play("crash 3\ndisconnect 2\n{traffic}")) == [0, 0, 0]
  expect positions(play("crash 1\n{traffic}")) == [0, 0, 0]
  expect positions(play("crash 1\n{traffic}\nwait 2h\nrestart 1")) == [300, 300, 300]
}

test "a write comes after the burst on the line before it" {
  expect play("traffic 5 writes to 5 products over 0s\nremove tea").writes[5] == :remove("tea")
}

const straggler = """
  crash 3
  traffic 600 writes to 200 products over 10m
  wait 9m
  restart 3
  """

test "a scenario can stop partway through a transfer" {
  disk = play("{straggler}\nwait until 3 has 50%\ncrash 3").replica(3).disk
  partial = disk.partial else panic("the transfer is unfinished")
  expect partial.total <= partial.records.size * 2 < partial.total * 2 and disk.confirmed == 0
  expect positions(play("{straggler}\nwait until 3 has 100%\ncrash 3"))[2] > 0
}

test "a crash at any save of a transfer, at either end, only delays it" {
  crash = "crash {each(1, 3)} after {each(0..16)} saves"
  cluster = play("{straggler}\nwait until 3 has 0%\n{crash}\nwait 30s\nrestart 1\nrestart 3")
  for node in 1..=3 { expect has_every_write(cluster, node) }
}

const race: [u8] = embed "../examples/overtaken.txt"

test "whether a snapshot or a late copy of the entries wins, the straggler ends up right" {
  var stories = Set<List<Milestone>>()
  for seed in 0..60 {
    cluster = play(race.utf8_lossy(), seed)
    story = transfers.from_journal(cluster.journal)
      .flat_map(transfer => transfer.timeline.map(entry => entry.1))
    _ = stories.add(story)

    replica = cluster.replica(3)
    expect replica.disk.confirmed == 11 and has_every_write(cluster, 3)
    expect replica.disk.usage.snapshots_installed == story.count(step => step == :installed)
    expect replica.disk.partial is none and cluster.replica(1).disk.outgoing.is_empty()
  }

  expect stories.size == 3
  expect stories.has([])
    and stories.has([:started, :overtaken])
    and stories.has([:started, :installed])
}

test "a run that can't go on says which line it stopped at" {
  expect play("remove tea\nwait until 2 has 1%\nwait 1s") fails ScenarioError { line_number: 2, .. }
  expect play("wait 9000y\nwait 9000y\nwait 1s") fails ScenarioError { line_number: 2, .. }
  expect play("delay 30000y 30000y") fails ScenarioError { line_number: 1, .. }
}

// With this delay, a write that's made at the end reaches the followers in 10ms, and their answers
// are back in 20ms.
const quiet = "nodes 2\n{fixed_settings()}\nwait 1s"

test "a message is dropped if either end is cut off when it arrives" {
  fault = each("disconnect 1", "disconnect 2", "crash 1", "crash 2")
  no_request = play("{quiet}\nremove tea\nwait 9ms\n{fault}\nwait 1s")
  expect no_request.replica(2).disk.log.last() == 0
  no_answer = play("{quiet}\nremove tea\nwait 19ms\n{fault}\nwait 1s")
  expect no_answer.replica(2).disk.log.last() == 1 and positions(no_answer) == [0, 0]
}

test "a node crashes just before the save that it's told to" {
  // A write takes two saves on each node, one to append it and one to confirm it.
  node = NodeId(each(1, 2))
  (saves, last, confirmed) = each((0, 0, 0), (1, 1, 0), (2, 1, 1))
  cluster = play("{quiet}\ncrash {node} after {saves} saves\nremove tea\nwait 1s")
  disk = cluster.replica(node).disk
  expect disk.log.last() == last and disk.confirmed == confirmed
  expect cluster.machine(node).is_up == (saves == 2)
}

test "any other crash calls off one that's still to come" {
  node = each(1, 2)
  expect positions(play("{quiet}\ncrash {node} after 0 saves\nrestart {node}\nremove tea"))
    == [1, 1]
}

test "a fault is recorded once, however often it's asked for" {
  journal = play("crash 2\ncrash 2\ndisconnect 3\ndisconnect 3").journal
  expect journal.map(timed => timed.event) == [:fault(2, :crashed), :fault(3, :disconnected)]
}

type Budget = Int where 200 <= it <= 1000
type ChunkBytes = Int where 300 <= it <= 600
type Products = Int where 150 <= it <= 300
type Seconds = Int where 1 <= it <= 5

// A message has room for several times the writes of one round trip, so entries can catch up.
test "one snapshot brings a straggler back while the writes go on" (
  seed: Int,
  budget: Budget,
  chunk: ChunkBytes,
  products: Products,
  absence: Seconds,
  has_crashed: Bool,
) {
  (leave, come_back) = if has_crashed { ("crash", "restart") } else { ("disconnect", "reconnect") }
  cluster = play(
    """
      budget {budget}
      chunk {chunk}
      traffic 1000 writes to {products} products over 20s
      wait 6s
      {leave} 3
      wait {absence}s
      {come_back} 3
      wait 8s
      crash 3
      """,
    seed,
  )

  // It's stopped at 14 seconds plus its absence, and should have all but the last half second.
  expect cluster.replica(3).disk.confirmed >= (14 + absence) * 50 - 25
  expect cluster.replica(3).disk.usage.snapshots_installed <= 1
}

type Tenths = Int where 0 <= it <= 10

// Node 3 leaves partway through a transfer, which may be abandoned before it's back. The crash
// after the wait has to show in the story of the latest transfer. A chunk has at most 31 records.
test "a wait ends in a transfer that's under way, as soon as it has got far enough" (
  seed: Int,
  before: Tenths,
  wanted: Tenths,
  has_newer_snapshot: Bool,
  outlasts_patience: Bool,
) {
  away = """
    patience 5m
    crash 3
    traffic 600 writes to 200 products over 1m
    wait 2m
    restart 3
    wait until 3 has {min(before, 7) * 10}%
    crash 3
    traffic {if has_newer_snapshot { 100 } else { 0 }} writes to 200 products over 1m
    wait {if outlasts_patience { "10m" } else { "2m" }}
    restart 3
    """

  cluster = play("{away}\nwait until 3 has {wanted * 10}%\ncrash 3", seed)
  story = transfers.from_journal(cluster.journal).last() else panic("there was a transfer")
  if story.timeline.last() == (cluster.now, Milestone.installed) {
    // No earlier chunk was enough.
    expect (story.start.records - 31) * 10 < story.start.records * wanted
    return
  }

  expect not story.has_ended
  expect story.timeline.last() == (cluster.now, Milestone.fault(3, :crashed))
  partial = cluster.replica(3).disk.partial else panic("the transfer has begun")
  expect partial.position == story.position and partial.records.size * 10 >= partial.total * wanted
  expect (partial.records.size - 31) * 10 < partial.total * max(wanted, before)
}
