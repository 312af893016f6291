// These tests throw faults at whole clusters, and check the rules after every step.
import random
import ./events { TransferStep }
import ./samples { put, recovered, replay }
import ./transfers

// A cluster, and what has been seen of each of its nodes so far.
type Watched {
  cluster: Cluster,
  rng: random.Rng,
  seen: List<Seen>,
  compactions: List<Compaction> = [],
}

type Seen {
  confirmed: Int = 0,
  partial: (Int, Int) = (0, 0),
  retired_with: (Int, Int, Int)? = none,
}

fn Watched.new(settings: Settings, seed: Int) -> Watched {
  seen = List.filled(settings.node_count, Seen {})
  Watched { cluster: Cluster(settings, seed), rng: random.stream(seed, 1), seen }
}

fn Watched.nodes(self) -> List<NodeId> { List.filled_by(@seen.size, index => NodeId(index + 1)) }

fn Watched.unretired(self) -> List<NodeId> {
  @nodes().filter(node => not @cluster.roster().is_retired(node))
}

fn Watched.check(edit self) {
  nodes = @nodes()
  members = nodes.filter(node => @cluster.roster().is_member(node))
  writes = @cluster.writes
  for node in nodes {
    replica = @cluster.replica(node)
    disk = replica.disk
    edit seen = @seen[node - 1]
    expect disk.log.bytes <= @cluster.settings.budget
    expect disk.log.trimmed <= disk.snapshot.position
    expect disk.confirmed >= seen.confirmed
    expect members.count(other => @cluster.replica(other).disk.log.last() >= disk.confirmed) * 2
      > members.size
    if disk.confirmed > seen.confirmed or not @cluster.is_up(node) {
      expect replica.catalog.records() == replay(writes[..disk.confirmed])
      expect replica.catalog.records() == recovered(disk)
    }

    // Saved chunks go only for a newer snapshot, or when the log has got as far.
    partial = (Int(disk.partial?.position else 0), Int(disk.partial?.records.size else 0))
    expect partial >= seen.partial or disk.log.last() >= seen.partial.0
    seen.confirmed = disk.confirmed
    seen.partial = partial

    if @cluster.roster().is_retired(node) {
      leader_disk = @cluster.replica(leader_id).disk
      expect not leader_disk.reservations.has(node)
      held = (disk.bytes(), disk.log.last(), Int(disk.confirmed))
      expect (seen.retired_with else held) == held
      seen.retired_with = held
    }
  }
}

fn Watched.wait(edit self, duration: Duration) {
  end = @cluster.now + duration
  while @cluster.next_due() is some(due) and due <= end {
    @cluster.step(due)
    @check()
  }

  @cluster.step(end)
  @check()
}

fn Watched.write(edit self) {
  sku = "{@rng.below(12)}"
  @cluster.submit(match @rng.below(5) {
    0 => :remove(sku)
    1 | 2 => :adjust(sku, i32(@rng.between(-5, 5)))
    else => put(sku, u32(@rng.below(9)))
  })
}

fn Watched.disturb(edit self) {
  node = NodeId(@rng.between(1, @seen.size))
  match @rng.below(20) {
    0 => @cluster.crash(node)
    1 | 2 => @cluster.crash_after(node, @rng.below(6))
    3..=6 => @cluster.restart(node)
    7 => @cluster.set_connected(node, false)
    8..=10 => @cluster.set_connected(node, true)
    11 => @cluster.set_loss(@rng.below(40))
    12 => @cluster.set_repeats(@rng.below(101))
    else => for _ in 0..@rng.below(8) { @write() }
  }

  @check()
  @wait(@rng.below(150) * 1ms)
}

// Has a node join, or asks one to retire, which is likelier in a larger cluster.
fn Watched.ask_for_change(edit self) {
  roster = @cluster.roster()
  staying = roster.followers.filter(node => not roster.retiring.has(node))
  if @rng.below(5) < staying.size {
    @cluster.ask_to_retire(staying[@rng.below(staying.size)])
  } else {
    @cluster.join()
    @seen.push(Seen {})
  }

  @check()
}

type Compaction = skipped | cut_short | left_unconfirmed | emptied

fn Watched.compact(edit self) -> Compaction {
  node = NodeId(@rng.between(1, @seen.size))
  before = copy @cluster.replica(node)
  is_running = @cluster.is_up(node) and not @cluster.roster().is_retired(node)
  (now, sent_count) = (@cluster.now, @cluster.network.sent_count)
  @cluster.compact(node)
  @check()

  disk = @cluster.replica(node).disk
  expect @cluster.now == now and @cluster.network.sent_count == sent_count
  expect @cluster.replica(node).catalog.records() == before.catalog.records()
  if not is_running {
    expect disk.usage == before.disk.usage and disk.log.trimmed == before.disk.log.trimmed
    return :skipped
  }

  if not @cluster.is_up(node) { return :cut_short }
  expect disk.snapshot.catalog.records() == before.catalog.records()
  expect disk.usage.snapshots_taken
    == before.disk.usage.snapshots_taken + Int(before.disk.snapshot.position != disk.confirmed)
  unconfirmed = @cluster.writes[before.disk.confirmed..before.disk.log.last()]
  expect disk.log.bytes == unconfirmed.sum(write => write.bytes())
  if unconfirmed.is_empty() { :emptied } else { :left_unconfirmed }
}

fn Watched.restart_all(edit self) {
  for node in @nodes() {
    @cluster.crash(node)  // This also calls off a crash that's still to come.
    @cluster.restart(node)
  }
}

// Mends every fault, and expects every change to finish and every write to arrive. Only the nodes
// that are down are restarted, since a restart would also free a leader that had got stuck.
fn Watched.heal(edit self) {
  @cluster.set_loss(0)
  for node in @nodes() { @cluster.set_connected(node, true) }

  // Each node may have one power cut still to come.
  for _ in 0..=@seen.size {
    for node in @nodes() {
      if not @cluster.is_up(node) { @cluster.restart(node) }
    }

    @wait(10m)
    if @unretired().all(node => @cluster.is_up(node)) { break }
  }

  expect @cluster.is_settled() and @cluster.next_due() is none
  leader_disk = @cluster.replica(leader_id).disk
  expect leader_disk.reservations.is_empty()
  expect leader_disk.bytes() == leader_disk.log.bytes + leader_disk.snapshot.catalog.bytes
  expect @cluster.roster().retiring.is_empty()
  for node in @unretired() {
    expect @cluster.roster().is_member(node)
    replica = @cluster.replica(node)
    expect replica.disk.confirmed == @cluster.writes.size and replica.disk.partial is none
    expect replica.catalog.records() == replay(@cluster.writes)
  }
}

// The report has one story for each transfer, and accounts for every install.
fn Watched.check_stories(self) {
  stories = transfers.from_journal(@cluster.journal)
  expect stories.size
    == @cluster.journal.count(timed => timed.event is :transfer(_, _, :started(_)))
  expect stories.all(story => story.has_ended)
  for node in @nodes() {
    installs = stories.count(
      story => story.node == node and story.timeline.any(entry => entry.1 == :installed)
    )
    expect installs == @cluster.replica(node).disk.usage.snapshots_installed
  }
}

// Every run ends this way.
fn Watched.finish(edit self) {
  @heal()
  @check_stories()
}

// Each round has a fault or some writes. Before that, one round in so many may ask for a change of
// members, or have a node compact.
table Weather | rounds: Int | change_one_in: Int? | compact_one_in: Int? {
  stormy      | 150         | none                | none
  changing    | 80          | 10                  | none
  compacting  | 80          | 20                  | 2
}

fn random_run(
  weather: Weather,
  settings: Settings,
  seed: Int,
  ends_in_restart: Bool = false,
) -> Watched {
  var watched = Watched(settings, seed)
  for _ in 0..weather.rounds {
    if watched.happens(weather.change_one_in) { watched.ask_for_change() }
    if watched.happens(weather.compact_one_in) {
      compaction = watched.compact()
      watched.compactions.push(compaction)
    }

    watched.disturb()
  }

  if ends_in_restart { watched.restart_all() }
  watched.finish()
  watched
}

fn Watched.happens(edit self, one_in: Int?) -> Bool {
  one_in is some(odds) and @rng.below(odds) == 0
}

type FewNodes = u16 where 1 <= it <= 5
type SmallBudget = Int where 42 <= it <= 400  // The largest write here takes 21 bytes.

test "the rules hold whatever fails, and everyone catches up afterward" (
  seed: Int,
  node_count: FewNodes,
  budget: SmallBudget,
  message_bytes: u8,
  patience_ms: u8,
  ends_in_restart: Bool,
) {
  settings = Settings { node_count, budget, message_bytes, patience: patience_ms * 10ms }
  _ = random_run(:stormy, settings, seed, ends_in_restart)
}

test "those runs reach every kind of step in a transfer" {
  settings = Settings { budget: 300, message_bytes: 50, patience: 300ms }
  var steps = List<TransferStep>()
  for seed in 0..10 {
    for timed in random_run(:stormy, settings, seed).cluster.journal {
      if timed.event is :transfer(_, _, step) { steps.push(step) }
    }
  }

  expect steps.any(step => step is :started(start) and start.reason is :trimmed(_))
  expect steps.any(step => step is :started(start) and start.reason is :smaller(_))
  expect steps.any(step => step is :resumed(offset) and offset > 0)
  expect steps.has(:installed) and steps.has(:abandoned)
}

test "the rules hold as nodes join and retire, and every change finishes afterward" (
  seed: Int,
  node_count: FewNodes,
  budget: SmallBudget,
  message_bytes: u8,
  patience_ms: u8,
  ends_in_restart: Bool,
) {
  settings = Settings { node_count, budget, message_bytes, patience: patience_ms * 10ms }
  _ = random_run(:changing, settings, seed, ends_in_restart)
}

test "those runs have new members, retirements that wait, and ones that end a transfer" {
  settings = Settings { budget: 100, message_bytes: 1 }
  journals = List.filled_by(20, seed => random_run(:changing, settings, seed).cluster.journal)
  expect journals.count(journal => journal.any(timed => timed.event is :change(_, :promoted))) >= 10
  expect journals.count(has_delayed_retirement) >= 10
  stories = journals.flat_map(journal => transfers.from_journal(journal))
  expect stories.any(story => story.timeline.any(entry => entry.1 == :retired))
}

fn has_delayed_retirement(journal: List<TimedEvent>) -> Bool {
  journal.any(timed => {
    timed.event is :change(node, :retired)
      and not journal.has(TimedEvent { time: timed.time, event: :change(node, :asked_to_retire) })
  })
}

test "the rules hold whenever nodes compact, and everyone catches up afterward" (
  seed: Int,
  node_count: FewNodes,
  budget: SmallBudget,
  message_bytes: u8,
  patience_ms: u8,
) {
  settings = Settings { node_count, budget, message_bytes, patience: patience_ms * 10ms }
  _ = random_run(:compacting, settings, seed)
}

test "compacting ends in every way in those runs" {
  runs = List.filled_by(10, seed => random_run(:compacting, Settings { budget: 300 }, seed))
  for compaction in Compaction.all { expect runs.any(run => run.compactions.has(compaction)) }
}

// Entries overtake a snapshot only if a batch is missed, the log is trimmed, and a copy of the
// batch then turns up during the transfer. So here the log is short, transfers are slow, every
// message is repeated, and node 3 misses the start of each burst of writes.
fn flickering_run(seed: Int) -> List<TimedEvent> {
  var watched = Watched(Settings { budget: 42, message_bytes: 1 }, seed)
  watched.cluster.set_repeats(100)
  for _ in 0..20 {
    watched.cluster.set_connected(3, false)
    for _ in 0..watched.rng.between(2, 4) { watched.write() }
    watched.wait(watched.rng.below(80) * 1ms)
    watched.cluster.set_connected(3, true)
    watched.wait(watched.rng.below(1000) * 1ms)
  }

  watched.finish()
  watched.cluster.journal
}

test "the rules hold when late entries race snapshots" (seed: Int) { _ = flickering_run(seed) }

test "entries win some of those races" {
  stories = List.filled_by(20, flickering_run).flat_map(journal => transfers.from_journal(journal))
  expect stories.count(story => story.timeline.any(entry => entry.1 == :overtaken)) >= 5
}

test "a straggler holds up no write, and gains ground even if trimming outruns it" {
  var watched = Watched(Settings { budget: 100, message_bytes: 1 }, 1)
  watched.cluster.set_connected(3, false)
  for round in 0..300 {
    if round == 50 { watched.cluster.set_connected(3, true) }
    watched.write()
    watched.wait(45ms)
    expect watched.cluster.replica(leader_id).disk.confirmed >= round - 1
  }

  expect watched.cluster.replica(3).disk.confirmed > 250
  watched.finish()
}
