// These tests compare what a leader sends to two stragglers, and the space that it takes for them,
// with a plain model of the rules in NOTES.md.
import random
import ./catalog { Write }
import ./events { Event }
import ./follower
import ./leader { Leader, Policy }
import ./messages { NodeId, Payload, Request, Status }
import ./replica { Replica }
import ./roster { Roster }
import ./samples { put }

type Ending = caught_up | abandoned | silent | too_large

// What the leader should hold for one follower.
type Model {
  transfer: (Int, Int)? = none,  // the position and the size of the snapshot that's being sent
  wants_after: Int? = none,      // While entries are being kept, they're those after this.
  kept: List<Int> = [],          // their positions
  silent_since: Duration = 0s,
  endings: List<Ending> = [],
}

fn Model.end_keeping(edit self, ending: Ending) {
  if @wants_after is not none { @endings.push(ending) }
  @wants_after = none
  @kept = []
}

// Nodes 2 and 3 answer at once, and make a majority. Nodes 4 and 5 answer only when they're told
// to.
type Bench {
  policy: Policy,
  leader: Leader,
  replica: Replica,  // the leader's
  followers: Map<NodeId, Replica>,
  models: Map<NodeId, Model>,
  unanswered: Map<NodeId, Request> = Map(),
  writes: List<Write> = [],
  now: Duration = 0s,
}

fn Bench.new(budget: Size, message_bytes: Size) -> Bench {
  policy = Policy { message_bytes, timeout: 1s, patience: 1m }
  nodes: List<NodeId> = [2, 3, 4, 5]
  var bench = Bench {
    policy,
    leader: Leader(Roster(5), policy),
    replica: Replica(budget),
    followers: Map.of(nodes, node => (node, Replica(budget))),
    models: Map.of(nodes[2..], node => (node, Model {})),
  }

  bench.act()
  bench
}

fn Bench.size_of(self, positions: [Int]) -> Int {
  positions.sum(position => @writes[position - 1].bytes())
}

fn Bench.limit(self) -> Int {
  max(@replica.disk.snapshot.catalog.bytes, @policy.message_bytes)
}

fn Bench.carry(edit self, node: NodeId) -> Status? {
  request = try @unanswered.swap_remove(node)
  var events = List<Event>()
  status = follower.answer(edit @followers[node], request, edit events)
  @leader.receive(status)
  status
}

// Lets the leader act until nodes 2 and 3 are up to date.
fn Bench.act(edit self) {
  loop {
    var requests = List<Request>(), events = List<Event>()
    @leader.act(edit @replica, @now, edit requests, edit events)
    for request in requests { @unanswered[request.to] = request }
    if @carry(2) is none and @carry(3) is none { return }
  }
}

fn Bench.write(edit self, write: Write) {
  trimmed = @replica.disk.log.trimmed
  @writes.push(write)
  expect @leader.append(edit @replica, write)
  @note_trims_after(trimmed)
  @act()
}

// Every write has been confirmed, so the whole log goes.
fn Bench.compact(edit self) {
  trimmed = @replica.disk.log.trimmed
  @replica.compact()
  disk = @replica.disk
  expect disk.snapshot.position == @writes.size == disk.log.trimmed
  @note_trims_after(trimmed)
}

fn Bench.note_trims_after(edit self, trimmed: Int) {
  for position in trimmed + 1..=@replica.disk.log.trimmed {
    for node in @models.keys() {
      if not (@models[node].wants_after is some(after) and position > after) { continue }
      @models[node].kept.push(position)
      if @size_of(@models[node].kept) > @limit() { @models[node].end_keeping(:too_large) }
    }
  }
}

// This is longer than any timeout, and half of the patience.
fn Bench.pause(edit self) {
  @now += 30s
  for _, edit model in @models {
    if @now - model.silent_since < @policy.patience { continue }
    if model.transfer is none {
      model.end_keeping(:silent)
    } else if model.transfer?.0 != @replica.disk.snapshot.position {
      model.transfer = none
      model.end_keeping(:abandoned)
    }
  }

  @act()
}

fn Bench.restart_leader(edit self) {
  @leader.forget_followers()
  for _, edit model in @models { model.silent_since = @now }
  @act()
}

// Carries a straggler's answer to the leader, and checks what it's sent next.
fn Bench.serve(edit self, node: NodeId) {
  last = @carry(node)?.last else return
  disk = @replica.disk
  latest = disk.snapshot.position
  var model = @models[node]
  model.silent_since = @now
  model.kept.retain(position => position > last)
  model.wants_after = model.wants_after.map(after => max(after, last))
  if last >= latest { model.end_keeping(:caught_up) }
  if model.transfer is some((position, _)) and last >= position { model.transfer = none }

  missing = List.filled_by(max(latest - last, 0), index => last + index + 1)
  is_gone = missing.any(position => position <= disk.log.trimmed and not model.kept.has(position))
  if model.transfer is none and (is_gone or @size_of(missing) > @limit()) {
    model.transfer = (latest, disk.snapshot.catalog.bytes)
    model.wants_after = latest
    model.kept = []
  }

  @act()
  payload = @unanswered.get(node)?.payload
  if model.transfer is some((position, _)) {
    expect payload is some(:chunk(chunk)) and chunk.position == position
  } else if payload is not none or last < @writes.size {
    expect payload == Payload.entries(last, @batch_after(last))
  }

  @models[node] = model
}

fn Bench.batch_after(self, last: Int) -> List<Write> {
  var batch = List<Write>()
  for write in @writes[last..] {
    bytes = batch.sum(earlier => earlier.bytes()) + write.bytes()
    if bytes > @policy.message_bytes and not batch.is_empty() { break }
    batch.push(write)
  }

  batch
}

fn Bench.check_space(self) {
  disk = @replica.disk
  var snapshots = Set.of([(Int(disk.snapshot.position), disk.snapshot.catalog.bytes)])
  var kept = Set<Int>()
  for _, model in @models {
    if model.transfer is some(snapshot) { _ = snapshots.add(snapshot) }
    kept.extend(model.kept)
  }

  expect disk.log.bytes == @writes[disk.log.trimmed..].sum(write => write.bytes()) <= disk.budget
  expect disk.bytes()
    == disk.log.bytes + snapshots.keys().sum(snapshot => snapshot.1) + @size_of(kept.keys())
}

// Returns the ways in which keeping ended.
fn straggling_run(
  seed: Int,
  budget: Size,
  message_bytes: Size,
  products: Size,
  compacts: Bool = false,
) -> List<Ending> {
  var bench = Bench(budget, message_bytes), rng = random.new(seed)
  for _ in 0..100 {
    action = rng.below(10)
    node = NodeId(rng.between(4, 5))
    for _ in 0..rng.between(1, 6) {
      sku = "{rng.below(products)}"
      match action {
        0 => if rng.below(3) == 0 { bench.restart_leader() } else { bench.pause() }
        1..=4 => bench.write(if rng.below(4) == 0 { :remove(sku) } else { put(sku) })
        else => bench.serve(node)
      }

      bench.check_space()
      if compacts and rng.below(10) == 0 {
        bench.compact()
        bench.check_space()
      }
    }
  }

  bench.models.values().flat_map(model => model.endings)
}

type SmallBudget = Int where 42 <= it <= 300  // The largest write here takes 21 bytes.
type FewProducts = Int where 1 <= it <= 40

test "the leader keeps and sends what the model says" (
  seed: Int,
  budget: SmallBudget,
  message_bytes: u8,
  products: FewProducts,
) {
  _ = straggling_run(seed, budget, message_bytes, products)
}

test "it does so too if it compacts" (
  seed: Int,
  budget: SmallBudget,
  message_bytes: u8,
  products: FewProducts,
) {
  _ = straggling_run(seed, budget, message_bytes, products, compacts: true)
}

test "those runs end the keeping in every way" {
  compacts = each(false, true)
  endings =
    List.filled_by(10, seed => straggling_run(seed, 80, 50, 15, compacts)).flat_map(run => run)
  for ending in Ending.all { expect endings.has(ending) }
}
