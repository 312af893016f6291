// The nodes, the network between them, and a client beside the leader, all on a simulated clock.
import ./catalog { Write, replayed }
import ./events { Event, TimedEvent }
import ./follower
import ./leader { Leader, Policy, all_match, all_within, are_no_further, is_up_to_date }
import ./log { applying_continues_replay }
import ./messages { NodeId, Request, index_of, leader_id }
import ./network { Delay, LossPercent, Network, Percent }
import ./replica { Replica }
import ./roster { Roster, end_of }

part proofs/cluster

const leader_index = index_of(leader_id)

pub type NodeCount = u16 where it >= 1

pub data Settings {
  node_count: NodeCount = 3,  // at the start
  budget: Size = 4000,
  message_bytes: Size = 500,
  delay: Delay = Delay { shortest: 5ms, longest: 20ms },
  patience: Duration = 1h,
}

fn Settings.policy(self) -> Policy {
  Policy { message_bytes: @message_bytes, timeout: @delay.longest * 2 + 1ms, patience: @patience }
}

pub data Machine { is_up: Bool = true, is_connected: Bool = true }

pub type Cluster {
  pub readonly settings: Settings,
  replicas: List<Replica>,
  machines: List<Machine>,  // Read these by `machine`, which leaves out the retired nodes.
  leader: Leader,
  pub readonly network: Network,

  // Every write that the client has made, in order. It hands the leader the one after the end of
  // the leader's log, so none is lost or repeated in a crash. No node can read this.
  pub readonly writes: List<Write> = [],
  pub readonly now: Duration = 0s,
  pub readonly journal: List<TimedEvent> = [],
}
  claim @replicas.size == @machines.size == @leader.heard().size == @leader.roster.node_count()

  // Whatever has crashed or been lost, all that the nodes hold or have sent is true to the writes.
  claim every replica in @replicas { replica.matches(@writes) }
  claim @network.matches(@writes)

  // Every log has the budget that the scenario set.
  claim every replica in @replicas { replica.disk.budget == @settings.budget }

  // A majority of the members have saved all that the leader has confirmed, and no follower is
  // ahead of the leader.
  claim @leader.majority_has_confirmed(@replicas[leader_index].disk, log_ends(@replicas))
  claim every replica in @replicas {
    replica.disk.reach() <= @replicas[leader_index].disk.confirmed
  }

  // That lasts because no message, and nothing that the leader has heard, overstates what's saved.
  claim @network.is_within(@replicas[leader_index].disk.confirmed, @replicas)
  claim every index, heard in @leader.heard() {
    if heard is some(status) { status.is_true_of(@replicas[index].disk) }
  }

  // No catalog or log returns to an earlier position, and no node loses chunks that it still needs.
  claim every method { @takes_nothing_back_from(old self) }

  // A retired node never comes back, and its disk stays as it was.
  claim every method { @leaves_retired_alone(old self) }

  // A new cluster isn't stalled, and nothing stalls it.
  claim every method { (old self).is_stalled() or not @is_stalled() }

// True if the leader is up and has nothing to wait for, and yet some catalog lacks a write or a
// change of members is unfinished.
spec fn Cluster.is_stalled(self) -> Bool {
  @machines.get(leader_index) is some(machine)
    and machine.is_up
    and @leader.is_idle()
    and @can_take_every_write()
    and not @is_finished()
}

// A scenario with a larger write is refused.
spec fn Cluster.can_take_every_write(self) -> Bool {
  every write in @writes { write.bytes() * 2 <= @settings.budget }
}

// True if no change of members is unfinished, and every node that isn't retired has every write.
spec fn Cluster.is_finished(self) -> Bool {
  @leader.roster.has_no_change_left()
    and @replicas[leader_index].disk.confirmed == @writes.size
    and every node in @leader.roster.followers {
      @replicas[index_of(node)].disk.confirmed == @writes.size
    }
}

spec fn log_ends(replicas: [Replica]) -> List<Int> {
  replicas.map(replica => replica.disk.log.last())
}

spec fn Cluster.takes_nothing_back_from(self, before: Cluster) -> Bool {
  @replicas.size >= before.replicas.size and every index, earlier in before.replicas {
    @replicas[index].disk.takes_nothing_back_from(earlier.disk)
  }
}

spec fn Cluster.leaves_retired_alone(self, before: Cluster) -> Bool {
  @leader.roster.has_all_retired_of(before.leader.roster)
    and @replicas.size >= before.replicas.size
    and every index, earlier in before.replicas {
      if before.leader.roster.is_retired(index + 1) {
        @replicas[index].disk.holds_the_same_as(earlier.disk)
      }
    }
}

// The harm that a majority guards against. Even if half of the members were lost for good, with any
// of the other nodes, one of the rest would have every write that any catalog has shown.
pub proof fn applied_writes_outlast_half_the_members(cluster: Cluster, lost: [NodeId]) {
  spec roster = cluster.leader.roster
  spec members = ([leader_id] + roster.followers).filter(node => roster.is_member(node))

  require members.count(node => lost.has(node)) * 2 <= members.size

  spec replicas = cluster.replicas
  claim any survivor in members {
    not lost.has(survivor) and every replica in replicas {
      replica.disk.confirmed <= replicas[index_of(survivor)].disk.log.last()
    }
  }

  spec confirmed = replicas[leader_index].disk.confirmed
  spec ends = log_ends(replicas)
  prove members == [leader_id] + roster.followers.filter(node => roster.is_member(node))
  prove roster.followers
      .filter(node => roster.is_member(node))
      .count(node => end_of(node, ends) >= confirmed)
    == roster.holders(confirmed, ends)
  one_holder_is_left(confirmed, members, ends, lost)
}

pub fn Cluster.new(settings: Settings, seed: Int) -> Cluster {
  claim not result.is_stalled()

  var cluster = Cluster {
    settings,
    replicas: List.filled(settings.node_count, Replica(settings.budget)),
    machines: List.filled(settings.node_count, Machine {}),
    leader: Leader(Roster(settings.node_count), settings.policy()),
    network: Network(seed, settings.delay),
  }

  cluster.run_leader()
  cluster
}

pub fn Cluster.replica(self, node: NodeId) -> read Replica {
  // A working catalog is that of a replica that applied the whole log to the same position.
  claim result.catalog.contents() == replayed(@writes, result.disk.confirmed)
  claim result.disk.confirmed <= @writes.size

  // It's also just what the node would recover from its disk, wherever the power has failed.
  claim result.catalog.contents() == result.disk.recovered() by {
    recovers_its_catalog(result, @writes)
  }

  // A majority of the members have saved every write in it.
  claim @leader.roster.majority_has(
    result.disk.confirmed,
    @replicas[leader_index].disk.log.last(),
    log_ends(@replicas),
  )

  @replicas[index_of(node)]
}

pub fn Cluster.roster(self) -> read Roster { @leader.roster }

// A retired node has stopped for good and has no machine, so no fault or command can affect it.
pub fn Cluster.machine(self, node: NodeId) -> Machine? {
  if @leader.roster.is_retired(node) { none } else { @machines[index_of(node)] }
}

pub fn Cluster.is_up(self, node: NodeId) -> Bool { @machine(node)?.is_up else false }

// The leader never retires, so this skips that test, which every step would otherwise pay for.
fn Cluster.is_leader_up(self) -> Bool { @machines[leader_index].is_up }

fn Cluster.is_reachable(self, node: NodeId) -> Bool {
  @machine(node) is some(machine) and machine.is_up and machine.is_connected
}

// True if the leader has nothing left to do for the followers that it can reach.
pub fn Cluster.is_settled(self) -> Bool {
  claim if result
      and not @is_stalled()
      and @can_take_every_write()
      and every node in 1..=@machines.size {
        machine = @machines[index_of(node)]
        @leader.roster.is_retired(node) or (machine.is_up and machine.is_connected)
      } {
    @is_finished()
  }

  if not @is_reachable(leader_id) { return true }
  for node in @leader.roster.followers {
    if @is_reachable(node) and @leader.is_waiting_for(node) { return false }
  }

  true
}

pub fn Cluster.submit(edit self, write: Write) {
  proof still_matches(self, write)
  @writes.push(write)
  @run_leader()
}

// Starts the next node as a learner, with an empty disk.
pub fn Cluster.join(edit self) {
  @leader.add_learner()
  @replicas.push(Replica(@settings.budget))
  prove (old @leader).roster.holders(
    @replicas[leader_index].disk.confirmed,
    log_ends(old @replicas),
  ) == (old @leader).roster.holders(@replicas[leader_index].disk.confirmed, log_ends(@replicas))
  @machines.push(Machine {})
  @record([:change(@machines.size, :joined)])
  @run_leader()
}

pub fn Cluster.ask_to_retire(edit self, node: NodeId) {
  @leader.ask_to_retire(node)
  @record([:change(node, :asked_to_retire)])
  @run_leader()
}

pub fn Cluster.set_loss(edit self, loss: LossPercent) { @network.set_loss(loss) }
pub fn Cluster.set_repeats(edit self, repeats: Percent) { @network.set_repeats(repeats) }

pub fn Cluster.set_connected(edit self, node: NodeId, is_connected: Bool) {
  machine = @machine(node) else return
  if machine.is_connected and not is_connected { @record([:fault(node, :disconnected)]) }
  @machines[index_of(node)].is_connected = is_connected
}

// Stops the node, and calls off any power cut that's still to come. The leader also forgets what it
// knew of its followers.
//
// A real node would lose its working catalog too, and rebuild it from its disk as it restarts. That
// always gives the catalog that it had, as `Cluster.replica` claims. So the catalog stays in memory
// and nothing is rebuilt, which makes a restart as quick for a large catalog as for a small one.
pub fn Cluster.crash(edit self, node: NodeId) {
  // Every disk stays as it was, with its chunks and its reservations.
  claim every index, replica in @replicas {
    replica.disk.holds_the_same_as((old @replicas)[index].disk)
  }

  // So do the members, and the requests to change them.
  claim @leader.roster == (old @leader).roster

  machine = @machine(node) else return
  @replicas[index_of(node)].restore_power()
  if node == leader_id { @leader.forget_followers() }
  if machine.is_up { @record([:fault(node, :crashed)]) }
  @machines[index_of(node)].is_up = false
}

// Lets the node make `saves` more saves, and crashes it in the middle of whatever needs the next.
pub fn Cluster.crash_after(edit self, node: NodeId, saves: Size) {
  if @machine(node) is none { return }
  @replicas[index_of(node)].cut_power_after(saves)
}

// Starts the node, after crashing it if it's up.
pub fn Cluster.restart(edit self, node: NodeId) {
  machine = @machine(node) else return
  if machine.is_up { @crash(node) }
  @machines[index_of(node)].is_up = true
  @run_leader()
}

// Has the node save a snapshot and trim its log, unless it's down or retired.
pub fn Cluster.compact(edit self, node: NodeId) {
  spec before = (old self).replica(node)
  spec was_running =
    (old @machines)[index_of(node)].is_up and not (old @leader).roster.is_retired(node)
  claim if not was_running { identical(self, old self) }
  claim if was_running and before.disk.has_steady_power() { @is_up(node) }
  claim if was_running and @is_up(node) { @replica(node).disk.is_compaction_of(before.disk) }

  // Even if the power fails, no record changes, and no write or chunk that the node had is lost.
  claim @replica(node).catalog.contents() == before.catalog.contents()
  claim @replica(node).disk.log.last() == before.disk.log.last()
  claim identical(@replica(node).disk.partial, before.disk.partial)
  claim @replica(node).disk.sends_the_same_as(before.disk)

  // It takes no time and sends no message.
  claim @now == old @now and identical(@network, old @network)

  if not @is_up(node) { return }
  @replicas[index_of(node)].compact() catch _power_cut { @crash(node) }
}

// When the next message arrives or the next request times out.
pub fn Cluster.next_due(self) -> Duration? {
  claim if result is none and not @is_stalled() and @can_take_every_write() {
    not @machines[leader_index].is_up or @is_finished()
  }

  deadline = if @is_leader_up() { @leader.next_deadline() } else { none }
  arrival = @network.next_due() else return deadline
  min(arrival, deadline else arrival)
}

// Moves the clock on to `time`, which can't be past `next_due`, and handles a message and any
// timeouts that are due then.
pub fn Cluster.step(edit self, time: Duration) {
  require @now <= time

  @now = time
  match @network.take_arrived(time) {
    some(:request(request)) => if @is_linked(request.to) { @run_follower(request) }
    some(:status(status)) => if @is_linked(status.node) { @leader.receive(status) }
    none => {}
  }

  @run_leader()
}

// A message gets through if both ends are up, connected and not retired when it arrives.
fn Cluster.is_linked(self, node: NodeId) -> Bool {
  @is_reachable(leader_id) and @is_reachable(node)
}

fn Cluster.run_follower(edit self, request: Request) {
  require request.to != leader_id
  proved require not @leader.roster.is_retired(request.to)
  proved require request.payload.matches(@writes)
  proved require request.reach() <= @replicas[leader_index].disk.confirmed

  var events = List<Event>()
  index = index_of(request.to)
  status = follower.answer(edit @replicas[index], request, edit events) catch _power_cut {
    proof majority_lasts(@leader.roster, log_ends(old @replicas))
    @record(events)
    return @crash(request.to)
  }

  proof majority_lasts(@leader.roster, log_ends(old @replicas))
  @record(events)
  @network.send(:status(status), @now)
}

fn Cluster.run_leader(edit self) {
  claim not @is_stalled()

  if not @is_leader_up() { return }
  var requests = List<Request>(), events = List<Event>(), has_lost_power = false
  prove are_no_further(@leader.known_ends(), log_ends(@replicas))
  {
    @leader.change_members(edit @replicas[leader_index], edit events)
    proof majority_lasts(@leader.roster, @leader.known_ends())
    proof majority_lasts(@leader.roster, log_ends(old @replicas))
    append_waiting_writes(@leader, edit @replicas[leader_index], @writes)
    prove @replicas[leader_index].disk.partial is none
    @leader.act(edit @replicas[leader_index], @now, edit requests, edit events)

    prove are_no_further(log_ends(old @replicas), log_ends(@replicas))
    prove are_no_further(@leader.known_ends(), log_ends(@replicas))
    prove @replicas[leader_index].disk.takes_nothing_back_from((old @replicas)[leader_index].disk)
    proof rests_only_when_finished(self)
  } catch _power_cut {
    prove are_no_further(log_ends(old @replicas), log_ends(@replicas))
    prove are_no_further(@leader.known_ends(), log_ends(@replicas))
    proof majority_lasts(@leader.roster, log_ends(old @replicas))
    prove @replicas[leader_index].disk.takes_nothing_back_from((old @replicas)[leader_index].disk)
    has_lost_power = true
  }

  @record(events)
  @send_requests(requests)
  if has_lost_power { @crash(leader_id) }
}

fn Cluster.send_requests(edit self, requests: [Request]) {
  proved require all_match(requests, @writes)
  proved require all_within(requests, @replicas[leader_index].disk.confirmed)

  for request in requests { @network.send(:request(request), @now) }
}

// The client hands the leader its writes, in order, until one has to wait.
fn append_waiting_writes(leader: Leader, edit replica: Replica, writes: [Write]) {
  proved require replica.matches(writes)
  claim replica.matches(writes) and replica.disk.takes_nothing_back_from((old replica).disk)
  claim replica.disk.reach() <= max((old replica).disk.reach(), replica.disk.confirmed)
  claim leader.confirms_safely((old replica).disk, replica.disk)
  claim if succeeds and every write in writes { write.bytes() * 2 <= replica.disk.budget } {
    last = replica.disk.log.last()
    last == writes.size or not leader.knows_majority_has(replica.disk, last)
  }

  while writes.get(replica.disk.log.last()) is some(write) {
    if not leader.append(edit replica, write) { return }
  }
}

fn Cluster.record(edit self, events: [Event]) {
  for event in events { @journal.push(TimedEvent { time: @now, event }) }
}
