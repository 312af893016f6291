// Plays a scenario on a cluster.
import ./cluster { Cluster }
import ./messages { NodeId, leader_id }
import ./network { Percent }
import ./scenario { Command, Scenario, ScenarioError }
import ./traffic { Schedule }

// A Duration stops growing at about 36,000 years, and a clock that stood still would never time
// out.
const end_of_time = 24h * 365 * 10_000

table Problem | message: Str {
  out_of_time | "the simulated clock would pass 10,000 years"
  no_transfer | "everything has settled, and the node isn't receiving a snapshot"
  not_member  | "everything has settled, and the node isn't a member"
}

type Simulation { cluster: Cluster, schedule: Schedule }

// After the last line, the run goes on until the traffic has ended and the cluster has settled.
pub fn run(scenario: Scenario, seed: Int) -> Cluster {
  var simulation = Simulation {
    cluster: Cluster(scenario.settings, seed),
    schedule: Schedule(seed),
  }

  var line_number = 1
  {
    for line in scenario.lines {
      line_number = line.number
      simulation.perform(line.command)
    }

    while not simulation.is_finished() { simulation.step() }
  } catch problem {
    fail ScenarioError { line_number, message: problem.message }
  }

  take simulation.cluster
}

fn Simulation.perform(edit self, command: Command) {
  match command {
    :write(write) => @cluster.submit(write)
    :traffic(traffic) => {
      @schedule.start(traffic, @cluster.now)
      @wait(0s)  // The writes that are due now come before the next line's.
    }
    :wait(duration) => @wait(duration)
    :wait_for_transfer(node, percent) => @wait_for_transfer(node, percent)
    :wait_for_member(node) => @wait_for_member(node)
    :crash(node) => @cluster.crash(node)
    :crash_after(node, saves) => @cluster.crash_after(node, saves)
    :restart(node) => @cluster.restart(node)
    :set_connected(node, is_connected) => @cluster.set_connected(node, is_connected)
    :join => @cluster.join()
    :retire(node) => @cluster.ask_to_retire(node)
    :compact(node) => @cluster.compact(node)
    :set_loss(loss) => @cluster.set_loss(loss)
    :set_repeats(repeats) => @cluster.set_repeats(repeats)
  }
}

fn Simulation.wait(edit self, duration: Duration) {
  end = @cluster.now + duration
  if end > end_of_time { fail Problem.out_of_time }
  while @next_due() is some(due) and due <= end { @step() }
  @cluster.step(end)
}

// Waits until the node has that much of the snapshot that it's being sent, or has installed one.
fn Simulation.wait_for_transfer(edit self, node: NodeId, percent: Percent) {
  // It ends only with an install, or with enough of the snapshot that the leader is sending now.
  spec disk_before = (old @cluster).replica(node).disk
  claim if succeeds {
    received = @cluster.replica(node).disk
    received.usage.snapshots_installed > disk_before.usage.snapshots_installed
      or (@cluster.replica(leader_id).disk.outgoing_to(node) is some(sending)
        and received.partial is some(partial)
        and partial.position == sending.position
        and partial.records.size * 100 >= partial.total * percent)
  }

  installed = @cluster.replica(node).disk.usage.snapshots_installed
  loop {
    disk = @cluster.replica(node).disk
    if disk.usage.snapshots_installed > installed { return }
    sent_position = @cluster.replica(leader_id).disk.outgoing_to(node)?.position
    if disk.partial is some(partial)
        and partial.position == sent_position
        and partial.records.size * 100 >= partial.total * percent {
      return
    }

    if @is_finished() { fail Problem.no_transfer }
    @step()
  }
}

fn Simulation.wait_for_member(edit self, node: NodeId) {
  claim if succeeds { @cluster.roster().is_member(node) }

  while not @cluster.roster().is_member(node) {
    if @is_finished() { fail Problem.not_member }
    @step()
  }
}

fn Simulation.is_finished(self) -> Bool { @schedule.next_due() is none and @cluster.is_settled() }

fn Simulation.next_due(self) -> Duration? {
  next_write = @schedule.next_due() else return @cluster.next_due()
  min(next_write, @cluster.next_due() else next_write)
}

fn Simulation.step(edit self) {
  now = @next_due() else panic("there's a write or a timeout to come")
  if now > end_of_time { fail Problem.out_of_time }
  @cluster.step(now)
  while @schedule.take_arrived(now) is some(write) { @cluster.submit(write) }
}
