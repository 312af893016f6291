// Describes a finished run.
import unicode
import ./catalog { Record }
import ./cluster { Cluster }
import ./events { Change, Start }
import ./messages { NodeId, leader_id }
import ./roster { Roster }
import ./transfers { Milestone, Transfer }

// With `is_brief`, the catalogs' records are left out.
pub fn describe(cluster: Cluster, is_brief: Bool) -> Text {
  var sections: List<Text> = [summary(cluster)]
  if membership(cluster) is some(section) { sections.push(section) }
  sections += [transfer_stories(cluster), space(cluster), catalogs(cluster, is_brief)]
  sections.join("\n")
}

// True if every node that isn't retired has applied every write, and no change is unfinished.
pub fn has_caught_up(cluster: Cluster) -> Bool {
  claim result
    == (cluster.roster().retiring.is_empty() and every node in 1..=cluster.roster().node_count() {
      cluster.roster().is_retired(node)
        or (cluster.roster().is_member(node)
          and cluster.replica(node).disk.confirmed >= cluster.writes.size)
    })

  roster = cluster.roster()
  prove every node in 1..=roster.node_count() { nodes(cluster)[node - 1] == node }
  roster.retiring.is_empty() and nodes(cluster).all(node => {
    roster.is_retired(node)
      or (roster.is_member(node) and cluster.replica(node).disk.confirmed == cluster.writes.size)
  })
}

fn nodes(cluster: Cluster) -> List<NodeId> {
  List.filled_by(cluster.roster().node_count(), index => NodeId(index + 1))
}

fn summary(cluster: Cluster) -> Text {
  confirmed = cluster.replica(leader_id).disk.confirmed
  network = cluster.network
  """
    Ended at {clock_time(cluster.now)}
    Writes: {cluster.writes.size.with_commas()} made, {confirmed.with_commas()} confirmed
    Messages: {network.sent_count.with_commas()} sent, {network.lost_count.with_commas()} lost, {network.repeated_count.with_commas()} repeated

    """
}

// Returns none if no node joined or was asked to retire.
fn membership(cluster: Cluster) -> Text? {
  var history = ""
  for timed in cluster.journal {
    if timed.event is :change(node, change) {
      history += "  {clock_time(timed.time)}  node {node} {describe_change(change)}\n"
    }
  }

  if history.is_empty() { return none }
  roster = cluster.roster()
  members = nodes(cluster).filter(node => roster.is_member(node)).map(node => "{node}")
  "Members at the end: {members.join(", ")}\n{history}{unfinished_changes(roster)}"
}

table describe_change(change: Change) -> Str {
  :joined          => "started as a learner"
  :promoted        => "became a member"
  :asked_to_retire => "was asked to retire"
  :retired         => "retired"
}

fn unfinished_changes(roster: Roster) -> Text {
  var text = ""
  for node in roster.followers {
    if roster.retiring.has(node) {
      text += "  node {node} is still waiting to retire\n"
    } else if roster.is_learner(node) {
      text += "  node {node} is still a learner\n"
    }
  }

  text
}

fn transfer_stories(cluster: Cluster) -> Text {
  var stories = List<Text>()
  for index, transfer in transfers.from_journal(cluster.journal) {
    stories.push("Transfer {index + 1}: {describe_transfer(transfer)}")
  }

  if stories.is_empty() { "No snapshot was sent.\n" } else { stories.join("\n") }
}

fn describe_transfer(transfer: Transfer) -> Text {
  start = transfer.start
  size = "{start.records.with_noun("record", "records")}, {start.bytes.with_commas()} bytes"
  var text = "snapshot at {transfer.position.with_commas()} ({size}) to node {transfer.node}\n"
  for (time, milestone) in transfer.timeline {
    text += "  {clock_time(time)}  {describe_milestone(milestone, start)}\n"
  }

  if not transfer.has_ended { text += "  unfinished at the end of the run\n" }
  chunks = transfer.chunks_sent.with_noun("chunk", "chunks")
  resumptions = transfer.resumptions.with_noun("time", "times")
  text + "  sent {transfer.bytes_sent.with_commas()} bytes in {chunks}, resumed {resumptions}\n"
}

fn describe_milestone(milestone: Milestone, start: Start) -> Text {
  match milestone {
    :started => match start.reason {
      :trimmed(needed) => "started, as entry {needed.with_commas()} was trimmed"
      :smaller(bytes) => "started, as the entries would take {bytes.with_commas()} bytes"
    }
    :fault(node, fault) => "node {node} {fault.name}"
    :resumed(offset) => "resumed with {offset.with_noun("record", "records")} already saved"
    :installed => "installed"
    :overtaken => "dropped, as entries got there first"
    :abandoned => "abandoned, as the node was silent and there's a newer snapshot"
    :retired => "abandoned, as the node retired"
  }
}

fn space(cluster: Cluster) -> Text {
  var rows: List<List<Text>> = [
    [
      "node", "entries", "log", "peak log", "snapshot", "at", "taken", "installed", "disk",
      "peak disk",
    ],
  ]

  for node in nodes(cluster) {
    disk = cluster.replica(node).disk
    numbers: List<Int> = [
      node,
      disk.log.last() - disk.log.trimmed,
      disk.log.bytes,
      disk.usage.peak_log_bytes,
      disk.snapshot.catalog.bytes,
      disk.snapshot.position,
      disk.usage.snapshots_taken,
      disk.usage.snapshots_installed,
      disk.bytes(),
      disk.usage.peak_bytes,
    ]

    rows.push(numbers.map(number => number.with_commas()))
  }

  grid = unicode.format_table(rows, List.filled(rows[0].size, unicode.Align.right))
  "Space in bytes, with a budget of {cluster.settings.budget.with_commas()} for each log\n{indented(grid)}"
}

// The nodes that hold one catalog.
type Group { position: Int, records: List<Record>, members: List<Text> }

// Nodes are listed together only if their records really are the same.
fn catalogs(cluster: Cluster, is_brief: Bool) -> Text {
  var groups = List<Group>()
  for node in nodes(cluster) {
    position = cluster.replica(node).disk.confirmed
    records = cluster.replica(node).catalog.records()
    match groups.find_where(group => group.position == position and group.records == records) {
      some(index) => groups[index].members.push(node_label(cluster, node))
      none => groups.push(Group { position, records, members: [node_label(cluster, node)] })
    }
  }

  groups.map(group => describe_group(group, cluster.writes.size, is_brief)).join("\n")
}

fn node_label(cluster: Cluster, node: NodeId) -> Text {
  machine = cluster.machine(node) else return "{node} (retired)"
  if not machine.is_up { return "{node} (down)" }
  if machine.is_connected { "{node}" } else { "{node} (disconnected)" }
}

fn describe_group(group: Group, write_count: Int, is_brief: Bool) -> Text {
  noun = if group.members.size == 1 { "node" } else { "nodes" }
  var text = "Catalog of {noun} {group.members.join(", ")}: "
  text += "{group.records.size.with_noun("product", "products")} at position {group.position.with_commas()}"
  missing = write_count - group.position
  text += if missing > 0 { ", {missing.with_noun("write", "writes")} behind\n" } else { "\n" }
  if is_brief or group.records.is_empty() { return text }

  var rows: List<List<Text>> = [["SKU", "price", "stock", "name"]]
  for record in group.records {
    product = record.value
    price = "{product.cents / 100}.{(product.cents % 100).zero_pad(2)}"
    rows.push([record.key, price, "{product.stock}", product.name])
  }

  text + indented(unicode.format_table(rows, [:left, :right, :right]))
}

fn indented(text: Str) -> Text { text.lines().map(line => "  {line}\n").join("") }

// The time since the start of the run.
fn clock_time(time: Duration) -> Text {
  (days, hours, minutes) = (time / 24h, time / 1h % 24, time / 1m % 60)
  seconds = "{(time.seconds() % 60).zero_pad(2)}.{(time.ms() % 1000).zero_pad(3)}"
  "{days}d {hours.zero_pad(2)}:{minutes.zero_pad(2)}:{seconds}"
}

expect clock_time(0s) == "0d 00:00:00.000"
expect clock_time(75h + 4m + 5067ms) == "3d 03:04:05.067"
