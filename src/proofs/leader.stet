part of leader

// In a sorted list, the item at `at` and all later ones reach it, and none up to there passes it.
proof fn counts_around(ends: [Int], at: Int) {
  require 0 <= at < ends.size
  require every later in 0..ends.size {
    every earlier in 0..later { ends[earlier] <= ends[later] }
  }

  claim ends.count(end => end >= ends[at]) >= ends.size - at
  claim ends.count(end => end >= ends[at] + 1) < ends.size - at
}

// The end of the leader's log, and the known ends of the members among `nodes`.
spec fn Leader.member_ends(self, disk: Disk, nodes: [NodeId]) -> [Int] {
  node = nodes.last() else return [disk.log.last()]
  earlier = @member_ends(disk, nodes[..nodes.size - 1])
  if @roster.is_member(node) { earlier + [end_of(node, @known_ends())] } else { earlier }
}

proof fn counts_members(leader: Leader, disk: Disk, nodes: [NodeId], position: Int) {
  claim leader.member_ends(disk, nodes).size
    == 1 + nodes.count(node => leader.roster.is_member(node))
  claim leader.member_ends(disk, nodes).count(end => end >= position)
    == Int(disk.log.last() >= position) + nodes.count(
      node => leader.roster.is_member(node) and end_of(node, leader.known_ends()) >= position
    )

  if nodes.size > 0 {
    counts_members(leader, disk, nodes[..nodes.size - 1], position)
  }
}
