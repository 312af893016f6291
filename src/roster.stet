// The leader's record of the nodes, and of which ones count toward a majority. Like its disk, this
// outlasts a crash.
import ./messages { NodeId, first_follower_id, index_of, leader_id }

pub type Role = learner | member | retired

pub type Roster {
  roles: List<Role>,                         // in order of node
  pub readonly followers: List<NodeId>,      // those that aren't retired, in order of node
  pub readonly learners: List<NodeId> = [],  // in order of node
  pub readonly retiring: List<NodeId> = [],  // those that wait to retire, in order of request
}
  claim @roles.get(index_of(leader_id)) is some(:member)
  claim every node in @followers {
    first_follower_id <= node <= @roles.size and @roles[index_of(node)] is not :retired
  }
  claim every node in first_follower_id..=@roles.size {
    @roles[index_of(node)] is :retired or @followers.has(node)
  }
  claim every node in @learners { @roles.get(index_of(node)) is some(:learner) }
  claim every node in 1..=@roles.size {
    @roles[index_of(node)] is not :learner or @learners.has(node)
  }
  claim every node in @retiring { @followers.has(node) }
  claim every later, node in @followers {
    every earlier in 0..later { @followers[earlier] < node }
  }

// How many followers are members.
pub spec fn Roster.follower_members(self) -> Int { @followers.count(node => @is_member(node)) }

// How many of those have `position`, where the nodes' logs end at `ends`.
pub spec fn Roster.holders(self, position: Int, ends: [Int]) -> Int {
  @followers.count(node => @is_member(node) and end_of(node, ends) >= position)
}

pub spec fn end_of(node: NodeId, ends: [Int]) -> Int { ends.get(index_of(node)) else 0 }

// True if more than half of the members have `position`.
pub spec fn Roster.majority_has(self, position: Int, leader_end: Int, ends: [Int]) -> Bool {
  (Int(leader_end >= position) + @holders(position, ends)) * 2 > 1 + @follower_members()
}

// Whatever a learner or a retired node has or lacks, it neither makes a majority nor prevents one.
pub proof fn only_members_count(roster: Roster, ends: [Int], other_ends: [Int]) {
  require every node in first_follower_id..=roster.node_count() {
    if roster.is_member(node) { end_of(node, ends) == end_of(node, other_ends) }
  }

  claim every position: Int, leader_end: Int {
    roster.majority_has(position, leader_end, ends)
      == roster.majority_has(position, leader_end, other_ends)
  }
}

pub spec fn Roster.has_all_retired_of(self, before: Roster) -> Bool {
  every node in 1..=before.node_count() {
    if before.is_retired(node) { @is_retired(node) }
  }
}

pub spec fn Roster.has_no_change_left(self) -> Bool {
  @learners.is_empty() and @retiring.is_empty()
}

pub fn Roster.new(node_count: Size) -> Roster {
  require node_count >= 1
  claim result.node_count() == node_count
  claim every node in 1..=node_count { result.is_member(node) }

  Roster {
    roles: List.filled(node_count, Role.member),
    followers: List.filled_by(node_count - 1, index => NodeId(first_follower_id + index)),
  }
}

pub fn Roster.node_count(self) -> Size { @roles.size }

pub fn Roster.is_learner(self, node: NodeId) -> Bool {
  @roles.get(index_of(node)) is some(:learner)
}

pub fn Roster.is_member(self, node: NodeId) -> Bool { @roles.get(index_of(node)) is some(:member) }

pub fn Roster.is_retired(self, node: NodeId) -> Bool {
  @roles.get(index_of(node)) is some(:retired)
}

// Adds a node, with the next number that was never used.
pub fn Roster.add_learner(edit self) {
  // It neither counts toward a majority nor raises it.
  claim @follower_members() == (old self).follower_members()
  claim every position: Int, ends: List<Int> {
    @holders(position, ends) == (old self).holders(position, ends)
  }

  @roles.push(:learner)
  @followers.push(@roles.size)
  @learners.push(@roles.size)
}

pub fn Roster.promote(edit self, node: NodeId) {
  require @is_learner(node)
  claim every position: Int, leader_end: Int, ends: List<Int> {
    if (old self).majority_has(position, leader_end, ends) and end_of(node, ends) >= position {
      @majority_has(position, leader_end, ends)
    }
  }

  @roles[index_of(node)] = :member
  @learners.retain(other => other != node)
}

pub fn Roster.ask_to_retire(edit self, node: NodeId) {
  require @followers.has(node) and not @retiring.has(node)

  @retiring.push(node)
}

pub fn Roster.retire(edit self, node: NodeId) {
  proved require @retiring.has(node)

  spec was_member = (old self).is_member(node)
  claim @follower_members() == (old self).follower_members() - Int(was_member)
  claim every position: Int, ends: List<Int> {
    @holders(position, ends)
      == (old self).holders(position, ends) - Int(was_member and end_of(node, ends) >= position)
  }

  @roles[index_of(node)] = :retired
  _ = @followers.remove(@followers.find(node) else panic("only a follower retires"))
  @learners.retain(other => other != node)
  @retiring.retain(other => other != node)
}
