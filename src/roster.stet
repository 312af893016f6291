// The leader's record of the nodes, and of which ones count toward a majority. Like its disk, this
// outlasts a crash.
import ./messages { NodeId, first_follower_id, leader_id }

pub type Role = learner | member | retired

pub type Roster {
  roles: List<Role>,                         // in order of node
  pub readonly followers: List<NodeId>,      // those that aren't retired, in order of node
  pub readonly learners: List<NodeId> = [],  // in order of node
  pub readonly retiring: List<NodeId> = [],  // those that wait to retire, in order of request
}
  claim @roles.get(leader_id - 1) is some(:member)
  claim every node in @followers {
    first_follower_id <= node <= @roles.size and @roles[node - 1] is not :retired
  }
  claim every node in first_follower_id..=@roles.size {
    @roles[node - 1] is :retired or @followers.has(node)
  }
  claim every node in @learners { @roles.get(node - 1) is some(:learner) }
  claim every node in 1..=@roles.size { @roles[node - 1] is not :learner or @learners.has(node) }
  claim every node in @retiring { @followers.has(node) }
  claim every later, node in @followers {
    every earlier in 0..later { @followers[earlier] < node }
  }

// True if more than half of the members have `position`, where the logs of the leader and of the
// other nodes, in order, end at these positions.
pub spec fn Roster.majority_has(
  self,
  position: Int,
  leader_end: Int,
  follower_ends: [Int],
) -> Bool {
  holders = @followers.count(node => {
    @is_member(node) and (follower_ends.get(node - first_follower_id) else 0) >= position
  })

  (Int(leader_end >= position) + holders) * 2 > 1 + @followers.count(node => @is_member(node))
}

pub fn Roster.new(node_count: Size) -> Roster {
  require node_count >= 1
  claim result.node_count() == node_count
  claim every node in 1..=node_count { result.is_member(node) }

  Roster {
    roles: List.filled(node_count, Role.member),
    followers: List.filled_by(node_count - 1, index => NodeId(first_follower_id + index)),
  }
}

pub fn Roster.node_count(self) -> Size { @roles.size }

pub fn Roster.is_learner(self, node: NodeId) -> Bool { @roles.get(node - 1) is some(:learner) }
pub fn Roster.is_member(self, node: NodeId) -> Bool { @roles.get(node - 1) is some(:member) }
pub fn Roster.is_retired(self, node: NodeId) -> Bool { @roles.get(node - 1) is some(:retired) }

// Adds a node, with the next number that was never used.
pub fn Roster.add_learner(edit self) {
  @roles.push(:learner)
  @followers.push(@roles.size)
  @learners.push(@roles.size)
}

pub fn Roster.promote(edit self, node: NodeId) {
  require @is_learner(node)

  @roles[node - 1] = :member
  @learners.retain(other => other != node)
}

pub fn Roster.ask_to_retire(edit self, node: NodeId) {
  require @followers.has(node) and not @retiring.has(node)

  @retiring.push(node)
}

pub fn Roster.retire(edit self, node: NodeId) {
  proved require @retiring.has(node)

  @roles[node - 1] = :retired
  @followers.retain(other => other != node)
  @learners.retain(other => other != node)
  @retiring.retain(other => other != node)
}
