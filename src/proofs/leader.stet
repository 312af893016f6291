part of leader

// In a sorted list, the item at `at` and all later ones reach it, and none up to there passes it.
proof fn counts_around(ends: [Int], at: Int) {
  require 0 <= at < ends.size
  require every later in 0..ends.size {
    every earlier in 0..later { ends[earlier] <= ends[later] }
  }

  claim ends.count(end => end >= ends[at]) >= ends.size - at
  claim ends.count(end => end >= ends[at] + 1) < ends.size - at
}
