// The score of the whole tree, kept up to date from one move to the next. A search checks each
// move's saving against it.
//
// Each fork's changes are counted as seen from language 0. Counting them all again after each move
// would double the time of a large search, so only the forks that a move touched are.
import ./scored_tree { ScoredTree }
import ./topology { End, Topology }

pub type RunningScore {
  top_ends: List<End>,  // for each fork, the end whose subtree leads away from language 0
  changes: List<Int>,   // for each fork
  at_forks: Int,
}

pub simd fn RunningScore.new(tree: ScoredTree) -> RunningScore {
  forks = tree.topology.forks_from_top()
  var running = RunningScore {
    top_ends: List.filled(forks.size, 0),
    changes: List.filled(forks.size, 0),
    at_forks: 0,
  }

  for end in forks {
    running.top_ends[tree.topology.fork_of(end)] = end
    running.count(tree, end)
  }

  running
}

pub simd fn RunningScore.total(self, tree: ScoredTree) -> Int {
  tree.subtrees.unavoidable_changes + @at_forks + tree.subtrees.changes(0, tree.topology.across(0))
}

// Takes note of a subtree's move, given the ends whose children it changed in any way.
pub simd fn RunningScore.note_move(edit self, tree: ScoredTree, subtree: End, touched: [End]) {
  @turn_forks(tree.topology, tree.topology.across(subtree))
  for end in touched {
    if @leads_away(tree.topology, end) { @count(tree, end) }
  }
}

// If language 0 was moved, the forks that it passed now face it by another end. Otherwise only the
// fork that was moved can have turned.
fn RunningScore.turn_forks(edit self, topology: Topology, moved_fork: End) {
  var pending: List<End> = [moved_fork]
  if not @leads_away(topology, moved_fork) {
    (left, right) = topology.beside(moved_fork)
    pending[0] = if @leads_away(topology, topology.across(left)) { right } else { left }
  }

  while pending.pop() is some(end) {
    @top_ends[topology.fork_of(end)] = end
    (left, right) = topology.children(end)
    for child in [left, right] {
      if not @leads_away(topology, child) { pending.push(child) }
    }
  }
}

inline fn RunningScore.leads_away(self, topology: Topology, end: End) -> Bool {
  if topology.is_language(end) { end != 0 } else { @top_ends[topology.fork_of(end)] == end }
}

inline fn RunningScore.count(edit self, tree: ScoredTree, end: End) {
  (left, right) = tree.topology.children(end)
  now = tree.subtrees.changes(left, right)
  @at_forks += now - replace(edit @changes[tree.topology.fork_of(end)], now)
}
