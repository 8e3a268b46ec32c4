// An unrooted tree with every language in it, and the Fitch sets of the subtree at each end of each
// branch. No walk needs the rest of the tree as seen from a language, so that's only kept for
// language 0, which the score is counted from.
import ./fitch
import ./subtrees { Subtrees }
import ./topology { End, Topology }

pub type ScoredTree { pub readonly topology: Topology, pub readonly subtrees: Subtrees }

pub simd fn ScoredTree.new(take topology: Topology, take subtrees: Subtrees) -> ScoredTree {
  subtrees.clear_forks()
  var tree = ScoredTree { topology, subtrees }
  forks = tree.topology.forks_from_top()
  for end in reverse forks {
    tree.subtrees.make_room(end)
    tree.refresh(end)
  }

  for end in forks {
    rest = tree.topology.across(end)
    if tree.topology.is_language(rest) { continue }
    tree.subtrees.make_room(rest)
    tree.refresh(rest)
  }

  tree
}

pub simd fn ScoredTree.score(self) -> Int {
  var total = @subtrees.unavoidable_changes
  for fork in @topology.forks_from_top() {
    (left, right) = @topology.children(fork)
    total += @subtrees.changes(left, right)
  }

  total + @subtrees.changes(0, @topology.across(0))
}

// Four subtrees meet at an inner branch, and can be paired in three ways. Returns whether this way
// needs fewer changes than both of the others.
pub simd fn ScoredTree.beats_rivals(self, end: End) -> Bool {
  (a, b) = @topology.children(end)
  (c, d) = @topology.children(@topology.across(end))
  fitch.is_best_pairing(
    @subtrees.blocks,
    @subtrees.sets_of(a),
    @subtrees.sets_of(b),
    @subtrees.sets_of(c),
    @subtrees.sets_of(d),
  )
}

// Moves a subtree to the target's branch. The target has to be the end that leads away from it.
// Returns every end whose children were replaced, or have new sets or known classes.
//
// Only the branches that it passes divide the languages differently. A change of sets spreads
// outward from those, and seldom gets far.
pub simd fn ScoredTree.move(edit self, subtree: End, target: End) -> List<End> {
  fork = @topology.across(subtree)
  var path = @topology.path_to(fork, target)
  ahead = path[0]
  (rest_of_target, toward_ahead) = (@topology.across(target), @topology.across(ahead))
  (left, right) = @topology.beside(fork)
  rest_of_behind = if toward_ahead == left { right } else { left }

  // The sets of all that's outside a subtree stay with that subtree, so that changes can be seen.
  rooms = [
    (ahead, @subtrees.room_of(rest_of_behind)),
    (left, @subtrees.room_of(rest_of_target)),
    (right, @subtrees.room_of(toward_ahead)),
    (rest_of_target, @subtrees.room_of(ahead)),
  ]
  for (end, room) in rooms { @subtrees.give_room(end, room) }

  @topology.move(subtree, target)
  path[path.size - 1] = right
  var touched = path[1..].map(end => @topology.across(end))
  touched.append(path[1..].reversed())
  for end in touched { @refresh(end) }

  var pending: List<End> = [ahead, fork, left]
  for i in 1..path.size {
    (one, other) = @topology.beside(path[i - 1])
    pending.push(if @topology.across(one) == path[i] { other } else { one })
  }

  while pending.pop() is some(end) {
    touched.push(end)
    next = @topology.across(end)
    if @topology.is_language(next) and next != 0 { continue }
    (one, other) = @topology.children(end)
    if @subtrees.join(end, one, other) and next != 0 {
      (near, far) = @topology.beside(next)
      pending.push(near)
      pending.push(far)
    }
  }

  touched
}

inline fn ScoredTree.refresh(edit self, end: End) {
  (left, right) = @topology.children(end)
  @subtrees.refresh(end, left, right)
}
