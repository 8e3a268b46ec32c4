// An unrooted tree with every language in it, and the Fitch sets of the subtree at each end of each
// branch. No walk needs the rest of the tree as seen from a language, so that's only kept for
// language 0, which the score is counted from.
import ./fitch { pairing_cost }
import ./subtrees { Subtrees }
import ./topology { End, Topology }
import ./tree { Tree }

pub type ScoredTree { pub readonly topology: Topology, pub readonly subtrees: Subtrees }

pub simd fn ScoredTree.new(take topology: Topology, take subtrees: Subtrees) -> ScoredTree {
  claim result.subtrees.table == (old subtrees).table
  claim result.topology == old topology

  subtrees.clear_forks()
  var tree = ScoredTree { topology, subtrees }
  forks = tree.topology.forks_from_top()
  for end in reverse forks {
    tree.subtrees.make_room(end)
    tree.refresh(end)
  }

  for end in forks {
    rest = tree.topology.across(end)
    if tree.topology.is_language(rest) { continue }
    tree.subtrees.make_room(rest)
    tree.refresh(rest)
  }

  tree
}

// Works out every stored set again from its children's, and panics if any was out of date.
pub simd fn ScoredTree.confirm_sets(edit self) {
  claim identical(self, old self) and @has_current_sets()

  if @topology.language_count != @subtrees.language_count { panic("the tree is for another table") }

  // In this order, a fork mostly reads sets that are still in the cache.
  var is_done = List.filled(@topology.end_count(), false)
  for fork in @topology.forks_from_top() {
    invariant identical(self, old self) and @are_current(is_done)

    (next, previous) = @topology.beside(fork)
    for end in [fork, next, previous] {
      @confirm(end)
      is_done[end] = true
    }
  }

  if not is_done[@topology.language_count..].all(done => done) { panic("a fork isn't in the tree") }
}

inline fn ScoredTree.confirm(edit self, end: End) {
  claim identical(self, old self) and @is_current(end)

  if not @is_stored(end) { return }
  (left, right) = @topology.children(end)
  if not (@is_stored(left) and @is_stored(right)) { panic("a fork's child has no sets") }
  @subtrees.confirm(end, left, right)
}

spec fn ScoredTree.are_current(self, is_done: [Bool]) -> Bool {
  is_done.size == @topology.size() and every end, done in is_done { not done or @is_current(end) }
}

// Panics unless each fork's known classes include its children's.
pub fn ScoredTree.confirm_known(self) {
  claim @has_current_known()

  for end in @topology.language_count..@topology.end_count() {
    invariant every done in @topology.language_count..end { @knows_its_children(done) }

    if not @is_stored(end) { continue }
    (left, right) = @topology.children(end)
    if not (@subtrees.covers_child(end, left) and @subtrees.covers_child(end, right)) {
      panic("a subtree's known classes are out of date")
    }
  }
}

pub inline fn ScoredTree.is_stored(self, end: End) -> Bool {
  claim result == @stores(end)

  across = @topology.across(end)
  across == 0 or not @topology.is_language(across) or @topology.is_language(end)
}

pub spec fn ScoredTree.stores(self, end: Int) -> Bool {
  across = @topology.other_end(end)
  0 <= end < @topology.size()
    and (across == 0 or across >= @topology.language_count or end < @topology.language_count)
}

pub spec fn ScoredTree.has_current_sets(self) -> Bool {
  @topology.language_count == @subtrees.language_count
    and every end in @topology.language_count..@topology.size() { @is_current(end) }
}

pub spec fn ScoredTree.is_current(self, end: Int) -> Bool {
  (left, right) = (@topology.left_of(end), @topology.right_of(end))
  not @stores(end) or (@stores(left) and @stores(right) and @subtrees.is_parent(end, left, right))
}

pub spec fn ScoredTree.has_current_known(self) -> Bool {
  every end in @topology.language_count..@topology.size() { @knows_its_children(end) }
}

pub spec fn ScoredTree.knows_its_children(self, end: Int) -> Bool {
  not @stores(end)
    or (@subtrees.covers(end, @topology.left_of(end))
      and @subtrees.covers(end, @topology.right_of(end)))
}

// If each set follows from its children's, then each is the one that its whole subtree has.
pub proof fn has_the_sets_of(tree: ScoredTree, end: Int, subtree: Tree) {
  require tree.has_current_sets(), tree.stores(end), tree.topology.spells(end, subtree)
  claim tree.subtrees.table.are_sets_of(tree.subtrees.sets(end), subtree) and subtree.is_binary()

  if subtree is :language(language) { subtrees.has_a_languages_sets(tree.subtrees, language) }
  if subtree is :family([left, right]) {
    prove tree.is_current(end)
    has_the_sets_of(tree, tree.topology.left_of(end), left)
    has_the_sets_of(tree, tree.topology.right_of(end), right)
  }
}

// Four subtrees meet at an inner branch, and can be paired in three ways. Returns whether this way
// needs fewer changes than both of the others.
pub simd fn ScoredTree.beats_rivals(self, end: End) -> Bool {
  claim result == @is_untied(end)

  (a, b) = @topology.children(end)
  (c, d) = @topology.children(@topology.across(end))
  fitch.is_best_pairing(
    @subtrees.blocks,
    @subtrees.sets_of(a),
    @subtrees.sets_of(b),
    @subtrees.sets_of(c),
    @subtrees.sets_of(d),
  )
}

pub spec fn ScoredTree.is_untied(self, end: Int) -> Bool {
  across = @topology.other_end(end)
  (a, b) = (@subtrees.sets(@topology.left_of(end)), @subtrees.sets(@topology.right_of(end)))
  (c, d) = (@subtrees.sets(@topology.left_of(across)), @subtrees.sets(@topology.right_of(across)))
  blocks = @subtrees.blocks
  pairing_cost(blocks, a, b, c, d)
    < min(pairing_cost(blocks, a, c, b, d), pairing_cost(blocks, a, d, b, c))
}

// Moves a subtree to the target's branch. The target has to be the end that leads away from it.
// Returns every end whose children were replaced, or have new sets or known classes.
//
// Only the branches that it passes divide the languages differently. A change of sets spreads
// outward from those, and seldom gets far.
pub simd fn ScoredTree.move(edit self, subtree: End, target: End) -> List<End> {
  claim @subtrees.table == (old @subtrees).table

  fork = @topology.across(subtree)
  var path = @topology.path_to(fork, target)
  ahead = path[0]
  (rest_of_target, toward_ahead) = (@topology.across(target), @topology.across(ahead))
  (left, right) = @topology.beside(fork)
  rest_of_behind = if toward_ahead == left { right } else { left }

  // The sets of all that's outside a subtree stay with that subtree, so that changes can be seen.
  rooms = [
    (ahead, @subtrees.room_of(rest_of_behind)),
    (left, @subtrees.room_of(rest_of_target)),
    (right, @subtrees.room_of(toward_ahead)),
    (rest_of_target, @subtrees.room_of(ahead)),
  ]
  for (end, room) in rooms { @subtrees.give_room(end, room) }

  @topology.move(subtree, target)
  path[path.size - 1] = right
  var touched = List<End>()
  touched.reserve(128)
  for end in path[1..] { touched.push(@topology.across(end)) }
  for end in reverse path[1..] { touched.push(end) }
  for end in touched { @refresh(end) }

  var pending: List<End> = [ahead, fork, left]
  for i in 1..path.size {
    (one, other) = @topology.beside(path[i - 1])
    pending.push(if @topology.across(one) == path[i] { other } else { one })
  }

  while pending.pop() is some(end) {
    touched.push(end)
    next = @topology.across(end)
    if @topology.is_language(next) and next != 0 { continue }
    (one, other) = @topology.children(end)
    if @subtrees.join(end, one, other) and next != 0 {
      (near, far) = @topology.beside(next)
      pending.push(near)
      pending.push(far)
    }
  }

  touched
}

inline fn ScoredTree.refresh(edit self, end: End) {
  (left, right) = @topology.children(end)
  @subtrees.refresh(end, left, right)
}
