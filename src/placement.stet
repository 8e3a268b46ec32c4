// Finds the cheapest branch to attach a subtree to. A search spends most of its time here.
//
// The tree is only read, so threads can share it. A walk goes outward from one branch, and carries
// the sets of all that's behind it. With the stored sets of what's ahead, those give the exact cost
// of each branch, without scoring the tree again.
import ./fitch { Costs, Row, empty_row }
import ./groups { GroupId, whole_table }
import ./subtrees { Subtrees }
import ./topology { End, Topology }

// A walk looks for a place for `moved`, in the tree that's made by joining `left` to `right`. It
// only passes forks of its own group, because passing any other would break a group.
pub data Walk { moved: End, left: End, right: End, group: GroupId = whole_table }

// A saving is the number of changes fewer than on the branch between `left` and `right`. With no
// target, it's only the most that a place could save.
pub data Place { target: End?, saving: Int }

// A branch that's still to be tried, and the other one that leads on from the same fork. No place
// on or inside the target costs less than the bound.
pub data Visit { target: End, sibling: End, depth: Size, bound: Int }

// One thread's scratch space. For each depth, `trail` has the sets of what's behind the walk, and
// `missed` has the weights of the meanings that would need a change at that fork.
// Nothing is behind a walk at depth 0, so those sets stay empty.
pub type Walker {
  trail: List<Row>,
  missed: List<Row>,
  pending: List<Visit>,
  pub entered: List<End>,  // `best_place` adds each subtree whose children it read
}

pub fn Walker.new() -> Walker { Walker { trail: [], missed: [], pending: [], entered: [] } }

// Finds a target only if it saves at least `least`. Of places that tie, it returns the
// first inside `right` and then inside `left`, taking each branch before those below it.
pub inline fn Walker.best_place(
  edit self,
  topology: Topology,
  subtrees: Subtrees,
  walk: Walk,
  least: Int,
) -> Place {
  require least >= 1

  Walk { moved, left, right, group } = walk
  if not topology.is_fork_of(left, group) and not topology.is_fork_of(right, group) {
    return Place { target: none, saving: 0 }
  }

  start = @try_start(subtrees, walk)
  var best: End? = none, limit = start.here - least + 1, lowest = start.here
  if topology.is_fork_of(left, group) {
    @offer(
      Visit { target: left, sibling: right, depth: 1, bound: start.left_bound },
      limit,
      edit lowest,
    )
  }

  if topology.is_fork_of(right, group) {
    @offer(
      Visit { target: right, sibling: left, depth: 1, bound: start.right_bound },
      limit,
      edit lowest,
    )
  }

  while @pending.pop() is some(visit) {
    if visit.bound >= limit { continue }
    @entered.push(visit.target)
    (costs, first, second) = @try_visit(topology, subtrees, moved, visit)
    if costs.here < limit { (best, limit) = (visit.target, costs.here) }
    lowest = min(lowest, costs.here)
    if not topology.is_fork_of(visit.target, group) { continue }

    depth = visit.depth + 1
    @offer(
      Visit { target: second, sibling: first, depth, bound: costs.right_bound },
      limit,
      edit lowest,
    )
    @offer(
      Visit { target: first, sibling: second, depth, bound: costs.left_bound },
      limit,
      edit lowest,
    )
  }

  Place { target: best, saving: start.here - lowest }
}

// `lowest` is the least that any place costs, as far as the walk can tell.
inline fn Walker.offer(edit self, visit: Visit, limit: Int, edit lowest: Int) {
  if visit.bound < limit { @pending.push(visit) } else { lowest = min(lowest, visit.bound) }
}

pub inline fn Walker.try_start(edit self, subtrees: Subtrees, walk: Walk) -> Costs {
  blocks = subtrees.blocks
  @missed.grow_to(blocks.size, empty_row())
  fitch.try_branch(
    blocks,
    subtrees.sets_of(walk.moved),
    subtrees.subtree(walk.left),
    subtrees.subtree(walk.right),
    edit @missed[..blocks.size],
  )
}

// Also returns the target's children. A language is like a fork with two copies of it.
pub inline fn Walker.try_visit(
  edit self,
  topology: Topology,
  subtrees: Subtrees,
  moved: End,
  visit: Visit,
) -> (Costs, End, End) {
  Visit { target, sibling, depth, .. } = visit
  (left, right) = topology.children(target)
  (blocks, width) = (subtrees.blocks[..], Int(subtrees.width))
  (row, mask) = (depth * width, depth * blocks.size)
  @trail.grow_to(row + width, empty_row())
  @missed.grow_to(mask + blocks.size, empty_row())
  costs = fitch.try_fork(
    blocks,
    subtrees.sets_of(moved),
    subtrees.sets_of(sibling),
    subtrees.subtree(left),
    subtrees.subtree(right),
    edit @trail[row - width..row + width],
    edit @missed[mask - blocks.size..mask + blocks.size],
  )

  (costs, left, right)
}
