// Finds the cheapest branch to attach a subtree to. A search spends most of its time here.
//
// The tree is only read, so threads can share it. A walk goes outward from one branch, and carries
// the sets of all that's behind it. With the stored sets of what's ahead, those give the exact cost
// of each branch, without scoring the tree again.
import ./fitch { Costs, Meanings, Row, empty_row }
import ./groups { GroupId, whole_table }
import ./scored_tree { ScoredTree }
import ./topology { End }

// A walk looks for a place for `moved`, in the tree that's made by joining `left` to `right`. It
// only passes forks of its own group, because passing any other would break a group.
pub data Walk { moved: End, left: End, right: End, group: GroupId = whole_table }

// The saving is the number of changes fewer than on the branch between `left` and `right`.
pub data Place { target: End, saving: Int }

// A branch that's still to be tried, and the other one that leads on from the same fork. No place
// on or inside the target costs less than the bound.
type Visit { target: End, sibling: End, depth: Size, bound: Int }

// One thread's scratch space. For each depth, `trail` has the sets of what's behind the walk, and
// `missed` has the meanings that would need a change at that fork.
// Nothing is behind a walk at depth 0, so those sets stay empty.
pub type Walker { trail: List<Row>, missed: List<Meanings>, pending: List<Visit> }

pub fn Walker.new() -> Walker { Walker { trail: [], missed: [], pending: [] } }

// Returns none unless some place saves more than `to_beat`. Of places that tie, it returns the
// first inside `right` and then inside `left`, taking each branch before those below it.
pub simd fn Walker.best_place(edit self, tree: ScoredTree, walk: Walk, to_beat: Int) -> Place? {
  Walk { moved, left, right, group } = walk
  start = @try_start(tree, walk)
  var best: Place? = none, limit = start.here - to_beat
  if tree.topology.is_fork_of(left, group) and start.left_bound < limit {
    @pending.push(Visit { target: left, sibling: right, depth: 1, bound: start.left_bound })
  }

  if tree.topology.is_fork_of(right, group) and start.right_bound < limit {
    @pending.push(Visit { target: right, sibling: left, depth: 1, bound: start.right_bound })
  }

  while @pending.pop() is some(Visit { target, sibling, depth, bound }) {
    if bound >= limit { continue }

    // A language is like a fork with two copies of it.
    (first, second) = if tree.topology.is_language(target) {
      (target, target)
    } else {
      tree.topology.children(target)
    }

    costs = @try_fork(tree, moved, depth, sibling, first, second)
    if costs.here < limit {
      best = Place { target, saving: start.here - costs.here }
      limit = costs.here
    }

    if not tree.topology.is_fork_of(target, group) { continue }
    if costs.right_bound < limit {
      @pending.push(Visit {
        target: second,
        sibling: first,
        depth: depth + 1,
        bound: costs.right_bound,
      })
    }

    if costs.left_bound < limit {
      @pending.push(Visit {
        target: first,
        sibling: second,
        depth: depth + 1,
        bound: costs.left_bound,
      })
    }
  }

  best
}

inline fn Walker.try_start(edit self, tree: ScoredTree, walk: Walk) -> Costs {
  blocks = tree.packed.blocks
  @missed.grow_to(blocks.size, 0)
  fitch.try_branch(
    blocks,
    tree.sets_of(walk.moved),
    tree.subtree(walk.left),
    tree.subtree(walk.right),
    edit @missed[..blocks.size],
  )
}

inline fn Walker.try_fork(
  edit self,
  tree: ScoredTree,
  moved: End,
  depth: Size,
  sibling: End,
  left: End,
  right: End,
) -> Costs {
  blocks = tree.packed.blocks
  width = tree.packed.width
  (row, mask) = (depth * width, depth * blocks.size)
  @trail.grow_to(row + width, empty_row)
  @missed.grow_to(mask + blocks.size, 0)
  fitch.try_fork(
    blocks,
    tree.sets_of(moved),
    tree.sets_of(sibling),
    tree.subtree(left),
    tree.subtree(right),
    edit @trail[row - width..row + width],
    edit @missed[mask - blocks.size..mask + blocks.size],
  )
}
