// Finds the cheapest branch to attach a subtree to. A search spends most of its time here.
//
// The tree is only read, so threads can share it. A walk goes outward from one branch, and carries
// the sets of all that's behind it. With the stored sets of what's ahead, those give the exact cost
// of each branch, without scoring the tree again.
import ./fitch { Costs, Row, empty_row }
import ./groups { GroupId, whole_table }
import ./subtrees { Subtrees }
import ./topology { End, Topology }

// A walk looks for a place for `moved`, in the tree that's made by joining `left` to `right`. It
// only passes forks of its own group, because passing any other would break a group.
pub data Walk { moved: End, left: End, right: End, group: GroupId = whole_table }

// A saving is the number of changes fewer than on the branch between `left` and `right`. With no
// target, it's only the most that a place could save.
pub data Place { target: End?, saving: Int }

// A subtree whose branch a walk has reached.
pub data Visit { target: End, costs: Costs, behind: Behind, free: Size }

// Where to find the sets of all that's behind a visit. The visits that follow from it can use the
// trail from `free` on.
pub type Behind = stored(End) | in_trail(Size)

// One thread's scratch space.
pub type Walker {
  trail: List<Row>,
  pending: List<Visit>,
  pub entered: List<End>,  // `best_place` adds each subtree whose children it read
}

pub fn Walker.new() -> Walker { Walker { trail: [], pending: [], entered: [] } }

// Finds a target only if it saves at least `least`. Of places that tie, it returns the first inside
// `right` and then inside `left`, taking each branch before those below it.
pub inline fn Walker.best_place(
  edit self,
  topology: Topology,
  subtrees: Subtrees,
  walk: Walk,
  least: Int,
) -> Place {
  require least >= 1

  if not topology.is_fork_of(walk.left, walk.group)
      and not topology.is_fork_of(walk.right, walk.group) {
    return Place { target: none, saving: 0 }
  }

  first = first_visits(subtrees, walk)
  var later = first.0, sooner = first.1
  cost_now = later.costs.on_branch

  // `lowest` is the least that any place costs, as far as the walk can tell.
  var best: End? = none, limit = cost_now - least + 1, lowest = cost_now
  loop {
    for visit in [later, sooner] {
      bound = visit.lowest_cost(topology, walk.group)
      if bound < limit { @pending.push(visit) } else { lowest = min(lowest, bound) }
    }

    loop {
      visit = @pending.pop() else return Place { target: best, saving: cost_now - lowest }
      if visit.costs.on_branch < limit { (best, limit) = (visit.target, visit.costs.on_branch) }
      lowest = min(lowest, visit.costs.on_branch)
      if visit.lowest_cost(topology, walk.group) < limit {
        @entered.push(visit.target)
        (sooner, later) = @enter(topology, subtrees, walk.moved, visit)
        break
      }
    }
  }
}

// Returns the visits to `left` and `right`, which share a branch.
pub inline fn first_visits(subtrees: Subtrees, walk: Walk) -> (Visit, Visit) {
  Walk { moved, left, right, .. } = walk
  costs = fitch.try_branch(
    subtrees.blocks,
    subtrees.sets_of(moved),
    subtrees.subtree(left),
    subtrees.subtree(right),
  )
  (
    Visit { target: left, costs: costs.0, behind: :stored(right), free: 0 },
    Visit { target: right, costs: costs.1, behind: :stored(left), free: 0 },
  )
}

// Returns the visits to the target's children.
pub inline fn Walker.enter(
  edit self,
  topology: Topology,
  subtrees: Subtrees,
  moved: End,
  visit: Visit,
) -> (Visit, Visit) {
  (left, right) = topology.children(visit.target)
  (start, width) = (visit.free, Int(subtrees.width))
  free = start + 2 * width
  @trail.grow_to(free, empty_row())
  costs =
    try_children(subtrees, moved, visit.behind, left, right, @trail[..start], edit @trail[start..])
  (
    Visit { target: left, costs: costs.0, behind: :in_trail(start), free },
    Visit { target: right, costs: costs.1, behind: :in_trail(start + width), free },
  )
}

inline fn try_children(
  subtrees: Subtrees,
  moved: End,
  behind: Behind,
  left: End,
  right: End,
  trail: [Row],
  edit free: [Row],
) -> (Costs, Costs) {
  width = Int(subtrees.width)
  behind_sets = match behind {
    :stored(end) => subtrees.sets_of(end)
    :in_trail(start) => trail[start..start + width]
  }

  fitch.try_fork(
    subtrees.blocks,
    subtrees.sets_of(moved),
    behind_sets,
    subtrees.subtree(left),
    subtrees.subtree(right),
    edit free[..2 * width],
  )
}

// No place that a walk can reach on the target's branch or inside it costs less than this.
inline fn Visit.lowest_cost(self, topology: Topology, group: GroupId) -> Int {
  if topology.is_fork_of(@target, group) {
    min(@costs.on_branch, @costs.inside)
  } else {
    @costs.on_branch
  }
}
