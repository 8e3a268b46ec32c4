// Finds the cheapest branch to attach a subtree to. A search spends most of its time here.
//
// The tree is only read, so threads can share it. A walk goes outward from one branch, and carries
// the sets of all that's behind it. With the stored sets of what's ahead, those give the exact cost
// of each branch, without scoring the tree again.
part proofs/placement

import ./classes { Classes, is_shut_out, joined, misses }
import ./fitch { Costs, Lane, Row, empty_row, in_each_lane, weigh }
import ./groups { GroupId, whole_table }
import ./routes { AnyRoute, Route, bound_at, can_follow, cost_at, is_ready, set_behind, target_of }
import ./scored_tree { ScoredTree }
import ./subtrees { Subtrees }
import ./topology { End, Topology }

// A walk looks for a place for `moved`, in the tree that's made by joining `left` to `right`. It
// only passes forks of its own group, because passing any other would break a group.
pub data Walk { moved: End, left: End, right: End, group: GroupId = whole_table }

// A cut is named by its fork's end, and cuts off the subtree that's across from it.
pub inline fn Walk.for_cut(topology: Topology, cut: End) -> Walk {
  (left, right) = topology.children(cut)
  Walk { moved: topology.across(cut), left, right, group: topology.group_at(cut) }
}

// A saving is the number of changes fewer than on the branch between `left` and `right`. With no
// target, it's only the most that a place could save.
pub data Place { target: End?, saving: Int }

// A subtree whose branch a walk has reached.
pub data Visit { target: End, costs: Costs, behind: Behind, free: Size, route: ProofOnly<Route> }

// Where to find the sets of all that's behind a visit. The visits that follow from it can use the
// trail from `free` on.
pub type Behind = stored(End) | in_trail(Size)

// One thread's scratch space.
pub type Walker {
  trail: List<Row>,
  pending: List<Visit>,
  pub entered: List<End>,  // `best_place` adds each subtree whose children it read
}

pub fn Walker.new() -> Walker { Walker { trail: [], pending: [], entered: [] } }

// With room for a walk of the usual depth, since most walkers don't live long.
pub fn Walker.for_table(subtrees: Subtrees) -> Walker {
  var walker = Walker()
  walker.trail.reserve(16 * Int(subtrees.width))
  walker.pending.reserve(16)
  walker
}

// Finds a target only if it saves at least `least`. Of places that tie, it returns the first inside
// `right` and then inside `left`, taking each branch before those below it.
pub inline fn Walker.best_place(edit self, tree: ScoredTree, walk: Walk, least: Int) -> Place {
  require least >= 1, @pending.is_empty()
  spec cost_before = cost_at(tree, walk, [walk.left])

  // No place saves more than this says, however much of the tree was skipped.
  claim if is_ready(tree, walk) {
    every route: Route {
      if can_follow(tree.topology, walk, route) {
        cost_before - cost_at(tree, walk, route) <= result.saving
      }
    }
  }

  claim (result.target is not none) == (result.saving >= least)
  claim if result.target is some(target) {
    is_place(tree, walk, target, cost_before - result.saving)
  }

  (topology, subtrees) = (tree.topology, tree.subtrees)
  if not topology.is_fork_of(walk.left, walk.group)
      and not topology.is_fork_of(walk.right, walk.group) {
    proof there_is_one_place(tree, walk)
    return Place { target: none, saving: 0 }
  }

  first = first_visits(subtrees, walk)
  var later = first.0, sooner = first.1
  cost_now = later.costs.on_branch
  proof starts_a_walk(tree, walk, @trail, later, sooner)

  // `lowest` is the least that any place costs, as far as the walk can tell.
  var best: End? = none, limit = cost_now - least + 1, lowest = cost_now
  loop {
    // Every place that's cheaper than `lowest` is under one of these visits.
    invariant is_under_way(tree, walk, @trail, @pending + [later, sooner], lowest)
    invariant is_best_so_far(tree, walk, @pending, best, limit, lowest, cost_now - least + 1)

    spec visits = [later, sooner]
    for at, visit in [later, sooner] {
      invariant is_under_way(tree, walk, @trail, @pending + visits[at..], lowest)

      bound = visit.lowest_cost(topology, walk.group)
      proof skips_a_subtree(
        tree,
        walk,
        @trail,
        @pending,
        visit,
        visits[at + 1..],
        lowest,
        min(lowest, bound),
      )
      if bound < limit { @pending.push(visit) } else { lowest = min(lowest, bound) }
    }

    loop {
      invariant is_under_way(tree, walk, @trail, @pending, lowest)
      invariant is_best_so_far(tree, walk, @pending, best, limit, lowest, cost_now - least + 1)

      spec (was_pending, was_lowest, was_trail) = (@pending, lowest, @trail)
      visit = @pending.pop() else return Place { target: best, saving: cost_now - lowest }
      proof reaches_a_place(tree, walk, @trail, @pending, visit, lowest)
      if visit.costs.on_branch < limit { (best, limit) = (visit.target, visit.costs.on_branch) }
      lowest = min(lowest, visit.costs.on_branch)
      if visit.lowest_cost(topology, walk.group) < limit {
        @entered.push(visit.target)
        (sooner, later) = @enter(topology, subtrees, walk.moved, visit)
        proof enters_a_fork(
          tree, walk, was_trail, @trail, @pending, visit, sooner, later, was_lowest, lowest,
        )
        break
      }

      proof skips_a_subtree(tree, walk, @trail, @pending, visit, [], was_lowest, lowest)
    }
  }
}

// Some route leads to the target, and costs this much.
pub spec fn is_place(tree: ScoredTree, walk: Walk, target: End, cost: Int) -> Bool {
  opaque

  any route: AnyRoute { leads_to(tree, walk, route, target, cost) }
}

spec fn leads_to(tree: ScoredTree, walk: Walk, route: AnyRoute, target: End, cost: Int) -> Bool {
  can_follow(tree.topology, walk, route.ends)
    and target_of(route.ends) == target
    and cost_at(tree, walk, route.ends) == cost
}

// Returns the visits to `left` and `right`, which share a branch.
pub inline fn first_visits(subtrees: Subtrees, walk: Walk) -> (Visit, Visit) {
  claim are_first_visits(subtrees, walk, result.0, result.1)

  Walk { moved, left, right, .. } = walk
  costs = fitch.try_branch(
    subtrees.blocks,
    subtrees.sets_of(moved),
    subtrees.subtree(left),
    subtrees.subtree(right),
  )
  (
    Visit {
      target: left,
      costs: costs.0,
      behind: :stored(right),
      free: 0,
      route: proof_only([left]),
    },
    Visit {
      target: right,
      costs: costs.1,
      behind: :stored(left),
      free: 0,
      route: proof_only([right]),
    },
  )
}

// Returns the visits to the target's children.
pub inline fn Walker.enter(
  edit self,
  topology: Topology,
  subtrees: Subtrees,
  moved: End,
  visit: Visit,
) -> (Visit, Visit) {
  claim are_children(topology, subtrees, moved, old @trail, @trail, visit, result.0, result.1)
  claim identical(@pending, old @pending)

  (left, right) = topology.children(visit.target)
  (start, width) = (visit.free, Int(subtrees.width))
  free = start + 2 * width
  @trail.grow_to(free, empty_row())
  costs =
    try_children(subtrees, moved, visit.behind, left, right, @trail[..start], edit @trail[start..])
  (
    Visit {
      target: left,
      costs: costs.0,
      behind: :in_trail(start),
      free,
      route: proof_only(visit.route + [left]),
    },
    Visit {
      target: right,
      costs: costs.1,
      behind: :in_trail(start + width),
      free,
      route: proof_only(visit.route + [right]),
    },
  )
}

inline fn try_children(
  subtrees: Subtrees,
  moved: End,
  behind: Behind,
  left: End,
  right: End,
  trail: [Row],
  edit free: [Row],
) -> (Costs, Costs) {
  spec rows = behind.rows(subtrees, trail)
  spec size = subtrees.width
  claim free.size >= 2 * size
  claim fitch.are_joined(subtrees.blocks, free[..size], rows, subtrees.sets(right))
  claim fitch.are_joined(subtrees.blocks, free[size..2 * size], rows, subtrees.sets(left))
  claim are_costs(result.0, subtrees, moved, free[..size], left)
  claim are_costs(result.1, subtrees, moved, free[size..2 * size], right)

  width = Int(subtrees.width)
  behind_sets = match behind {
    :stored(end) => subtrees.sets_of(end)
    :in_trail(start) => trail[start..start + width]
  }

  fitch.try_fork(
    subtrees.blocks,
    subtrees.sets_of(moved),
    behind_sets,
    subtrees.subtree(left),
    subtrees.subtree(right),
    edit free[..2 * width],
  )
}

// No place that a walk can reach on the target's branch or inside it costs less than this.
inline fn Visit.lowest_cost(self, topology: Topology, group: GroupId) -> Int {
  claim result == @bound(topology, group)

  if topology.is_fork_of(@target, group) {
    min(@costs.on_branch, @costs.inside)
  } else {
    @costs.on_branch
  }
}
