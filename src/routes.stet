// The places that a walk can reach, what each costs, and why its bounds are never too high. Nothing
// here is ever run.
import ./classes { Classes, is_shut_out, joined, misses, stays_out }
import ./fitch { Costs, Lane, Row, block_size, in_each_lane, weigh }
import ./placement { Walk }
import ./scored_tree { ScoredTree }
import ./topology { End, Topology }

// The subtrees that lead from one side of a walk's first branch down to a place.
pub type Route = List<End>

// In here, a route may be of any length.
pub spec data AnyRoute { ends: List<End> }

pub spec fn can_follow(topology: Topology, walk: Walk, route: [End]) -> Bool {
  decreases route.size

  end = route.last() else return false
  above = route.get(route.size - 2) else return end == walk.left or end == walk.right
  can_follow(topology, walk, route[..route.size - 1])
    and topology.is_fork_in(above, walk.group)
    and (end == topology.left_of(above) or end == topology.right_of(above))
}

pub spec fn target_of(route: [End]) -> Int { route.last() else 0 }

// The subtree that the route's last step passes by.
pub spec fn passed_by(topology: Topology, walk: Walk, route: [End]) -> Int {
  (left, right) = if route.get(route.size - 2) is some(above) {
    (topology.left_of(above), topology.right_of(above))
  } else {
    (Int(walk.left), Int(walk.right))
  }

  if target_of(route) == left { right } else { left }
}

// One meaning's set for all that's behind the route's last branch.
pub spec fn set_behind(tree: ScoredTree, walk: Walk, route: [End], lane: Lane) -> Classes {
  decreases route.size

  passed = lane.of(tree.subtrees.sets(passed_by(tree.topology, walk, route)))
  if route.size <= 1 {
    passed
  } else {
    joined(set_behind(tree, walk, route[..route.size - 1], lane), passed)
  }
}

pub spec fn misses_at(tree: ScoredTree, walk: Walk, route: [End], lane: Lane) -> Bool {
  misses(
    lane.of(tree.subtrees.sets(walk.moved)),
    set_behind(tree, walk, route, lane),
    lane.of(tree.subtrees.sets(target_of(route))),
  )
}

// What it costs to attach the moved subtree to the route's last branch.
pub spec fn cost_at(tree: ScoredTree, walk: Walk, route: [End]) -> Int {
  opaque

  weigh(tree.subtrees.blocks, lane => misses_at(tree, walk, route, lane))
}

pub spec fn is_shut_out_at(tree: ScoredTree, walk: Walk, route: [End], lane: Lane) -> Bool {
  end = target_of(route)
  is_shut_out(
    lane.of(tree.subtrees.sets(walk.moved)),
    set_behind(tree, walk, route, lane),
    lane.of(tree.subtrees.sets(end)),
    lane.of(tree.subtrees.known(end)),
  )
}

// The bound that ends a walk early.
pub spec fn bound_at(tree: ScoredTree, walk: Walk, route: [End]) -> Int {
  opaque

  weigh(tree.subtrees.blocks, lane => is_shut_out_at(tree, walk, route, lane))
}

// The vector code's costs are a route's, if it's given that route's sets.
pub proof fn has_the_costs(
  tree: ScoredTree,
  walk: Walk,
  route: [End],
  costs: Costs,
  moved: [Row],
  behind: [Row],
  ahead: [Row],
  known: [Row],
) {
  require costs.are_for(tree.subtrees.blocks, moved, behind, ahead, known),
    moved == tree.subtrees.sets(walk.moved)
  require ahead == tree.subtrees.sets(target_of(route)),
    known == tree.subtrees.known(target_of(route))
  require in_each_lane(
    tree.subtrees.blocks,
    lane => lane.of(behind) == set_behind(tree, walk, route, lane),
  )
  claim costs.on_branch == cost_at(tree, walk, route)
  claim costs.inside == bound_at(tree, walk, route)

  fitch.weighs_the_same(
    tree.subtrees.blocks,
    lane => misses(lane.of(moved), lane.of(behind), lane.of(ahead)),
    lane => misses_at(tree, walk, route, lane),
  )
  fitch.weighs_the_same(
    tree.subtrees.blocks,
    lane => is_shut_out(lane.of(moved), lane.of(behind), lane.of(ahead), lane.of(known)),
    lane => is_shut_out_at(tree, walk, route, lane),
  )
}

// All that the walk can read is up to date.
pub spec fn is_ready(tree: ScoredTree, walk: Walk) -> Bool {
  opaque

  tree.has_current_sets()
    and tree.has_current_known()
    and tree.stores(walk.left)
    and tree.stores(walk.right)
}

// No place inside a subtree costs less than the subtree's bound.
pub proof fn bound_is_never_too_high(tree: ScoredTree, walk: Walk, route: [End], longer: [End]) {
  require is_ready(tree, walk),
    can_follow(tree.topology, walk, longer),
    route.is_prefix_of(longer),
    0 < route.size < longer.size
  claim bound_at(tree, walk, route) <= cost_at(tree, walk, longer)

  prove every block in tree.subtrees.blocks {
    every index in 0..block_size {
      if is_shut_out_at(tree, walk, route, Lane { block, index }) {
        misses_at(tree, walk, longer, Lane { block, index })
      }
    }
  } by {
    stays_out_below(tree, walk, route, longer, Lane { block, index })
  }

  fitch.weighs_no_more(
    tree.subtrees.blocks,
    lane => is_shut_out_at(tree, walk, route, lane),
    lane => misses_at(tree, walk, longer, lane),
  )
}

spec fn stays_out_at(tree: ScoredTree, walk: Walk, route: [End], lane: Lane) -> Bool {
  end = target_of(route)
  stays_out(
    lane.of(tree.subtrees.sets(walk.moved)),
    set_behind(tree, walk, route, lane),
    lane.of(tree.subtrees.sets(end)),
    lane.of(tree.subtrees.known(end)),
  )
}

proof fn stays_out_below(tree: ScoredTree, walk: Walk, route: [End], longer: [End], lane: Lane) {
  require is_ready(tree, walk),
    can_follow(tree.topology, walk, longer),
    route.is_prefix_of(longer),
    route.size > 0
  require lane.is_in(tree.subtrees.blocks), is_shut_out_at(tree, walk, route, lane)
  decreases longer.size
  claim stays_out_at(tree, walk, longer, lane)
    and (longer.size == route.size or misses_at(tree, walk, longer, lane))

  spec sets = tree.subtrees
  spec moved = lane.of(sets.sets(walk.moved))
  spec end = target_of(longer)
  if longer.size == route.size {
    // The bound starts the induction, and each step below keeps it going.
    classes.shut_out_stays_out(
      moved,
      set_behind(tree, walk, route, lane),
      lane.of(sets.sets(end)),
      lane.of(sets.known(end)),
    )
    prove longer == route
  } else {
    spec shorter = longer[..longer.size - 1]
    spec (above, sibling) = (target_of(shorter), passed_by(tree.topology, walk, longer))
    stays_out_below(tree, walk, route, shorter, lane)
    reaches_stored_ends(tree, walk, shorter)
    prove tree.is_current(above) and tree.knows_its_children(above)
    prove sets.is_parent_in(
      lane,
      above,
      tree.topology.left_of(above),
      tree.topology.right_of(above),
    )
    classes.order_is_ignored(lane.of(sets.sets(end)), lane.of(sets.sets(sibling)))
    classes.stays_out_of_a_child(
      moved,
      set_behind(tree, walk, shorter, lane),
      lane.of(sets.known(above)),
      lane.of(sets.sets(end)),
      lane.of(sets.known(end)),
      lane.of(sets.sets(sibling)),
      lane.of(sets.known(sibling)),
    )
  }
}

pub proof fn reaches_stored_ends(tree: ScoredTree, walk: Walk, route: [End]) {
  require is_ready(tree, walk), can_follow(tree.topology, walk, route)
  decreases route.size
  claim tree.stores(target_of(route)) and tree.stores(passed_by(tree.topology, walk, route))

  if route.size > 1 { reaches_stored_ends(tree, walk, route[..route.size - 1]) }
}
