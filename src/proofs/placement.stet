// What's true partway through a walk, and why each of its steps keeps that true.
part of placement

spec fn Behind.rows(self, subtrees: Subtrees, trail: [Row]) -> [Row] {
  match self {
    :stored(end) => subtrees.sets(end)
    :in_trail(start) => if start + subtrees.width <= trail.size {
      trail[start..start + subtrees.width]
    } else {
      []
    }
  }
}

spec fn are_costs(
  costs: Costs,
  subtrees: Subtrees,
  moved: End,
  behind: [Row],
  target: End,
) -> Bool {
  costs.are_for(
    subtrees.blocks,
    subtrees.sets(moved),
    behind,
    subtrees.sets(target),
    subtrees.known(target),
  )
}

spec fn are_first_visits(subtrees: Subtrees, walk: Walk, left: Visit, right: Visit) -> Bool {
  left.is_first(subtrees, walk.moved, walk.left, walk.right)
    and right.is_first(subtrees, walk.moved, walk.right, walk.left)
}

spec fn Visit.is_first(self, subtrees: Subtrees, moved: End, target: End, other: End) -> Bool {
  @target == target
    and @route == [target]
    and @behind == :stored(other)
    and @free == 0
    and are_costs(@costs, subtrees, moved, subtrees.sets(other), target)
}

spec fn are_children(
  topology: Topology,
  subtrees: Subtrees,
  moved: End,
  was: [Row],
  trail: [Row],
  parent: Visit,
  left: Visit,
  right: Visit,
) -> Bool {
  left.target == topology.left_of(parent.target)
    and right.target == topology.right_of(parent.target)
    and left.free == right.free
    and parent.free <= left.free <= trail.size
    and (parent.free > was.size
      or (was[..parent.free] == trail[..parent.free]
        and left.is_child(
          subtrees,
          moved,
          parent.behind.rows(subtrees, was[..parent.free]),
          trail,
          parent,
          right.target,
        )
        and right.is_child(
          subtrees,
          moved,
          parent.behind.rows(subtrees, was[..parent.free]),
          trail,
          parent,
          left.target,
        )))
}

spec fn Visit.is_child(
  self,
  subtrees: Subtrees,
  moved: End,
  behind: [Row],
  trail: [Row],
  parent: Visit,
  sibling: End,
) -> Bool {
  @route == parent.route + [@target]
    and @fits(subtrees, trail)
    and fitch.are_joined(
      subtrees.blocks,
      @behind.rows(subtrees, trail),
      behind,
      subtrees.sets(sibling),
    )
    and are_costs(@costs, subtrees, moved, @behind.rows(subtrees, trail), @target)
}

// The visit's part of the trail is before its free space.
spec fn Visit.fits(self, subtrees: Subtrees, trail: [Row]) -> Bool {
  @free <= trail.size and (@behind is not :in_trail(start) or start + subtrees.width <= @free)
}

spec fn Visit.bound(self, topology: Topology, group: GroupId) -> Int {
  if topology.is_fork_in(@target, group) {
    min(@costs.on_branch, @costs.inside)
  } else {
    @costs.on_branch
  }
}

// The visit has the costs and the sets of the place that its route leads to.
spec fn Visit.is_true(self, tree: ScoredTree, walk: Walk, trail: [Row]) -> Bool {
  opaque

  can_follow(tree.topology, walk, @route)
    and target_of(@route) == @target
    and @fits(tree.subtrees, trail)
    and @costs.on_branch == cost_at(tree, walk, @route)
    and @costs.inside == bound_at(tree, walk, @route)
    and in_each_lane(
      tree.subtrees.blocks,
      lane => lane.of(@behind.rows(tree.subtrees, trail)) == set_behind(tree, walk, @route, lane),
    )
}

// The visits use the trail as a stack, and every place that's cheaper than `lowest` is still ahead.
spec fn is_under_way(
  tree: ScoredTree,
  walk: Walk,
  trail: [Row],
  visits: [Visit],
  lowest: Int,
) -> Bool {
  opaque

  (every visit in visits { visit.is_true(tree, walk, trail) })
    and (every j in 0..visits.size {
      every i in 0..j { visits[i].free <= visits[j].free }
    })
    and (not is_ready(tree, walk) or every route: Route {
      is_settled(tree, walk, route, lowest) or is_ahead(visits, route)
    })
}

spec fn is_settled(tree: ScoredTree, walk: Walk, route: [End], lowest: Int) -> Bool {
  not can_follow(tree.topology, walk, route) or cost_at(tree, walk, route) >= lowest
}

spec fn is_ahead(visits: [Visit], route: [End]) -> Bool {
  any visit in visits { visit.route.is_prefix_of(route) }
}

spec fn is_best_so_far(
  tree: ScoredTree,
  walk: Walk,
  pending: [Visit],
  best: End?,
  limit: Int,
  lowest: Int,
  first_limit: Int,
) -> Bool {
  if best is some(target) {
    lowest == limit and limit < first_limit and is_place(tree, walk, target, limit)
  } else {
    limit == first_limit
      and lowest >= limit
      and every visit in pending { visit.bound(tree.topology, walk.group) < limit }
  }
}

proof fn sides_cost_the_same(tree: ScoredTree, walk: Walk) {
  claim cost_at(tree, walk, [walk.left]) == cost_at(tree, walk, [walk.right])

  prove every lane: Lane {
    routes.misses_at(tree, walk, [walk.left], lane)
      == routes.misses_at(tree, walk, [walk.right], lane)
  } by {
    classes.order_is_ignored(
      lane.of(tree.subtrees.sets(walk.left)),
      lane.of(tree.subtrees.sets(walk.right)),
    )
  }

  fitch.weighs_the_same(
    tree.subtrees.blocks,
    lane => routes.misses_at(tree, walk, [walk.left], lane),
    lane => routes.misses_at(tree, walk, [walk.right], lane),
  )
}

proof fn a_prefix_can_be_followed(topology: Topology, walk: Walk, route: [End], size: Int) {
  require can_follow(topology, walk, route), 1 <= size <= route.size
  decreases route.size
  claim can_follow(topology, walk, route[..size])
    and (route[0] == walk.left or route[0] == walk.right)
  claim if size < route.size {
    above = route[size - 1]
    topology.is_fork_in(above, walk.group)
      and (route[size] == topology.left_of(above) or route[size] == topology.right_of(above))
  }

  if route.size > 1 {
    a_prefix_can_be_followed(topology, walk, route[..route.size - 1], min(size, route.size - 1))
  }
}

proof fn there_is_one_place(tree: ScoredTree, walk: Walk) {
  require not tree.topology.is_fork_in(walk.left, walk.group),
    not tree.topology.is_fork_in(walk.right, walk.group)
  claim every route: Route {
    is_settled(tree, walk, route, cost_at(tree, walk, [walk.left]))
  }

  sides_cost_the_same(tree, walk)
  prove every route: Route {
    if can_follow(tree.topology, walk, route) { route == [walk.left] or route == [walk.right] }
  }
}

proof fn has_the_routes_costs(tree: ScoredTree, walk: Walk, visit: Visit, behind: [Row]) {
  require are_costs(visit.costs, tree.subtrees, walk.moved, behind, visit.target),
    target_of(visit.route) == visit.target
  require in_each_lane(
    tree.subtrees.blocks,
    lane => lane.of(behind) == set_behind(tree, walk, visit.route, lane),
  )
  claim visit.costs.on_branch == cost_at(tree, walk, visit.route)
    and visit.costs.inside == bound_at(tree, walk, visit.route)

  spec subtrees = tree.subtrees
  routes.has_the_costs(
    tree,
    walk,
    visit.route,
    visit.costs,
    subtrees.sets(walk.moved),
    behind,
    subtrees.sets(visit.target),
    subtrees.known(visit.target),
  )
}

proof fn starts_a_walk(tree: ScoredTree, walk: Walk, trail: [Row], left: Visit, right: Visit) {
  require are_first_visits(tree.subtrees, walk, left, right)
  claim left.costs.on_branch == cost_at(tree, walk, [walk.left])
  claim is_under_way(tree, walk, trail, [left, right], left.costs.on_branch)

  has_the_routes_costs(tree, walk, left, tree.subtrees.sets(walk.right))
  has_the_routes_costs(tree, walk, right, tree.subtrees.sets(walk.left))
  prove every route: Route {
    if can_follow(tree.topology, walk, route) { is_ahead([left, right], route) }
  }
}

proof fn reaches_a_place(
  tree: ScoredTree,
  walk: Walk,
  trail: [Row],
  pending: [Visit],
  visit: Visit,
  lowest: Int,
) {
  require is_under_way(tree, walk, trail, pending + [visit], lowest)
  claim is_place(tree, walk, visit.target, visit.costs.on_branch)
}

proof fn skips_a_subtree(
  tree: ScoredTree,
  walk: Walk,
  trail: [Row],
  before: [Visit],
  visit: Visit,
  after: [Visit],
  was: Int,
  lowest: Int,
) {
  require is_under_way(tree, walk, trail, before + [visit] + after, was),
    lowest <= min(was, visit.bound(tree.topology, walk.group))
  claim is_under_way(tree, walk, trail, before + after, lowest)

  prove every route: Route {
    if is_ready(tree, walk) and not is_settled(tree, walk, route, lowest) {
      is_ahead(before + after, route)
    }
  } by {
    if visit.route.is_prefix_of(route) and visit.route.size < route.size {
      a_prefix_can_be_followed(tree.topology, walk, route, visit.route.size)
      routes.bound_is_never_too_high(tree, walk, visit.route, route)
    }
  }
}

proof fn child_is_true(
  tree: ScoredTree,
  walk: Walk,
  was: [Row],
  trail: [Row],
  parent: Visit,
  child: Visit,
  sibling: End,
) {
  require parent.is_true(tree, walk, was),
    parent.free <= was.size,
    tree.topology.is_fork_in(parent.target, walk.group)

  spec (left, right) = (tree.topology.left_of(parent.target), tree.topology.right_of(parent.target))

  require (child.target == left and sibling == right) or (child.target == right and sibling == left)

  spec behind = parent.behind.rows(tree.subtrees, was[..parent.free])

  require child.is_child(tree.subtrees, walk.moved, behind, trail, parent, sibling)

  claim child.is_true(tree, walk, trail)

  prove behind == parent.behind.rows(tree.subtrees, was)
  prove child.route[..child.route.size - 1] == parent.route
    and routes.passed_by(tree.topology, walk, child.route) == sibling
  prove every lane: Lane {
    set_behind(tree, walk, child.route, lane)
      == joined(set_behind(tree, walk, parent.route, lane), lane.of(tree.subtrees.sets(sibling)))
  }

  has_the_routes_costs(tree, walk, child, child.behind.rows(tree.subtrees, trail))
}

proof fn visit_stays_true(
  tree: ScoredTree,
  walk: Walk,
  was: [Row],
  trail: [Row],
  visit: Visit,
  kept: Int,
) {
  require visit.is_true(tree, walk, was),
    visit.free <= kept <= min(was.size, trail.size),
    was[..kept] == trail[..kept]
  claim visit.is_true(tree, walk, trail)

  prove visit.behind.rows(tree.subtrees, trail) == visit.behind.rows(tree.subtrees, was)
}

proof fn enters_a_fork(
  tree: ScoredTree,
  walk: Walk,
  was: [Row],
  trail: [Row],
  pending: [Visit],
  visit: Visit,
  left: Visit,
  right: Visit,
  was_lowest: Int,
  lowest: Int,
) {
  require is_under_way(tree, walk, was, pending + [visit], was_lowest),
    lowest <= min(was_lowest, visit.costs.on_branch)
  require tree.topology.is_fork_in(visit.target, walk.group),
    are_children(tree.topology, tree.subtrees, walk.moved, was, trail, visit, left, right)
  claim is_under_way(tree, walk, trail, pending + [right, left], lowest)

  child_is_true(tree, walk, was, trail, visit, left, right.target)
  child_is_true(tree, walk, was, trail, visit, right, left.target)
  prove every i in 0..pending.size {
    pending[i].is_true(tree, walk, trail) and pending[i].free <= visit.free
  } by {
    visit_stays_true(tree, walk, was, trail, pending[i], visit.free)
  }

  prove every route: Route {
    if is_ready(tree, walk) and not is_settled(tree, walk, route, lowest) {
      is_ahead(pending + [right, left], route)
    }
  } by {
    if visit.route.is_prefix_of(route) {
      a_prefix_can_be_followed(tree.topology, walk, route, visit.route.size)
    }
  }
}
