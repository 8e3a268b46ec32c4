// The last check of the best tree: that no move would shorten it. A search decides that from what
// it remembers of earlier rounds. This packs the table again, and tries every cut.
import ./classes { Classes, is_known, joined, misses }
import ./fitch { Lane, block_size }
import ./packed { Packed, length, root_set }
import ./packing { Patterns, scores_exactly, weighted_minimum }
import ./parsimony { exact_score }
import ./placement { Walk, Walker }
import ./routes { Route, can_follow, cost_at, is_ready, misses_at, set_behind, target_of }
import ./scored_tree { ScoredTree }
import ./topology { End, Topology }
import ./tree { Tree, has_each_once, pair }
import ./wordlist { Meaning }

// The three subtrees around a cut's fork.
pub spec data Pieces { moved: Tree, left: Tree, right: Tree }

pub spec fn Pieces.are_at(self, topology: Topology, walk: Walk) -> Bool {
  topology.spells(walk.moved, @moved)
    and topology.spells(walk.left, @left)
    and topology.spells(walk.right, @right)
}

pub spec fn Pieces.uncut(self) -> Tree { pair(@moved, pair(@right, @left)) }

// The tree after the moved subtree has gone to the route's last branch.
pub spec fn Pieces.after_move(self, topology: Topology, walk: Walk, route: [End]) -> Tree {
  (behind, ahead) = @sides(topology, walk, route)
  pair(@moved, pair(behind, ahead))
}

// What's behind the route's last branch, and what's ahead of it.
pub spec fn Pieces.sides(self, topology: Topology, walk: Walk, route: [End]) -> (Tree, Tree) {
  decreases route.size

  above = route.get(route.size - 2)
    else return if target_of(route) == walk.left { (@right, @left) } else { (@left, @right) }
  (behind, fork) = @sides(topology, walk, route[..route.size - 1])
  :family([one, other]) = fork else return (behind, fork)
  if target_of(route) == topology.left_of(above) {
    (pair(behind, other), one)
  } else {
    (pair(behind, one), other)
  }
}

// Wherever this walk could take its subtree, the tree would need at least as many changes.
pub spec fn saves_nothing(topology: Topology, walk: Walk, meanings: [Meaning]) -> Bool {
  opaque

  every pieces: Pieces {
    every route: Route {
      if pieces.are_at(topology, walk)
          and has_each_once(pieces.uncut().leaves(), topology.language_count)
          and can_follow(topology, walk, route) {
        exact_score(pieces.after_move(topology, walk, route), meanings)
          >= exact_score(pieces.uncut(), meanings)
      }
    }
  }
}

pub spec fn is_walk_for(walk: Walk, topology: Topology, cut: Int) -> Bool {
  walk.moved == topology.other_end(cut)
    and walk.left == topology.left_of(cut)
    and walk.right == topology.right_of(cut)
    and topology.is_fork_in(cut, walk.group)
}

pub spec fn cut_saves_nothing(topology: Topology, cut: Int, meanings: [Meaning]) -> Bool {
  every walk: Walk {
    if is_walk_for(walk, topology, cut) { saves_nothing(topology, walk, meanings) }
  }
}

pub spec fn no_move_saves(topology: Topology, meanings: [Meaning]) -> Bool {
  every cut in topology.language_count..topology.size() {
    cut_saves_nothing(topology, cut, meanings)
  }
}

// Panics if any move that a walk can reach would save a change.
pub fn confirm(topology: Topology, patterns: Patterns) {
  claim no_move_saves(topology, patterns.meanings)

  weights = List.filled(patterns.meaning_count(), 1)
  var tree = ScoredTree(topology, patterns.pack(weights))
  tree.confirm_sets()
  tree.confirm_known()

  var walker = Walker()
  for cut in topology.language_count..topology.end_count() {
    walk = Walk.for_cut(topology, cut)
    if can_save(edit walker, tree, walk) { panic("the search missed a shorter tree") }
    proof costs_decide(tree, walk, patterns.meanings, weights)
  }
}

simd fn can_save(edit walker: Walker, tree: ScoredTree, walk: Walk) -> Bool {
  proved require tree.has_current_sets(), tree.has_current_known()
  claim result or is_cheapest_now(tree, walk)

  if not (tree.is_stored(walk.moved) and tree.is_stored(walk.left) and tree.is_stored(walk.right)) {
    panic("a cut has no sets")
  }

  walker.entered.clear()
  walker.best_place(tree, walk, 1).target is not none
}

spec fn is_cheapest_now(tree: ScoredTree, walk: Walk) -> Bool {
  is_ready(tree, walk) and tree.stores(walk.moved) and every route: Route {
    if can_follow(tree.topology, walk, route) {
      cost_at(tree, walk, route) >= cost_at(tree, walk, [walk.left])
    }
  }
}

proof fn costs_decide(tree: ScoredTree, walk: Walk, meanings: [Meaning], weights: [Int]) {
  require is_cheapest_now(tree, walk), scores_exactly(tree.subtrees.table, meanings, weights)
  require weights.size == meanings.size, every weight in weights { weight == 1 }
  claim saves_nothing(tree.topology, walk, meanings)

  spec topology = tree.topology
  prove every pieces: Pieces {
    every route: Route {
      if pieces.are_at(topology, walk)
          and has_each_once(pieces.uncut().leaves(), topology.language_count)
          and can_follow(topology, walk, route) {
        exact_score(pieces.after_move(topology, walk, route), meanings)
          >= exact_score(pieces.uncut(), meanings)
      }
    }
  } by {
    spec after = pieces.after_move(topology, walk, route)
    a_saving_is_exact(tree, walk, pieces, route)
    a_move_keeps_the_languages(tree, walk, pieces, route)
    prove topology.language_count == tree.subtrees.table.language_count
      and has_each_once(after.leaves(), topology.language_count)
    is_exact_score(tree.subtrees.table, after, meanings, weights)
    is_exact_score(tree.subtrees.table, pieces.uncut(), meanings, weights)
  }
}

proof fn is_exact_score(table: Packed, tree: Tree, meanings: [Meaning], weights: [Int]) {
  require scores_exactly(table, meanings, weights),
    tree.is_binary(),
    has_each_once(tree.leaves(), table.language_count)
  require weights.size == meanings.size, every weight in weights { weight == 1 }
  claim table.score(tree) == exact_score(tree, meanings)
}

// The difference between two places' costs is the difference between the two whole trees' scores.
pub proof fn a_saving_is_exact(tree: ScoredTree, walk: Walk, pieces: Pieces, route: [End]) {
  require is_ready(tree, walk),
    tree.stores(walk.moved),
    pieces.are_at(tree.topology, walk),
    can_follow(tree.topology, walk, route)

  spec table = tree.subtrees.table
  spec after = pieces.after_move(tree.topology, walk, route)
  claim table.score(pieces.uncut()) - table.score(after)
    == cost_at(tree, walk, [walk.left]) - cost_at(tree, walk, route)

  prove every block in table.blocks {
    every index in 0..block_size {
      lane = Lane { block, index }
      with_miss(tree, walk, pieces.uncut(), route, lane)
        == with_miss(tree, walk, after, [walk.left], lane)
    }
  } by {
    a_lanes_saving_is_exact(tree, walk, pieces, route, Lane { block, index })
  }

  totals_agree(tree, walk, pieces.uncut(), route, after, [walk.left])
}

spec fn with_miss(tree: ScoredTree, walk: Walk, whole: Tree, route: [End], lane: Lane) -> Int {
  length(whole, tree.subtrees.table.words(lane)) + Int(misses_at(tree, walk, route, lane))
}

proof fn totals_agree(
  tree: ScoredTree,
  walk: Walk,
  one: Tree,
  first: [End],
  other: Tree,
  second: [End],
) {
  spec table = tree.subtrees.table

  require fitch.in_each_lane(
    table.blocks,
    lane => with_miss(tree, walk, one, first, lane) == with_miss(tree, walk, other, second, lane),
  )

  claim table.length(one) + cost_at(tree, walk, first)
    == table.length(other) + cost_at(tree, walk, second)

  adds_the_misses(tree, walk, one, first)
  adds_the_misses(tree, walk, other, second)
  fitch.same_counts(
    table.blocks,
    lane => with_miss(tree, walk, one, first, lane),
    lane => with_miss(tree, walk, other, second, lane),
  )
}

proof fn adds_the_misses(tree: ScoredTree, walk: Walk, whole: Tree, route: [End]) {
  spec table = tree.subtrees.table
  claim fitch.weighted_sum(table.blocks, lane => with_miss(tree, walk, whole, route, lane))
    == table.length(whole) + cost_at(tree, walk, route)

  fitch.adds_a_test(
    table.blocks,
    lane => with_miss(tree, walk, whole, route, lane),
    lane => length(whole, table.words(lane)),
    lane => misses_at(tree, walk, route, lane),
  )
}

proof fn a_lanes_saving_is_exact(
  tree: ScoredTree,
  walk: Walk,
  pieces: Pieces,
  route: [End],
  lane: Lane,
) {
  require is_ready(tree, walk),
    tree.stores(walk.moved),
    pieces.are_at(tree.topology, walk),
    can_follow(tree.topology, walk, route)
  require lane.is_in(tree.subtrees.blocks)
  claim with_miss(tree, walk, pieces.uncut(), route, lane)
    == with_miss(tree, walk, pieces.after_move(tree.topology, walk, route), [walk.left], lane)

  spec words = tree.subtrees.table.words(lane)
  spec (behind, ahead) = pieces.sides(tree.topology, walk, route)
  sides_have_the_sets(tree, walk, pieces, route, lane)
  sides_have_the_sets(tree, walk, pieces, [walk.left], lane)
  scored_tree.has_the_sets_of(tree, walk.moved, pieces.moved)
  prove lane.of(tree.subtrees.sets(walk.moved)) == root_set(pieces.moved, words)
  classes.parent_is_known(root_set(pieces.moved, words), root_set(pair(behind, ahead), words))
  classes.parent_is_known(
    root_set(pieces.moved, words),
    root_set(pair(pieces.right, pieces.left), words),
  )
}

// The two trees need as many changes, and either both have a known word or neither does.
spec fn are_alike(one: Tree, other: Tree, words: [Classes]) -> Bool {
  length(one, words) == length(other, words)
    and is_known(root_set(one, words)) == is_known(root_set(other, words))
}

proof fn turning_changes_nothing(behind: Tree, one: Tree, other: Tree, words: [Classes]) {
  claim are_alike(pair(behind, one), pair(one, behind), words)
  claim are_alike(pair(behind, pair(one, other)), pair(pair(behind, other), one), words)
  claim are_alike(pair(behind, pair(one, other)), pair(pair(behind, one), other), words)

  spec (a, b, c) = (root_set(behind, words), root_set(one, words), root_set(other, words))
  classes.root_is_ignored(a, b, c)
  classes.root_is_ignored(a, c, b)
  classes.order_is_ignored(a, b)
  classes.order_is_ignored(b, joined(a, c))
  classes.order_is_ignored(c, joined(a, b))
  classes.parent_is_known(a, b)
  classes.parent_is_known(a, c)
  classes.parent_is_known(b, c)
  classes.parent_is_known(a, joined(b, c))
  classes.parent_is_known(joined(a, c), b)
  classes.parent_is_known(joined(a, b), c)
}

proof fn sides_are_spelled(topology: Topology, walk: Walk, pieces: Pieces, route: [End]) {
  require pieces.are_at(topology, walk), can_follow(topology, walk, route)
  decreases route.size
  claim topology.spells(target_of(route), pieces.sides(topology, walk, route).1)

  if route.size > 1 {
    sides_are_spelled(topology, walk, pieces, route[..route.size - 1])
  }
}

proof fn sides_have_the_sets(
  tree: ScoredTree,
  walk: Walk,
  pieces: Pieces,
  route: [End],
  lane: Lane,
) {
  require is_ready(tree, walk),
    pieces.are_at(tree.topology, walk),
    can_follow(tree.topology, walk, route),
    lane.is_in(tree.subtrees.blocks)

  spec words = tree.subtrees.table.words(lane)
  spec sides = pieces.sides(tree.topology, walk, route)

  decreases route.size

  claim set_behind(tree, walk, route, lane) == root_set(sides.0, words)
  claim lane.of(tree.subtrees.sets(target_of(route))) == root_set(sides.1, words)
  claim are_alike(pair(sides.0, sides.1), pair(pieces.right, pieces.left), words)

  spec topology = tree.topology
  prove tree.has_current_sets()
  routes.reaches_stored_ends(tree, walk, route)
  sides_are_spelled(topology, walk, pieces, route)
  scored_tree.has_the_sets_of(tree, target_of(route), sides.1)
  if route.size == 1 {
    scored_tree.has_the_sets_of(tree, routes.passed_by(topology, walk, route), sides.0)
    turning_changes_nothing(pieces.left, pieces.right, pieces.right, words)
  } else {
    spec shorter = route[..route.size - 1]
    spec (behind, fork) = pieces.sides(topology, walk, shorter)
    sides_have_the_sets(tree, walk, pieces, shorter, lane)
    sides_are_spelled(topology, walk, pieces, shorter)
    prove fork is :family([_, _])
    if fork is :family([one, other]) {
      spec passed = if target_of(route) == topology.left_of(target_of(shorter)) {
        other
      } else {
        one
      }

      prove fork == pair(one, other) and sides.0 == pair(behind, passed)
      scored_tree.has_the_sets_of(tree, routes.passed_by(topology, walk, route), passed)
      turning_changes_nothing(behind, one, other, words)
    }
  }
}

proof fn a_move_keeps_the_languages(tree: ScoredTree, walk: Walk, pieces: Pieces, route: [End]) {
  require pieces.are_at(tree.topology, walk), can_follow(tree.topology, walk, route)

  spec after = pieces.after_move(tree.topology, walk, route)

  decreases route.size

  claim after.is_binary() and pieces.uncut().is_binary()
  claim every language: Size {
    after.leaves().count_of(language) == pieces.uncut().leaves().count_of(language)
  }

  topology.spelled_tree_is_binary(tree.topology, walk.moved, pieces.moved)
  sides_keep_the_languages(tree.topology, walk, pieces, route)
}

proof fn sides_keep_the_languages(topology: Topology, walk: Walk, pieces: Pieces, route: [End]) {
  require pieces.left.is_binary(), pieces.right.is_binary()

  spec sides = pieces.sides(topology, walk, route)

  decreases route.size

  claim sides.0.is_binary() and sides.1.is_binary()
  claim every language: Size {
    times(sides.0, language) + times(sides.1, language)
      == times(pieces.left, language) + times(pieces.right, language)
  }

  if route.size > 1 {
    sides_keep_the_languages(topology, walk, pieces, route[..route.size - 1])
    spec (behind, fork) = pieces.sides(topology, walk, route[..route.size - 1])
    if fork is :family([one, other]) { prove fork == pair(one, other) }
  }
}

spec fn times(tree: Tree, language: Size) -> Int { tree.leaves().count_of(language) }
