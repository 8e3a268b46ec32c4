import random
import ./addition
import ./samples {
  any_meanings, pack_unweighted, random_groups, random_meanings, random_topology, scored,
}

// One pass over all the cuts, which remembers nothing.
fn plain_best_move(tree: ScoredTree) -> Move? {
  var walker = Walker(), best: Move? = none
  for cut in tree.topology.language_count..tree.topology.end_count() {
    walk = Walk.for_cut(tree.topology, cut)
    place = walker.best_place(tree, walk, (best?.saving else 0) + 1)
    if place.target is some(target) {
      best = Move { subtree: walk.moved, target, saving: place.saving }
    }
  }

  best
}

fn check_rounds(take tree: ScoredTree, rounds: Int) {
  var cuts = Cuts(tree)
  for _ in 0..rounds {
    found = cuts.best_move(tree)
    expect found == plain_best_move(tree)
    move = found else break
    touched = tree.move(move.subtree, move.target)
    cuts.note_changes(tree, touched)
  }
}

test "batches find the very move that one pass over all the cuts does" (seed: u32) {
  var rng = random.new(seed)
  meanings = any_meanings(edit rng, 100, 5)
  check_rounds(scored(random_topology(edit rng, 100), meanings), 2)
}

test "what's kept from earlier rounds is never out of date" (seed: u32) {
  var rng = random.new(seed)
  language_count = rng.between(4, 40)
  meanings = any_meanings(edit rng, language_count, rng.between(1, 12))
  fixed = random_groups(edit rng, language_count)

  // The start is built from other words, so that there's plenty to improve.
  var misleading = pack_unweighted(language_count, any_meanings(edit rng, language_count, 3))
  check_rounds(scored(addition.starting_tree(edit misleading, fixed, edit rng), meanings), 100)
}

test "nor is it after long walks, or after the watches are cleared" {
  set_time_limit(120s)
  var rng = random.new(1)
  meanings = random_meanings(edit rng, 100, 60, 3)
  var tree = scored(random_topology(edit rng, 100), meanings), cuts = Cuts(tree)
  var had_long_walk = false, was_cleared = false
  while cuts.best_move(tree) is some(move) {
    expect move == plain_best_move(tree)
    had_long_walk = had_long_walk or cuts.stale_count > 0
    touched = tree.move(move.subtree, move.target)
    cuts.note_changes(tree, touched)
    was_cleared = was_cleared or cuts.watches.size == 1
  }

  expect plain_best_move(tree) is none
  expect had_long_walk and was_cleared
}
