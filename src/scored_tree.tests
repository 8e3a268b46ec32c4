import random
import ./parsimony
import ./samples { all_moves, pack_unweighted, random_meanings }

test "a branch beats its rivals just when both of them score worse" (seed: u32) {
  var rng = random.new(seed)
  language_count = rng.between(4, 9)
  meanings = random_meanings(edit rng, language_count, rng.between(1, 6), 4)
  packed = pack_unweighted(language_count, meanings)
  var tree = ScoredTree(packed, 0, 1)
  for language in 2..language_count { tree.add(language, rng.below(language)) }
  tree.refresh_all()

  for end in language_count..tree.topology.end_count() {
    if tree.topology.is_language(tree.topology.across(end)) { continue }
    (moved, _) = tree.topology.children(end)
    (one, other) = tree.topology.children(tree.topology.across(end))
    are_worse = [one, other].all(target => {
      var rival = copy tree.topology
      rival.move(moved, target)
      parsimony.score(rival.rooted_at(0), meanings) > tree.score()
    })

    expect tree.beats_rivals(end) == are_worse
  }
}

test "any additions and moves keep each language once, and the score exact" (seed: u32) {
  var rng = random.new(seed)
  language_count = rng.between(4, 12)
  meanings = random_meanings(edit rng, language_count, 20, 6)
  packed = pack_unweighted(language_count, meanings)
  var tree = ScoredTree(packed, 0, 1)
  for language in 2..language_count {
    tree.add(language, rng.below(language))
    tree.refresh(rng.below(tree.topology.end_count()))
  }

  for _ in 0..12 {
    (subtree, target) =
      rng.choice(all_moves(tree.topology)) else panic("four languages allow a move")
    tree.move(subtree, target)
    tree.refresh(rng.below(tree.topology.end_count()))
    if rng.chance(0.5) { continue }  // The next move then meets a tree that's partly stale.

    tree.refresh_all()
    rooted = tree.topology.rooted_at(target)
    expect rooted.languages().sorted() == List.filled_by(language_count, i => Language(i))
    expect tree.score() == parsimony.score(rooted, meanings)
  }
}
