import random
import ./parsimony
import ./wordlist { Language }
import ./samples { all_moves, any_meanings, packed_score, random_meanings, random_topology, scored }

test "a branch beats its rivals just when both of them score worse" (seed: u32) {
  var rng = random.new(seed)
  language_count = rng.between(4, 9)
  meanings = random_meanings(edit rng, language_count, rng.between(1, 6), 4)
  tree = scored(random_topology(edit rng, language_count), meanings)

  for end in language_count..tree.topology.end_count() {
    if tree.topology.is_language(tree.topology.across(end)) { continue }
    (moved, _) = tree.topology.children(end)
    (one, other) = tree.topology.children(tree.topology.across(end))
    are_worse = [one, other].all(target => {
      var rival = copy tree.topology
      rival.move(moved, target)
      parsimony.score(rival.rooted_at(0), meanings) > packed_score(tree)
    })

    expect tree.beats_rivals(end) == are_worse
  }
}

test "any moves keep each language once, the score exact and every set up to date" (seed: u32) {
  var rng = random.new(seed)
  language_count = rng.between(4, 16)
  meanings = any_meanings(edit rng, language_count, rng.between(1, 20))
  var tree = scored(random_topology(edit rng, language_count), meanings)
  for _ in 0..12 {
    (subtree, target) =
      rng.choice(all_moves(tree.topology)) else panic("four languages allow a move")
    _ = tree.move(subtree, target)

    rooted = tree.topology.rooted_at(target)
    expect rooted.languages().sorted() == List.filled_by(language_count, i => Language(i))
    expect packed_score(tree) == parsimony.score(rooted, meanings)

    fresh = scored(tree.topology, meanings).subtrees
    for end in 0..tree.topology.end_count() {
      if tree.topology.is_language(tree.topology.across(end)) { continue }
      expect tree.subtrees.subtree(end) == fresh.subtree(end)
    }
  }
}
