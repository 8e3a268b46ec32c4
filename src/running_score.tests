import random
import ./parsimony
import ./samples { all_moves, any_meanings, random_topology, scored }

test "after any moves, the running score is the whole tree's" (seed: u32) {
  var rng = random.new(seed)
  language_count = rng.between(2, 20)
  meanings = any_meanings(edit rng, language_count, rng.between(1, 40))
  var tree = scored(random_topology(edit rng, language_count), meanings)
  var running = RunningScore(tree)
  for _ in 0..12 {
    expect running.total(tree) == parsimony.score(tree.topology.rooted_at(0), meanings)
    (subtree, target) = rng.choice(all_moves(tree.topology)) else break
    touched = tree.move(subtree, target)
    running.note_move(tree, subtree, touched)
    expect running == RunningScore(tree)
  }
}
