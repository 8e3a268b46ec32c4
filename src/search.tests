import ./parsimony
import ./plain
import ./samples { all_moves, any_meanings, pack_unweighted, random_groups }
import ./wordlist { Language, Meaning }

fn has_branches_for(topology: Topology, fixed: Groups) -> Bool {
  fixed.largest_first.all(
    group => group.members.count() == topology.language_count
      or topology.find_branch(group.members) is not none
  )
}

// The plain version of a round: makes every move, and scores each tree from scratch.
fn largest_saving(topology: Topology, fixed: Groups, meanings: [Meaning]) -> Int {
  before = parsimony.score(topology.rooted_at(0), meanings)
  var largest = 0
  for (subtree, target) in all_moves(topology) {
    var moved = copy topology
    moved.move(subtree, target)
    if not has_branches_for(moved, fixed) { continue }
    largest = max(largest, before - parsimony.score(moved.rooted_at(0), meanings))
  }

  largest
}

test "each round takes the best move that keeps the groups, until there's none" (seed: u32) {
  var rng = random.new(seed)
  language_count = rng.between(2, 9)
  meanings = any_meanings(edit rng, language_count, 8)
  patterns = Patterns(language_count, meanings)
  fixed = random_groups(edit rng, language_count)
  var subtrees = pack_unweighted(language_count, meanings)
  start = addition.starting_tree(edit subtrees, fixed, edit rng)
  var tree = ScoredTree(start, subtrees)

  // A starting tree this small is usually the best already, so it's scrambled first.
  for _ in 0..20 {
    (subtree, target) = rng.choice(all_moves(tree.topology)) else break
    var moved = copy tree.topology
    moved.move(subtree, target)
    if has_branches_for(moved, fixed) { _ = tree.move(subtree, target) }
  }

  var cuts = Cuts(tree)
  loop {
    expect has_branches_for(tree.topology, fixed)
    found = cuts.best_move(tree)
    expect (found?.saving else 0) == largest_saving(tree.topology, fixed, meanings)
    move = found else break
    touched = tree.move(move.subtree, move.target)
    cuts.note_changes(tree, touched)
  }

  expect largest_saving(best_of(patterns, fixed, seed, 1).topology, fixed, meanings) == 0
}

test "a search keeps its earliest best start, with every language and an exact score" (seed: u32) {
  var rng = random.new(seed)
  language_count = rng.between(2, 16)
  meanings = any_meanings(edit rng, language_count, rng.between(1, 80))
  patterns = Patterns(language_count, meanings)
  fixed = random_groups(edit rng, language_count)
  found = best_of(patterns, fixed, seed, 3)
  tree = found.topology.rooted_at(0)
  expect tree.languages().sorted() == List.filled_by(language_count, i => Language(i))
  expect found.score == parsimony.score(tree, meanings)

  starts = List.filled_by(3, start => {
    var stream = random.stream(seed, start)
    one = from_random_start(pack_unweighted(language_count, meanings), fixed, edit stream)
    Found { topology: one.tree.topology, score: one.score }
  })

  expect starts.first_where(start => start.score <= found.score) == found
  expect starts.all(start => start.score >= found.score)
}

test "a search finds the very tree that the plain one does" (seed: u32) {
  var rng = random.new(seed)
  language_count = rng.between(2, 11)
  meanings = any_meanings(edit rng, language_count, rng.between(1, 8))
  fixed = random_groups(edit rng, language_count)
  patterns = Patterns(language_count, meanings)

  var stream = random.stream(seed, 0)
  expect best_of(patterns, fixed, seed, 1).topology
    == plain.from_random_start(meanings, fixed, edit stream)
}
