import random
import ./samples { any_meanings, ends_inside, pack_unweighted }

fn score_with(tree: ScoredTree, language: End, target: End) -> Int {
  var trial = copy tree
  trial.add(language, target)
  trial.refresh_all()
  trial.score()
}

test "a walk finds the cheapest place, as trying every branch does" (seed: u32) {
  var rng = random.new(seed)
  language_count = rng.between(4, 20)
  meanings = any_meanings(edit rng, language_count, rng.between(1, 100))
  packed = pack_unweighted(language_count, meanings)
  newcomer = language_count - 1
  var tree = ScoredTree(packed, 0, 1)
  for language in 2..newcomer { tree.add(language, rng.below(language)) }
  tree.refresh_all()

  ahead = tree.topology.across(0)
  at_start = score_with(tree, newcomer, 0)
  places = ends_inside(tree.topology, ahead)
    .map(target => Place { target, saving: at_start - score_with(tree, newcomer, target) })

  most = places.map(place => place.saving).max() else panic("three languages have a fork")
  walk = Walk { moved: newcomer, left: 0, right: ahead }
  var walker = Walker()
  expect walker.best_place(tree, walk, max(most, 0)) is none
  for to_beat in 0..most {
    found = walker.best_place(tree, walk, to_beat)
    expect found is some(place) and place.saving == most and places.has(place)
  }
}
