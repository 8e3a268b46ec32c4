import random
import ./parsimony
import ./samples { any_meanings, ends_inside, packed_score, random_topology, scored }

test "a walk finds the cheapest place, as trying every branch does" (seed: u32) {
  var rng = random.new(seed)
  language_count = rng.between(4, 20)
  meanings = any_meanings(edit rng, language_count, rng.between(1, 100))
  tree = scored(random_topology(edit rng, language_count), meanings)
  fork = rng.between(language_count, tree.topology.end_count() - 1)
  moved = tree.topology.across(fork)
  (left, right) = tree.topology.children(fork)

  before = packed_score(tree)
  places = (ends_inside(tree.topology, left) + ends_inside(tree.topology, right)).map(target => {
    var trial = copy tree.topology
    trial.move(moved, target)
    Place { target, saving: before - parsimony.score(trial.rooted_at(0), meanings) }
  })

  most = max(places.map(place => place.saving).max() else 0, 0)
  walk = Walk { moved, left, right }
  var walker = Walker()
  for least in 1..=most + 3 {
    found = walker.best_place(tree, walk, least)
    if least <= most {
      expect found.saving == most and places.has(found)
    } else {
      expect found.target is none and most <= found.saving < least
    }
  }
}
