import random
import ./samples { any_meanings, ends_inside, pack_unweighted }

test "a walk finds the cheapest place, as trying every branch does" (seed: u32) {
  var rng = random.new(seed)
  language_count = rng.between(4, 20)
  meanings = any_meanings(edit rng, language_count, rng.between(1, 100))
  packed = pack_unweighted(language_count, meanings)
  newcomer = language_count - 1
  var tree = ScoredTree(packed, 0, 1)
  for language in 2..newcomer { tree.add(language, rng.below(language)) }
  tree.refresh_all()

  ahead = tree.topology.across(0)
  places = ends_inside(tree.topology, ahead).map(target => {
    var trial = copy tree
    trial.add(newcomer, target)
    trial.refresh_all()
    Place { target, cost: trial.score() - tree.score() }
  })

  lowest = places.map(place => place.cost).min() else panic("three languages have a fork")
  walk = Walk { moved: newcomer, behind: 0, ahead }
  var walker = Walker()
  expect walker.cheapest_place(tree, walk, lowest) is none
  for limit in [lowest + 1, Int.max_value()] {
    found = walker.cheapest_place(tree, walk, limit)
    expect found is some(place) and place.cost == lowest and places.has(place)
  }
}
