import random
import ./parsimony
import ./samples { any_meanings, random_groups, random_topology, scored, wordlist_of }

test "a search's tree is given its exact score" (seed: u32) {
  var rng = random.new(seed)
  language_count = rng.between(2, 20)
  meanings = any_meanings(edit rng, language_count, rng.between(1, 40))
  topology = random_topology(edit rng, language_count)
  expect check(scored(topology, meanings), Groups.empty(language_count)).score
    == parsimony.score(topology.rooted_at(0), meanings)
}
