import random
import ./parsimony
import ./samples { any_meanings, random_groups, random_topology, scored, wordlist_of }

test "a search's tree is given its exact score" (seed: u32) {
  var rng = random.new(seed)
  language_count = rng.between(2, 20)
  meanings = any_meanings(edit rng, language_count, rng.between(1, 40))
  topology = random_topology(edit rng, language_count)
  expect check(scored(topology, meanings), Groups.empty(language_count)).score
    == parsimony.score(topology.rooted_at(0), meanings)
}

test "a group is found just when it's a subtree" (seed: u32) {
  var rng = random.new(seed)
  language_count = rng.between(2, 9)
  tree = scored(random_topology(edit rng, language_count), [])
  var census = Census {}
  shape = census.add_pair(tree, 0, tree.topology.across(0))
  positions = List.filled_by(
    language_count,
    language => Size(census.languages.find(language) else panic("it has them all")),
  )
  for group in random_groups(edit rng, language_count).largest_first {
    row = "G,{group.members.list().map(language => "L{language}").join(",")}"
    expect census.has_branch(group.members, positions, shape)
      == groups.parse(row, wordlist_of(language_count, [])).are_kept_by(tree.topology.rooted_at(0))
  }
}
