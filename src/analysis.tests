import random
import ./samples { any_meanings, random_groups, subtrees_of, wordlist_of }

test "every group is a subtree, with any outgroup that's allowed" (seed: u32) {
  var rng = random.new(seed)
  language_count = rng.between(2, 12)
  words = wordlist_of(language_count, any_meanings(edit rng, language_count, 10))
  fixed = random_groups(edit rng, language_count)

  var outgroups: List<Text?> = [none]
  for name in words.names + fixed.largest_first.map(group => group.name) {
    _ = find_outgroup(words, fixed, name) catch _ { continue }
    outgroups.push(name)
  }

  for outgroup in outgroups {
    for min_support in [0, 100] {
      settings = Settings { outgroup, seed, starts: 1, resamples: 1, min_support }
      subtrees = subtrees_of(analyze(words, fixed, settings).tree)
      expect subtrees[0] == words.languages.values()
      for group in fixed.largest_first { expect subtrees.has(group.members.list()) }
    }
  }
}
