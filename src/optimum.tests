import random
import ./plain
import ./samples { any_meanings, random_groups, random_topology, scored }

test "a tree that the plain search can't improve is confirmed" (seed: u32) {
  var rng = random.new(seed)
  language_count = rng.between(2, 10)
  meanings = any_meanings(edit rng, language_count, rng.between(1, 8))
  fixed = random_groups(edit rng, language_count)
  confirm(plain.from_random_start(meanings, fixed, edit rng), Patterns(language_count, meanings))
}

test "a cut can save just when the plain search finds a shorter tree" (seed: u32) {
  var rng = random.new(seed)
  language_count = rng.between(2, 10)
  meanings = any_meanings(edit rng, language_count, rng.between(1, 4))
  topology = random_topology(edit rng, language_count)
  tree = scored(topology, meanings)
  var walker = Walker(), savers = 0
  for cut in language_count..topology.end_count() {
    savers += Int(can_save(edit walker, tree, Walk.for_cut(topology, cut)))
  }

  expect (savers > 0) == (plain.after_round(topology, meanings) is not none)
}
