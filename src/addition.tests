import random
import ./plain
import ./samples { any_meanings, pack_unweighted, random_groups }

// With few meanings, most places tie.
test "each language goes where a plain walk from its founder puts it" (seed: u32) {
  var rng = random.new(seed)
  language_count = rng.between(2, 24)
  meanings = any_meanings(edit rng, language_count, rng.between(1, 5))
  fixed = random_groups(edit rng, language_count)
  var subtrees = pack_unweighted(language_count, meanings), same_rng = copy rng
  expect starting_tree(edit subtrees, fixed, edit rng)
    == plain.starting_tree(meanings, fixed, edit same_rng)
}
