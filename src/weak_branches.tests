import random
import ./labeled { as_printed, is_in_order }
import ./packing { Patterns }
import ./samples { any_meanings, random_groups, subtrees_of }
import ./search

// Twenty resamples give multiples of 5%, so many branches have exactly the minimum.
test "just the branches below the minimum go, and the rest are printed in order" (seed: u32) {
  var rng = random.new(seed)
  language_count = rng.between(2, 12)
  patterns = Patterns(language_count, any_meanings(edit rng, language_count, 12))
  fixed = random_groups(edit rng, language_count)
  best = search.best_of(patterns, fixed, seed, 1).topology
  measured = support.measure(best, patterns, fixed, seed, 20)
  tree = best.rooted_at(rng.below(language_count))

  for min_support in 0..=100 by 5 {
    expected = subtrees_of(tree).filter(languages => {
      (measured.percent_for(BitSet.of(languages)) else 100) >= min_support
    })

    left = leave_out(tree, measured, min_support)
    expect subtrees_of(left).sorted() == expected.sorted() and is_in_order(as_printed(left))
  }
}
