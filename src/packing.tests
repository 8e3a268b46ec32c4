import random
import ./parsimony
import ./samples { meaning_of, packed_score, random_meanings, random_topology }
import ./scored_tree { ScoredTree }
import ./topology { Topology }

test "the packed score is the proved one, for any weights" (seed: u32) {
  var rng = random.new(seed)
  language_count = rng.between(2, 24)
  meanings = random_meanings(edit rng, language_count, rng.between(1, 150), 14)
  weights = meanings.map(_ => rng.below(16))
  topology = random_topology(edit rng, language_count)
  tree = topology.rooted_at(0)

  var expected = 0
  for i, meaning in meanings { expected += weights[i] * parsimony.score(tree, [meaning]) }

  packed = Patterns(language_count, meanings).pack(weights)
  expect packed_score(ScoredTree(topology, packed)) == expected
}

test "a meaning may have more classes than a row holds" (seed: u32) {
  var rng = random.new(seed)
  meanings = random_meanings(edit rng, 120, 3, 60)
  topology = random_topology(edit rng, 120)
  expect packed_score(ScoredTree(topology, Patterns(120, meanings).pack([1, 1, 1])))
    == parsimony.score(topology.rooted_at(0), meanings)
}

test "or more than `first_words` can name" {
  class_count = Size(no_word) + 20
  every_class = List.filled_by(class_count, class => Size(class))
  last = class_count - each(1, 21, 22, 36, 37)
  meaning = meaning_of(class_count, [every_class, [last], [0], [last], every_class])
  packed = Patterns(5, [meaning]).pack([1])
  bit = first_class + last
  for language in [1, 3] {
    sets = packed.sets_of(language)
    expect sets.sum(row => row.sum(lane => lane.count_ones())) == 1
    expect sets[bit / classes_per_row][0] == 1 << (bit % classes_per_row)
  }
}

test "a score may be too large for a lane" {
  meaning = meaning_of(2, [[0], [1], [0], [1]])
  var topology = Topology(4, 0, 1)
  for language in 2..4 { topology.add(language, language - 1) }
  expect packed_score(ScoredTree(topology, Patterns(4, [meaning]).pack([150_000]))) == 300_000
}

test "32 meanings fit in a block" {
  meaning = meaning_of(2, [[0], [0], [1], [1]])
  (count, blocks) = each((1, 1), (32, 1), (33, 2))
  expect Patterns(4, List.filled(count, meaning)).pack(List.filled(count, 1)).blocks.size == blocks
}

test "meanings that cost the same on every tree take no room" {
  meanings = [
    meaning_of(3, [[0], [1], [2], []]),
    meaning_of(3, [[0], [0], [1], [0, 2]]),
    meaning_of(0, [[], [], [], []]),
  ]
  packed = Patterns(4, meanings).pack([1, 1, 1])
  expect packed.width == 0 and packed.unavoidable_changes == 3
}
