import random
import ./parsimony
import ./samples { meaning_of, random_meanings, random_tree }
import ./tree { Tree }

// Adds the tree's sets to the rows, and returns where they start.
fn add_sets(tree: Tree, packed: Packed, edit rows: List<Row>, edit changes: Int) -> Size {
  width = packed.width
  match tree {
    :language(language) => language * width
    :family(children) => {
      left = add_sets(children[0], packed, edit rows, edit changes)
      right = add_sets(children[1], packed, edit rows, edit changes)
      changes += fitch.changes(packed.blocks, rows[left..left + width], rows[right..right + width])
      parent = rows.size
      rows.grow_by(width, empty_row())
      _ = fitch.join(packed.blocks, edit rows, left, right, parent)
      parent
    }
  }
}

test "the packed score is the proved one, for any weights" (seed: u32) {
  var rng = random.new(seed)
  language_count = rng.between(2, 24)
  meanings = random_meanings(edit rng, language_count, rng.between(1, 150), 14)
  weights = meanings.map(_ => rng.below(8))
  tree = random_tree(edit rng, language_count)

  var expected = 0
  for i, meaning in meanings { expected += weights[i] * parsimony.score(tree, [meaning]) }

  packed = Patterns(language_count, meanings).pack(weights)
  var changes = packed.unavoidable_changes, rows = copy packed.sets
  _ = add_sets(tree, packed, edit rows, edit changes)
  expect changes == expected
}

test "32 meanings fit in a block" {
  meaning = meaning_of(2, [[0], [0], [1], [1]])
  (count, blocks) = each((1, 1), (32, 1), (33, 2))
  expect Patterns(4, List.filled(count, meaning)).pack(List.filled(count, 1)).blocks.size == blocks
}

test "meanings that cost the same on every tree take no room" {
  meanings = [
    meaning_of(3, [[0], [1], [2], []]),
    meaning_of(3, [[0], [0], [1], [0, 2]]),
    meaning_of(0, [[], [], [], []]),
  ]
  packed = Patterns(4, meanings).pack([1, 1, 1])
  expect packed.width == 0 and packed.unavoidable_changes == 3
}
