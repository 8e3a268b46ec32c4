// What a packed table says about a tree, by Fitch's rule in each lane. Nothing here is ever run.
import ./classes { Classes, joined, need_a_change }
import ./fitch { Block, Lane, Row, weighted_sum }
import ./tree { Tree, pair }

// The rows are the languages' sets, one after another.
pub spec data Packed {
  language_count: Int,
  blocks: List<Block>,
  width: Int,
  rows: List<Row>,
  unavoidable_changes: Int,
}

// The lane's set for each language.
pub spec fn Packed.words(self, lane: Lane) -> [Classes] {
  opaque

  claim result.size == max(@language_count, 0)
  claim every language in 0..result.size { result[language] == lane.at(@rows, language * @width) }

  range_list(0, @language_count).map(language => lane.at(@rows, language * @width))
}

pub spec fn Packed.score(self, tree: Tree) -> Int { @unavoidable_changes + @length(tree) }

pub spec fn Packed.length(self, tree: Tree) -> Int {
  weighted_sum(@blocks, lane => length(tree, @words(lane)))
}

// The rows have the tree's set for each meaning.
pub spec fn Packed.are_sets_of(self, rows: [Row], tree: Tree) -> Bool {
  fitch.in_each_lane(@blocks, lane => lane.of(rows) == root_set(tree, @words(lane)))
}

pub spec fn root_set(tree: Tree, words: [Classes]) -> Classes {
  match tree {
    :language(language) => words.get(language) else []
    :family([left, right]) => joined(root_set(left, words), root_set(right, words))
    :family(_) => []
  }
}

// The changes that Fitch's rule counts for one meaning.
pub spec fn length(tree: Tree, words: [Classes]) -> Int {
  :family([left, right]) = tree else return 0
  length(left, words)
    + length(right, words)
    + Int(need_a_change(root_set(left, words), root_set(right, words)))
}

pub proof fn length_of_a_pair(
  table: Packed,
  left: Tree,
  right: Tree,
  on_left: [Row],
  on_right: [Row],
) {
  require table.are_sets_of(on_left, left), table.are_sets_of(on_right, right)
  claim table.length(pair(left, right))
    == table.length(left)
      + table.length(right)
      + fitch.weigh(table.blocks, lane => need_a_change(lane.of(on_left), lane.of(on_right)))

  fitch.adds_a_test(
    table.blocks,
    lane => length(pair(left, right), table.words(lane)),
    lane => length(left, table.words(lane)) + length(right, table.words(lane)),
    lane => need_a_change(lane.of(on_left), lane.of(on_right)),
  )
  fitch.adds_counts(
    table.blocks,
    lane => length(left, table.words(lane)),
    lane => length(right, table.words(lane)),
  )
}
