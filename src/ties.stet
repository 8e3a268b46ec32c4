// Why the vector test of a branch is true just when its rivals score worse. Nothing here is ever
// run.
import ./classes { changes_in_pairs }
import ./fitch { Lane, Row, pairing_cost, weighted_sum }
import ./packed { Packed, length, root_set }
import ./packing { scores_exactly, weighted_minimum }
import ./scored_tree { ScoredTree }
import ./tree { Tree, has_each_once, pair }
import ./wordlist { Meaning }

pub spec fn paired(a: Tree, b: Tree, c: Tree, d: Tree) -> Tree { pair(pair(a, b), pair(c, d)) }

// A branch has `a` and `b` at one end, and `c` and `d` at the other. It's untied just if the whole
// tree would need more changes with those paired in either of the other two ways.
pub proof fn untied_means_shorter(
  tree: ScoredTree,
  meanings: [Meaning],
  weights: [Int],
  end: Int,
  a: Tree,
  b: Tree,
  c: Tree,
  d: Tree,
) {
  spec topology = tree.topology
  spec across = topology.other_end(end)

  require tree.has_current_sets(), scores_exactly(tree.subtrees.table, meanings, weights)
  require topology.spells(end, pair(a, b)),
    topology.spells(across, pair(c, d)),
    topology.other_end(across) == end
  require has_each_once(paired(a, b, c, d).leaves(), topology.language_count)

  spec score = weighted_minimum(paired(a, b, c, d), meanings, weights)
  claim tree.is_untied(end)
    == (score < weighted_minimum(paired(a, c, b, d), meanings, weights)
      and score < weighted_minimum(paired(a, d, b, c), meanings, weights))

  prove tree.is_current(end) and tree.is_current(across)
  scored_tree.has_the_sets_of(tree, topology.left_of(end), a)
  scored_tree.has_the_sets_of(tree, topology.right_of(end), b)
  scored_tree.has_the_sets_of(tree, topology.left_of(across), c)
  scored_tree.has_the_sets_of(tree, topology.right_of(across), d)

  spec table = tree.subtrees.table
  spec (at_a, at_b) =
    (tree.subtrees.sets(topology.left_of(end)), tree.subtrees.sets(topology.right_of(end)))
  spec (at_c, at_d) =
    (tree.subtrees.sets(topology.left_of(across)), tree.subtrees.sets(topology.right_of(across)))
  length_of_a_pairing(table, a, b, c, d, at_a, at_b, at_c, at_d)
  length_of_a_pairing(table, a, c, b, d, at_a, at_c, at_b, at_d)
  length_of_a_pairing(table, a, d, b, c, at_a, at_d, at_b, at_c)
  rivals_have_each_once(a, b, c, d, topology.language_count)
  prove table.score(paired(a, b, c, d)) == score
  prove table.score(paired(a, c, b, d)) == weighted_minimum(paired(a, c, b, d), meanings, weights)
  prove table.score(paired(a, d, b, c)) == weighted_minimum(paired(a, d, b, c), meanings, weights)
}

proof fn rivals_have_each_once(a: Tree, b: Tree, c: Tree, d: Tree, language_count: Int) {
  require has_each_once(paired(a, b, c, d).leaves(), language_count)
  claim has_each_once(paired(a, c, b, d).leaves(), language_count)
  claim has_each_once(paired(a, d, b, c).leaves(), language_count)
}

proof fn length_of_a_pairing(
  table: Packed,
  a: Tree,
  b: Tree,
  c: Tree,
  d: Tree,
  at_a: [Row],
  at_b: [Row],
  at_c: [Row],
  at_d: [Row],
) {
  require table.are_sets_of(at_a, a),
    table.are_sets_of(at_b, b),
    table.are_sets_of(at_c, c),
    table.are_sets_of(at_d, d)
  claim table.length(paired(a, b, c, d))
    == table.length(a)
      + table.length(b)
      + table.length(c)
      + table.length(d)
      + pairing_cost(table.blocks, at_a, at_b, at_c, at_d)

  spec blocks = table.blocks
  spec whole = paired(a, b, c, d)
  adds_lengths(table, a, b)
  adds_lengths(table, c, d)
  fitch.splits_a_count(
    blocks,
    lane => lengths(table, a, b, lane) + lengths(table, c, d, lane),
    lane => lengths(table, a, b, lane),
    lane => lengths(table, c, d, lane),
  )
  prove every lane: Lane {
    words = table.words(lane)
    length(whole, words)
      == lengths(table, a, b, lane)
        + lengths(table, c, d, lane)
        + changes_in_pairs(
          root_set(a, words),
          root_set(b, words),
          root_set(c, words),
          root_set(d, words),
        )
  }

  fitch.splits_a_count(
    blocks,
    lane => length(whole, table.words(lane)),
    lane => lengths(table, a, b, lane) + lengths(table, c, d, lane),
    lane => changes_in_pairs(lane.of(at_a), lane.of(at_b), lane.of(at_c), lane.of(at_d)),
  )
}

spec fn lengths(table: Packed, one: Tree, other: Tree, lane: Lane) -> Int {
  length(one, table.words(lane)) + length(other, table.words(lane))
}

proof fn adds_lengths(table: Packed, one: Tree, other: Tree) {
  claim weighted_sum(table.blocks, lane => lengths(table, one, other, lane))
    == table.length(one) + table.length(other)
}
