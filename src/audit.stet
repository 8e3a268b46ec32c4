// The check that ends every search, for a start or for a resample. It trusts nothing that the
// search worked out, and panics unless the tree keeps the rules.
import bitset { BitSet }
import ./groups { Groups, is_whole_branch }
import ./packed
import ./scored_tree { ScoredTree }
import ./topology { End }
import ./tree { Tree, has_each_once, is_each_once, pair }
import ./wordlist { Language }

// `shape` is the tree that the topology spells, rooted next to language 0.
pub type Audited {
  pub readonly tree: ScoredTree,
  pub readonly score: Int,
  pub readonly shape: ProofOnly<Tree>,
}
  claim @shape is :family([first, rest])
    and @tree.topology.spells(0, first)
    and @tree.topology.spells(@tree.topology.other_end(0), rest)
  claim @shape.is_binary() and has_each_once(@shape.leaves(), @tree.subtrees.language_count)
  claim @score == @tree.subtrees.table.score(@shape)
  claim @tree.has_current_sets()

// What a pass over the tree has seen. Each subtree's languages are one run of them.
type Census { languages: List<Language> = [], runs: List<Run> = [], changes: Int = 0 }
type Run { start: Size, end: Size }

pub fn check(take tree: ScoredTree, fixed: Groups) -> Audited {
  claim identical(result.tree, old tree)
  claim every group in fixed.largest_first {
    is_one_side(result.shape, group.members, result.tree.subtrees.language_count)
  }

  tree.confirm_sets()
  language_count = tree.topology.language_count
  rest = tree.topology.across(0)
  if not tree.is_stored(rest) { panic("a branch's ends disagree") }

  var census = Census {}
  census.languages.reserve(language_count)
  census.runs.reserve(2 * language_count)
  shape = census.add_pair(tree, 0, rest)
  if not is_each_once(census.languages, language_count) { panic("a language was lost or repeated") }

  var positions = List<Size>.filled(language_count, 0)
  for position, language in census.languages { positions[language] = position }

  for group in fixed.largest_first {
    if not (census.has_branch(group.members, positions, shape)
        or census.has_branch(group.members.complement(language_count), positions, shape)) {
      panic("a fixed group was broken up")
    }
  }

  score = tree.subtrees.unavoidable_changes + census.changes
  Audited { tree, score, shape }
}

// The tree has no root yet, so a group may be on either side of its branch.
pub spec fn is_one_side(tree: Tree, members: BitSet, language_count: Size) -> Bool {
  is_whole_branch(tree, members) or is_whole_branch(tree, members.complement(language_count))
}

inline fn Census.add(edit self, tree: ScoredTree, end: End) -> ProofOnly<Tree> {
  proved require tree.has_current_sets(), tree.stores(end)
  claim tree.topology.spells(end, result) and @has_added(old self, tree, result)

  if not tree.topology.is_language(end) {
    (left, right) = tree.topology.children(end)
    return @add_pair(tree, left, right)
  }

  @runs.push(Run { start: @languages.size, end: @languages.size + 1 })
  @languages.push(end)
  proof_only(:language(end))
}

simd fn Census.add_pair(edit self, tree: ScoredTree, left: End, right: End) -> ProofOnly<Tree> {
  proved require tree.has_current_sets(), tree.stores(left), tree.stores(right)
  claim result is :family([one, other])
    and tree.topology.spells(left, one)
    and tree.topology.spells(right, other)
  claim @has_added(old self, tree, result)

  start = @languages.size
  one = @add(tree, left)
  other = @add(tree, right)
  @changes += tree.subtrees.changes(left, right)
  @runs.push(Run { start, end: @languages.size })

  proof scored_tree.has_the_sets_of(tree, left, one)
  proof scored_tree.has_the_sets_of(tree, right, other)
  proof packed.length_of_a_pair(
    tree.subtrees.table,
    one,
    other,
    tree.subtrees.sets(left),
    tree.subtrees.sets(right),
  )
  proof_only(pair(one, other))
}

fn Census.has_branch(self, members: BitSet, positions: [Size], shape: ProofOnly<Tree>) -> Bool {
  proved require every run in @runs { is_subtree_in(@languages, run, shape) }
  claim if result { is_whole_branch(shape, members) }

  var start = @languages.size, end: Size = 0
  for language in members.iter() {
    (start, end) = (min(start, positions[language]), max(end, positions[language] + 1))
  }

  // The runs are in the order that they end, and of those that end together the shortest is first.
  at = @runs.partition_point(run => run.end < end or (run.end == end and run.start > start))
  run = @runs.get(at) else return false
  languages = @languages[run.start..run.end]
  if not (languages.all(language => members.has(language))
      and BitSet.of(languages).has_all(members)) {
    return false
  }

  proof a_run_is_a_branch(shape, languages, members)
  true
}

spec fn Census.has_added(self, before: Census, tree: ScoredTree, subtree: Tree) -> Bool {
  subtree.is_binary()
    and @changes == before.changes + tree.subtrees.table.length(subtree)
    and @has_runs_for(before, subtree)
}

spec fn Census.has_runs_for(self, before: Census, subtree: Tree) -> Bool {
  @languages == before.languages + subtree.leaves()
    and before.runs.is_prefix_of(@runs)
    and every at in before.runs.size..@runs.size { is_subtree_in(@languages, @runs[at], subtree) }
}

spec fn is_subtree_in(languages: [Language], run: Run, tree: Tree) -> Bool {
  run.start <= run.end <= languages.size and has_subtree(tree, languages[run.start..run.end])
}

spec fn has_subtree(tree: Tree, languages: [Language]) -> Bool {
  tree.leaves() == languages
    or (tree is :family([left, right])
      and (has_subtree(left, languages) or has_subtree(right, languages)))
}

proof fn a_run_is_a_branch(tree: Tree, languages: [Language], members: BitSet) {
  require has_subtree(tree, languages),
    every language: Language { languages.has(language) == members.has(language) }
  claim is_whole_branch(tree, members)

  if tree is :family([left, right]) {
    if has_subtree(left, languages) { a_run_is_a_branch(left, languages, members) }
    if has_subtree(right, languages) { a_run_is_a_branch(right, languages, members) }
  }
}
