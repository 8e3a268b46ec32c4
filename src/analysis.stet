// A whole search, from the table to a rooted tree. The fast code only proposes a tree. It's checked
// here, and scored again by the proved code, before anyone sees it.
import bitset { BitSet }
import ./groups { Groups, is_whole_branch }
import ./input { Mistake, normalize }
import ./optimum
import ./packing { Patterns }
import ./parsimony { exact_score }
import ./search
import ./support { Support }
import ./topology { Topology }
import ./tree { Tree, has_each_once, is_each_once }
import ./weak_branches { has_just_strong_branches }
import ./wordlist { Wordlist }

pub data Settings { outgroup: Text?, seed: u64, starts: Int, resamples: Int, min_support: Int }

pub data Analysis {
  tree: Tree,  // the tree to print, without its weak branches
  score: Int,
  support: Support,
  binary: ProofOnly<Tree>,  // the tree that the search found, with all of its branches
  unrooted: ProofOnly<Topology>,
}

pub fn analyze(words: Wordlist, fixed: Groups, settings: Settings) -> Analysis {
  proved require words.is_complete()
  claim if succeeds { has_each_once(result.tree.leaves(), words.names.size) }
  claim if succeeds { result.score == exact_score(result.tree, words.meanings) }
  claim if succeeds {
    every group in fixed.largest_first { is_whole_branch(result.tree, group.members) }
  }

  claim if succeeds {
    result.unrooted.is_rooted_as(result.binary)
      and optimum.no_move_saves(result.unrooted, words.meanings)
  }

  claim if succeeds and settings.min_support == 0 { result.tree == result.binary }
  claim if succeeds and settings.min_support > 0 {
    has_just_strong_branches(result.tree, result.binary, result.support, settings.min_support)
  }

  outgroup = find_outgroup(words, fixed, settings.outgroup)
  patterns = Patterns(words.names.size, words.meanings)
  found = search.best_of(patterns, fixed, settings.seed, settings.starts)
  optimum.confirm(found.topology, patterns)

  root = found.topology.find_branch(outgroup) else panic("the outgroup is one branch")
  binary = found.topology.rooted_at(root)
  if found.score != checked_score(binary, words, fixed) { panic("the packed score is wrong") }

  measured = support.measure(found.topology, patterns, fixed, settings.seed, settings.resamples)
  var analysis = Analysis {
    tree: binary,
    score: found.score,
    support: measured,
    binary: proof_only(binary),
    unrooted: proof_only(found.topology),
  }

  if settings.min_support > 0 {
    // A word that a weak family shared may now have to arise in each child, so the score can rise.
    analysis.tree = weak_branches.leave_out(analysis.tree, analysis.support, settings.min_support)
    analysis.score = checked_score(analysis.tree, words, fixed)
  }

  analysis
}

// Panics unless the tree has each language once, and keeps the groups.
fn checked_score(tree: Tree, words: Wordlist, fixed: Groups) -> Int {
  proved require words.is_complete()
  claim has_each_once(tree.leaves(), words.names.size)
  claim every group in fixed.largest_first { is_whole_branch(tree, group.members) }
  claim result == exact_score(tree, words.meanings)

  if not is_each_once(tree.languages(), words.names.size) {
    panic("a language was lost or repeated")
  }

  if not fixed.are_kept_by(tree) { panic("a fixed group was broken up") }

  proof parsimony.fits_the_table(tree, words)
  parsimony.score(tree, words.meanings)
}

// Returns the languages that go on one side of the root.
fn find_outgroup(words: Wordlist, fixed: Groups, name: Text?) -> BitSet {
  branches = fixed.largest_first.filter(group => group.members.count() < words.names.size)
  given = name else {
    return branches.first_where(group => group.members.has(0))?.members else BitSet.of([0])
  }

  outgroup = groups.languages_named(normalize(given), words, fixed.largest_first)
    else fail Mistake { message: "the outgroup {given} isn't a language or a fixed group" }
  if outgroup.count() == words.names.size {
    fail Mistake { message: "the outgroup {given} has every language in it" }
  }

  for group in branches {
    if group.members.has_any(outgroup) and not outgroup.has_all(group.members) {
      fail Mistake { message: "a root at {given} would split the fixed group {group.name}" }
    }
  }

  outgroup
}
