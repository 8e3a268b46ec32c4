// Leaves the branches with little support out of a tree.
import bitset { BitSet }
import ./groups { has_just, is_whole_branch }
import ./support { Support }
import ./tree { Tree }
import ./wordlist { Language }

// The children of a weak family become children of its parent.
pub fn leave_out(tree: Tree, support: Support, min_support: Int) -> Tree {
  claim every language: Language { result.leaves().has(language) == tree.leaves().has(language) }
  claim has_just_strong_branches(result, tree, support, min_support)

  :family(children) = tree else return tree
  var kept = List<Tree>()
  add_kept(edit kept, children, support, min_support)
  :family(kept)
}

fn add_kept(edit kept: List<Tree>, children: [Tree], support: Support, min_support: Int) {
  claim adds_strong_branches(kept, old kept, children, support, min_support)

  for at, child in children {
    invariant adds_strong_branches(kept, old kept, children[..at], support, min_support)

    if child is :family(grandchildren) and is_weak(child, support, min_support) {
      add_kept(edit kept, grandchildren, support, min_support)
    } else {
      kept.push(leave_out(child, support, min_support))
    }
  }
}

// A branch that shows no support is never weak.
fn is_weak(family: Tree, support: Support, min_support: Int) -> Bool {
  support.percent_for(BitSet.of(family.languages())) is some(percent) and percent < min_support
}

// The branches that are left are the whole tree's root and its strong branches, and no others.
pub spec fn has_just_strong_branches(
  left: Tree,
  whole: Tree,
  support: Support,
  min_support: Int,
) -> Bool {
  every members: BitSet {
    is_whole_branch(left, members)
      == (has_just(whole, members) or is_strong_branch(whole, members, support, min_support))
  }
}

// The tree, or one of the subtrees inside it, is strong and has just these members.
spec fn is_strong_branch(tree: Tree, members: BitSet, support: Support, min_support: Int) -> Bool {
  (has_just(tree, members) and is_strong(tree, support, min_support))
    or (tree is :family(children)
      and any child in children { is_strong_branch(child, members, support, min_support) })
}

// It's one language, or it shows no support, or it has at least the minimum.
spec fn is_strong(tree: Tree, support: Support, min_support: Int) -> Bool {
  tree is :language(_) or match support.percent_for(BitSet.of(tree.languages())) {
    none => true
    some(percent) => percent >= min_support
  }
}

// The list has gained the children's languages and their strong branches, and nothing else.
spec fn adds_strong_branches(
  after: [Tree],
  before: [Tree],
  children: [Tree],
  support: Support,
  min_support: Int,
) -> Bool {
  (every language: Language {
    has_language(after, language)
      == (has_language(before, language) or has_language(children, language))
  })
    and every members: BitSet {
      has_branch(after, members)
        == (has_branch(before, members)
          or any child in children { is_strong_branch(child, members, support, min_support) })
    }
}

spec fn has_language(trees: [Tree], language: Language) -> Bool {
  any tree in trees { tree.leaves().has(language) }
}

spec fn has_branch(trees: [Tree], members: BitSet) -> Bool {
  any tree in trees { is_whole_branch(tree, members) }
}
