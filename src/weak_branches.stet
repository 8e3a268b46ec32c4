// Leaves the branches with little support out of a tree.
import bitset { BitSet }
import ./support { Support }
import ./tree { Tree }

// The children of a weak family become children of its parent. Each family's are in the order of
// their earliest languages.
pub fn leave_out(tree: Tree, support: Support, min_support: Int) -> Tree {
  :family(children) = tree else return tree
  var kept = List<Tree>()
  add_kept(edit kept, children, support, min_support)
  kept.sort_by(child => child.languages().min() else panic("a family has languages"))
  :family(kept)
}

fn add_kept(edit kept: List<Tree>, children: [Tree], support: Support, min_support: Int) {
  for child in children {
    if child is :family(grandchildren) and is_weak(child, support, min_support) {
      add_kept(edit kept, grandchildren, support, min_support)
    } else {
      kept.push(leave_out(child, support, min_support))
    }
  }
}

// A branch that shows no support is never weak.
fn is_weak(family: Tree, support: Support, min_support: Int) -> Bool {
  support.percent_for(BitSet.of(family.languages())) is some(percent) and percent < min_support
}
