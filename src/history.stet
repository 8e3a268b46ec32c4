// Chooses one of a meaning's shortest histories on a tree, and finds what all of them agree on.
part proofs/history, proofs/certainty

import bitset { BitSet }
import ./parsimony { History, changes, cost, family_cost, is_in_table, may_have, minimum }
import ./tree { Tree }
import ./wordlist { Class, Meaning }

// The word of an ancestor or a language in the chosen history. The branches have the tree's shape.
pub data Branch {
  class: Class,
  is_certain: Bool,  // every shortest history has the same word here, and the same in the parent
  children: List<Branch>,
  possible: ProofOnly<BitSet>,  // the classes that shortest histories have here
}

// Counts the changes below this branch.
pub fn Branch.change_count(self) -> Int {
  claim result == changes(@history())

  @children.sum(child => child.change_count() + Int(child.class != @class))
}

pub fn Branch.uncertain_count(self) -> Int {
  @children.sum(child => {
    child.uncertain_count() + Int(child.class != @class and not child.is_certain)
  })
}

// Returns the root's branch, or none if nobody knows the meaning.
pub fn choose(tree: Tree, meaning: Meaning) -> Branch? {
  proved require is_in_table(tree, meaning)
  claim (result is none) == (meaning.class_count == 0)
  claim if result is some(root) { is_shortest(root.history(), tree, meaning) }
  claim if result is some(root) { has_true_marks(root, tree, meaning) }

  if meaning.class_count == 0 { return none }
  fit = fit_of(tree, meaning)

  // The root is treated as the child of an ancestor that has one of its best classes.
  root = hand_down(fit, first(fit.best), fit.best)
  proof chosen_is_shortest(root, fit, tree, meaning, first(fit.best))
  proof marks_are_true(root, fit, tree, meaning, first(fit.best))
  root
}

// How well each class suits the top of a subtree. With one of the `best`, the subtree has its
// fewest changes. With one that's `near`, it has at most one more, so inheriting that is no worse
// than changing to one of the best.
type Fit { best: BitSet, near: BitSet, children: List<Fit> }

fn fit_of(tree: Tree, meaning: Meaning) -> Fit {
  proved require is_in_table(tree, meaning) and meaning.class_count > 0
  claim is_fit(result, tree, meaning)

  proof has_a_best_class(tree, meaning)
  match tree {
    :language(language) => {
      cell = meaning.cell(language)
      own = if cell.is_empty() { all_classes(meaning.class_count) } else { BitSet.of(cell) }
      Fit { best: own, near: own, children: [] }
    }
    :family(subtrees) => {
      children = subtrees.map(subtree => fit_of(subtree, meaning))
      (best, near) = if children is [left, right] {
        proof has_a_best_class(subtrees[0], meaning)
        classes_for_pair(left, right, meaning.class_count)
      } else {
        classes_for_family(children, meaning.class_count)
      }

      proof family_fits(Fit { best, near, children }, tree, meaning)
      Fit { best, near, children }
    }
  }
}

// Returns the classes that are best, and those that are near. A class costs a family one change for
// each child that it isn't best for.
fn classes_for_family(children: [Fit], class_count: Size) -> (BitSet, BitSet) {
  claim are_ranked(result.0, result.1, children, class_count)

  misses = List.filled_by(class_count, class => children.count(child => not child.best.has(class)))
  fewest = misses.min() else panic("the meaning has a word")
  (at_most(misses, fewest), at_most(misses, fewest + 1))
}

// Fitch's rule gives the same for two children, and handles 64 classes at a time.
fn classes_for_pair(left: Fit, right: Fit, class_count: Size) -> (BitSet, BitSet) {
  proved require left.best.first_from(0) is not none
  proved require every class: Int {
    if left.best.has(class) or right.best.has(class) { class < class_count }
  }

  claim are_ranked(result.0, result.1, [left, right], class_count)

  var both = copy left.best, either = copy left.best
  both.retain_all(right.best)
  either.add_all(right.best)
  if left.best.has_any(right.best) { (both, either) } else { (either, all_classes(class_count)) }
}

fn all_classes(class_count: Size) -> BitSet { BitSet().complement(class_count) }

fn at_most(misses: [Int], limit: Int) -> BitSet {
  claim every class: Int {
    result.has(class) == (0 <= class < misses.size and misses[class] <= limit)
  }

  var classes = BitSet()
  for class, count in misses {
    if count <= limit { classes.add(class) }
  }

  classes
}

// The parent has `inherited` in the chosen history, and each of `above` in some shortest one.
fn hand_down(fit: Fit, inherited: Class, above: BitSet) -> Branch {
  claim follows(result, fit, inherited)
  claim is_marked(result, fit, inherited, above)

  class = if fit.near.has(inherited) { inherited } else { first(fit.best) }
  possible = possible_classes(fit, above)
  children = fit.children.map(child => hand_down(child, class, possible))
  Branch {
    class,
    is_certain: has_only(above, inherited) and has_only(possible, class),
    children,
    possible: proof_only(possible),
  }
}

// A shortest history may keep a class that's near, or change from one that isn't among the best.
fn possible_classes(fit: Fit, above: BitSet) -> BitSet {
  claim are_possible(result, fit, above)

  var classes = copy above
  classes.retain_all(fit.near)
  if not fit.best.has_all(above) { classes.add_all(fit.best) }
  classes
}

fn has_only(classes: BitSet, class: Class) -> Bool {
  claim result == is_only(classes, class)

  classes.first_from(0) == class and classes.first_from(class + 1) is none
}

// Classes are numbered in the order that they're first written in their column.
fn first(classes: BitSet) -> Class { classes.first_from(0) else panic("some class is best") }

// What follows is never run. It says what a shortest history is, and what a mark means.

pub spec fn Branch.history(self) -> History {
  History { class: @class, children: @children.map(child => child.history()) }
}

// A history gives every ancestor and language one of the column's words, and a language one of its
// own if they're known.
pub spec fn is_history(history: History, tree: Tree, meaning: Meaning) -> Bool {
  0 <= history.class < meaning.class_count and match tree {
    :language(language) =>
      history.children.is_empty() and may_have(meaning, language, history.class)
    :family(children) => history.children.size == children.size
      and every i in 0..children.size { is_history(history.children[i], children[i], meaning) }
  }
}

pub spec fn is_shortest(history: History, tree: Tree, meaning: Meaning) -> Bool {
  is_history(history, tree, meaning) and changes(history) == minimum(tree, meaning)
}

// A place in a tree, as the child to take at each step down from the root.
pub spec data Place { steps: List<Int> }

pub spec fn has_true_marks(root: Branch, tree: Tree, meaning: Meaning) -> Bool {
  every place: Place {
    if branch_at(root, place.steps) is some(branch) {
      branch.is_certain == is_in_every_shortest(root, tree, meaning, place.steps)
    }
  }
}

pub spec fn is_in_every_shortest(root: Branch, tree: Tree, meaning: Meaning, steps: [Int]) -> Bool {
  every other: History {
    if is_shortest(other, tree, meaning) {
      line_at(other, other.class, steps) == line_at(root.history(), root.class, steps)
    }
  }
}

pub spec fn branch_at(top: Branch, steps: [Int]) -> Branch? {
  if steps.is_empty() { return top }
  if 0 <= steps[0] < top.children.size {
    branch_at(top.children[steps[0]], steps[1..])
  } else {
    none
  }
}

// The words at the two ends of a branch. The root's line has its own word for both.
pub spec fn line_at(history: History, inherited: Int, steps: [Int]) -> (Int, Int)? {
  if steps.is_empty() { return (inherited, history.class) }
  if 0 <= steps[0] < history.children.size {
    line_at(history.children[steps[0]], history.class, steps[1..])
  } else {
    none
  }
}

pub proof fn no_words_need_no_changes(tree: Tree, meaning: Meaning) {
  require is_in_table(tree, meaning)
  claim if meaning.class_count == 0 { minimum(tree, meaning) == 0 }
}
