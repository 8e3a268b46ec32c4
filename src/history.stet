// Chooses one of a meaning's shortest histories on a tree, and finds what all of them agree on.
import bitset { BitSet }
import ./tree { Tree }
import ./wordlist { Class, Meaning }

// The word of an ancestor or a language in the chosen history. The branches have the tree's shape.
pub data Branch {
  class: Class,
  is_certain: Bool,  // every shortest history has the same word here, and the same in the parent
  children: List<Branch>,
}

// Counts the changes below this branch.
pub fn Branch.change_count(self) -> Int {
  @children.sum(child => child.change_count() + Int(child.class != @class))
}

pub fn Branch.uncertain_count(self) -> Int {
  @children.sum(child => {
    child.uncertain_count() + Int(child.class != @class and not child.is_certain)
  })
}

// Returns the root's branch, or none if nobody knows the meaning.
pub fn choose(tree: Tree, meaning: Meaning) -> Branch? {
  if meaning.class_count == 0 { return none }
  fit = fit_of(tree, meaning)

  // The root is treated as the child of an ancestor that has one of its best classes.
  hand_down(fit, first(fit.best), fit.best)
}

// How well each class suits the top of a subtree. With one of the `best`, the subtree has its
// fewest changes. With one that's `near`, it has at most one more, so inheriting that is no worse
// than changing to one of the best.
type Fit { best: BitSet, near: BitSet, children: List<Fit> }

fn fit_of(tree: Tree, meaning: Meaning) -> Fit {
  match tree {
    :language(language) => {
      cell = meaning.cell(language)
      own = if cell.is_empty() { all_classes(meaning.class_count) } else { BitSet.of(cell) }
      Fit { best: own, near: own, children: [] }
    }
    :family(subtrees) => {
      children = subtrees.map(subtree => fit_of(subtree, meaning))
      (best, near) = if children is [left, right] {
        classes_for_pair(left.best, right.best, meaning.class_count)
      } else {
        classes_for_family(children, meaning.class_count)
      }

      Fit { best, near, children }
    }
  }
}

// Returns the classes that are best, and those that are near. A class costs a family one change for
// each child that it isn't best for.
fn classes_for_family(children: [Fit], class_count: Size) -> (BitSet, BitSet) {
  misses = List.filled_by(class_count, class => children.count(child => not child.best.has(class)))
  fewest = misses.min() else panic("the meaning has a word")
  (at_most(misses, fewest), at_most(misses, fewest + 1))
}

// Fitch's rule gives the same for two children, and handles 64 classes at a time.
fn classes_for_pair(left: BitSet, right: BitSet, class_count: Size) -> (BitSet, BitSet) {
  var both = copy left, either = copy left
  both.retain_all(right)
  either.add_all(right)
  if left.has_any(right) { (both, either) } else { (either, all_classes(class_count)) }
}

fn all_classes(class_count: Size) -> BitSet { BitSet().complement(class_count) }

fn at_most(misses: [Int], limit: Int) -> BitSet {
  var classes = BitSet()
  for class, count in misses {
    if count <= limit { classes.add(class) }
  }

  classes
}

// The parent has `inherited` in the chosen history, and each of `above` in some shortest one.
fn hand_down(fit: Fit, inherited: Class, above: BitSet) -> Branch {
  class = if fit.near.has(inherited) { inherited } else { first(fit.best) }
  possible = possible_classes(fit, above)
  Branch {
    class,
    is_certain: has_only(above, inherited) and has_only(possible, class),
    children: fit.children.map(child => hand_down(child, class, possible)),
  }
}

// A shortest history may keep a class that's near, or change from one that isn't among the best.
fn possible_classes(fit: Fit, above: BitSet) -> BitSet {
  var classes = copy above
  classes.retain_all(fit.near)
  if not fit.best.has_all(above) { classes.add_all(fit.best) }
  classes
}

fn has_only(classes: BitSet, class: Class) -> Bool {
  classes.first_from(0) == class and classes.first_from(class + 1) is none
}

// Classes are numbered in the order that they're first written in their column.
fn first(classes: BitSet) -> Class { classes.first_from(0) else panic("some class is best") }
