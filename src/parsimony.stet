// The score of a tree, worked out one meaning at a time. It's proved to be the exact minimum, and
// every score that the program prints comes from here or is checked against it.
import parallel
import ./tree { Tree, has_each_once }
import ./wordlist { Cell, Class, Meaning, Wordlist }

pub fn score(tree: Tree, meanings: [Meaning]) -> Int {
  proved require every meaning in meanings { is_in_table(tree, meaning) }
  claim result == exact_score(tree, meanings)

  var total = 0
  for changes in parallel.map(meanings, meaning => fewest_changes(tree, meaning)) {
    total += changes
  }

  total
}

fn fewest_changes(tree: Tree, meaning: Meaning) -> Int {
  claim result == minimum(tree, meaning)

  found = fitch_rule(tree, meaning) else return smallest(branch_costs(tree, meaning))
  prove cost(tree, meaning, found.classes.first() else 0) == found.changes
  found.changes
}

// The fewest changes in a tree, and the classes that its root can have with no more than that. With
// no classes listed, it can have any.
type Shortest { changes: Int, classes: List<Class> }

// This is far quicker than `branch_costs`, but returns none unless every family has two children.
fn fitch_rule(tree: Tree, meaning: Meaning) -> Shortest? {
  claim if result is some(found) { describes(found, tree, meaning) }

  match tree {
    :language(language) => {
      cell = meaning.cell(language)
      if cell.any(class => class >= meaning.class_count) { return none }
      Shortest { changes: 0, classes: copy cell }
    }
    :family([left, right]) => {
      on_left = try fitch_rule(left, meaning)
      on_right = try fitch_rule(right, meaning)
      proof fitch_rule_holds(tree, meaning, on_left, on_right)
      parent_of(on_left, on_right)
    }
    :family(_) => none
  }
}

fn parent_of(take left: Shortest, take right: Shortest) -> Shortest {
  changes = left.changes + right.changes
  if left.classes.is_empty() { return Shortest { changes, classes: right.classes } }
  if right.classes.is_empty() { return Shortest { changes, classes: left.classes } }

  if left.classes.any(class => right.classes.has(class)) {
    left.classes.retain(class => right.classes.has(class))
    Shortest { changes, classes: left.classes }
  } else {
    left.classes.append(right.classes)
    Shortest { changes: changes + 1, classes: left.classes }
  }
}

// For each class that the tree's parent might have, returns the fewest changes in the tree and on
// the branch above it. The last class stands for a word that no language has kept.
fn branch_costs(tree: Tree, meaning: Meaning) -> List<Int> {
  claim result.size == meaning.class_count + 1
  claim every class in 0..result.size { result[class] == cost(tree, meaning, class) }

  size = meaning.class_count + 1
  match tree {
    :language(language) => {
      cell = meaning.cell(language)
      List.filled_by(size, class => if cell.is_empty() or cell.has(class) { 0 } else { 1 })
    }
    :family(children) => {
      var totals = List.filled(size, 0)
      for at, child in children {
        invariant totals.size == size
        invariant every class in 0..size {
          totals[class] == children[..at].sum(done => cost(done, meaning, class))
        }

        add_to(edit totals, branch_costs(child, meaning))
      }

      // The family either keeps its parent's word, or changes to the one that suits it best.
      with_change = smallest(totals) + 1
      totals.map(total => min(total, with_change))
    }
  }
}

fn add_to(edit totals: [Int], costs: [Int]) {
  require totals.size == costs.size
  claim every i in 0..totals.size { totals[i] == (old totals)[i] + costs[i] }

  for i in 0..totals.size { totals[i] += costs[i] }
}

fn smallest(costs: [Int]) -> Int {
  require costs.size > 0
  claim result == costs[cheapest(costs)]

  costs.min() else panic("a list with items has a minimum")
}

// What follows is never run. It says what the minimum means, and proves that the code finds it.

// The fewest changes that the tree needs, over all of the meanings.
pub spec fn exact_score(tree: Tree, meanings: [Meaning]) -> Int {
  meanings.sum(meaning => minimum(tree, meaning))
}

// Under a parent of any class, the tree costs `changes`, and one more unless that class suits it.
spec fn describes(found: Shortest, tree: Tree, meaning: Meaning) -> Bool {
  (every class in found.classes { class < meaning.class_count })
    and every class in 0..=meaning.class_count {
      cost(tree, meaning, class) == found.changes + penalty(found, class)
    }
}

spec fn penalty(found: Shortest, class: Int) -> Int {
  if found.classes.is_empty() or (any listed in found.classes { listed == class }) { 0 } else { 1 }
}

// A class that suits both subtrees if there is one, and otherwise one of them.
spec fn best_class(left: Shortest, right: Shortest) -> Int {
  left.classes.first_where(class => right.classes.has(class))
    else left.classes.first()
    else right.classes.first()
    else 0
}

proof fn fitch_rule_holds(tree: Tree, meaning: Meaning, left: Shortest, right: Shortest) {
  require tree is :family([one, other])
    and describes(left, one, meaning)
    and describes(right, other, meaning)
  claim describes(parent_of(left, right), tree, meaning)

  if tree is :family(children) {
    prove every class in 0..=meaning.class_count {
      family_cost(children, meaning, class)
        == left.changes + right.changes + penalty(left, class) + penalty(right, class)
    }

    spec best = best_class(left, right)
    prove family_cost(children, meaning, best) == parent_of(left, right).changes
    prove family_cost(children, meaning, family_class(children, meaning, meaning.class_count))
      == parent_of(left, right).changes
  }
}

// One account of a meaning's past: the class of its word in each ancestor and each language.
pub spec data History { class: Int, children: List<History> }

// A history explains the table if it has the tree's shape, and ends in the words that are known.
pub spec fn explains(history: History, tree: Tree, meaning: Meaning) -> Bool {
  0 <= history.class <= meaning.class_count and match tree {
    :language(language) =>
      history.children.is_empty() and may_have(meaning, language, history.class)
    :family(children) => history.children.size == children.size
      and every i in 0..children.size { explains(history.children[i], children[i], meaning) }
  }
}

pub spec fn cell_of(meaning: Meaning, language: Int) -> Cell? {
  if meaning.cell_indexes.get(language) is some(index) { meaning.cells.get(index) } else { none }
}

// An unknown word may be in any class, so it never forces a change.
pub spec fn may_have(meaning: Meaning, language: Int, class: Int) -> Bool {
  cell_of(meaning, language) is some(cell)
    and (cell.is_empty() or any known in cell { known == class })
}

pub spec fn changes(history: History) -> Int {
  history.children.sum(child => changes(child) + Int(child.class != history.class))
}

// No history that explains the table has fewer changes than the minimum.
pub proof fn no_history_is_shorter(history: History, tree: Tree, meaning: Meaning) {
  require explains(history, tree, meaning)
  claim changes(history) >= minimum(tree, meaning)

  cost_is_a_bound(history, tree, meaning, history.class)
}

// And one has exactly that many.
pub proof fn minimum_is_reached(tree: Tree, meaning: Meaning) {
  require is_in_table(tree, meaning)

  spec history = best_history(tree, meaning, root_class(tree, meaning))
  claim explains(history, tree, meaning) and changes(history) == minimum(tree, meaning)

  cost_is_reached(tree, meaning, root_class(tree, meaning))
  no_history_is_shorter(history, tree, meaning)
}

// Replacing any of a meaning's words by unknowns never adds a change.
pub proof fn unknowns_add_no_change(tree: Tree, known: Meaning, blanked: Meaning) {
  require has_more_unknowns(blanked, known)
  claim minimum(tree, blanked) <= minimum(tree, known)

  unknowns_add_no_cost(tree, known, blanked, root_class(tree, known))
}

spec fn has_more_unknowns(blanked: Meaning, known: Meaning) -> Bool {
  blanked.class_count == known.class_count
    and blanked.cell_indexes.size == known.cell_indexes.size
    and every i in 0..known.cell_indexes.size {
      cell_of(blanked, i) is some([]) or cell_of(blanked, i) == cell_of(known, i)
    }
}

// A tree that has the table's languages is one that `score` and `minimum_is_reached` accept.
pub proof fn fits_the_table(tree: Tree, words: Wordlist) {
  require words.is_complete(), has_each_once(tree.leaves(), words.names.size)
  claim every meaning in words.meanings { is_in_table(tree, meaning) }

  prove every meaning in words.meanings { is_in_table(tree, meaning) } by {
    has_a_cell_for_each(tree, meaning, words.names.size)
  }
}

proof fn has_a_cell_for_each(tree: Tree, meaning: Meaning, language_count: Int) {
  require meaning.is_complete(language_count)
  require every language in tree.leaves() { language < language_count }
  claim is_in_table(tree, meaning)

  if tree is :family(children) {
    prove every child in children { is_in_table(child, meaning) } by {
      has_a_cell_for_each(child, meaning, language_count)
    }
  }
}

// Each of the tree's languages has a cell, whose classes are the meaning's own.
pub spec fn is_in_table(tree: Tree, meaning: Meaning) -> Bool {
  match tree {
    :language(language) => cell_of(meaning, language) is some(cell)
      and every class in cell { class < meaning.class_count }
    :family(children) => every child in children { is_in_table(child, meaning) }
  }
}

pub spec fn minimum(tree: Tree, meaning: Meaning) -> Int {
  cost(tree, meaning, root_class(tree, meaning))
}

pub spec fn root_class(tree: Tree, meaning: Meaning) -> Int {
  claim 0 <= result <= meaning.class_count
  claim every class in 0..=meaning.class_count {
    cost(tree, meaning, result) <= cost(tree, meaning, class)
  }

  cheapest(range_list(0, meaning.class_count + 1).map(class => cost(tree, meaning, class)))
}

// The fewest changes in a tree and on the branch above it, if its parent has the inherited class.
pub spec fn cost(tree: Tree, meaning: Meaning, inherited: Int) -> Int {
  match tree {
    :language(language) => if may_have(meaning, language, inherited) { 0 } else { 1 }
    :family(children) => min(
      family_cost(children, meaning, inherited),
      family_cost(children, meaning, family_class(children, meaning, meaning.class_count)) + 1,
    )
  }
}

pub spec fn family_cost(children: [Tree], meaning: Meaning, class: Int) -> Int {
  children.sum(child => cost(child, meaning, class))
}

// The class, up to `last`, that suits a family best.
pub spec fn family_class(children: [Tree], meaning: Meaning, last: Int) -> Int {
  claim 0 <= result <= max(last, 0)
  claim every class in 0..=last {
    family_cost(children, meaning, result) <= family_cost(children, meaning, class)
  }

  if last <= 0 { return 0 }
  earlier = family_class(children, meaning, last - 1)
  if family_cost(children, meaning, last) < family_cost(children, meaning, earlier) {
    last
  } else {
    earlier
  }
}

spec fn best_history(tree: Tree, meaning: Meaning, inherited: Int) -> History {
  match tree {
    :language(language) => {
      class = if cell_of(meaning, language) is some([first, ..])
          and not may_have(meaning, language, inherited) {
        first
      } else {
        inherited
      }

      History { class, children: [] }
    }
    :family(children) => {
      best = family_class(children, meaning, meaning.class_count)
      class = if family_cost(children, meaning, best) < family_cost(children, meaning, inherited) {
        best
      } else {
        inherited
      }

      History { class, children: children.map(child => best_history(child, meaning, class)) }
    }
  }
}

pub proof fn cost_is_a_bound(history: History, tree: Tree, meaning: Meaning, inherited: Int) {
  require explains(history, tree, meaning)
  claim changes(history) + Int(history.class != inherited) >= cost(tree, meaning, inherited)

  if tree is :family(children) {
    prove every i in 0..children.size {
      changes(history.children[i]) + Int(history.children[i].class != history.class)
        >= cost(children[i], meaning, history.class)
    } by {
      cost_is_a_bound(history.children[i], children[i], meaning, history.class)
    }

    prove changes(history) >= family_cost(children, meaning, history.class)
  }
}

proof fn cost_is_reached(tree: Tree, meaning: Meaning, inherited: Int) {
  require is_in_table(tree, meaning), 0 <= inherited <= meaning.class_count
  claim reaches_cost(tree, meaning, inherited)

  if tree is :family(children) {
    history = best_history(tree, meaning, inherited)
    prove every child in children { reaches_cost(child, meaning, history.class) } by {
      cost_is_reached(child, meaning, history.class)
    }

    prove changes(history) == family_cost(children, meaning, history.class)
  }
}

spec fn reaches_cost(tree: Tree, meaning: Meaning, inherited: Int) -> Bool {
  history = best_history(tree, meaning, inherited)
  explains(history, tree, meaning)
    and changes(history) + Int(history.class != inherited) == cost(tree, meaning, inherited)
}

spec fn cheapest(costs: [Int]) -> Int {
  claim if costs.size > 0 {
    0 <= result < costs.size and every i in 0..costs.size { costs[result] <= costs[i] }
  }

  if costs.size <= 1 { return 0 }
  last = costs.size - 1
  earlier = cheapest(costs[..last])
  if costs[earlier] <= costs[last] { earlier } else { last }
}

proof fn unknowns_add_no_cost(tree: Tree, known: Meaning, blanked: Meaning, inherited: Int) {
  require has_more_unknowns(blanked, known)
  claim cost(tree, blanked, inherited) <= cost(tree, known, inherited)

  if tree is :family(children) {
    best = family_class(children, known, known.class_count)
    prove every child in children {
      cost(child, blanked, inherited) <= cost(child, known, inherited)
        and cost(child, blanked, best) <= cost(child, known, best)
    } by {
      unknowns_add_no_cost(child, known, blanked, inherited)
      unknowns_add_no_cost(child, known, blanked, best)
    }

    prove family_cost(children, blanked, best) <= family_cost(children, known, best)
  }
}
