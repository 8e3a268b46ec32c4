// Why a branch is certain just when every shortest history has its line.
part of history

spec fn is_only(classes: BitSet, class: Class) -> Bool {
  classes.has(class) and every other: Int {
    if classes.has(other) { other == class }
  }
}

spec fn are_possible(possible: BitSet, fit: Fit, above: BitSet) -> Bool {
  every class: Int {
    possible.has(class)
      == ((above.has(class) and fit.near.has(class))
        or (fit.best.has(class)
          and any other: Int { above.has(other) and not fit.best.has(other) }))
  }
}

spec fn is_marked(branch: Branch, fit: Fit, inherited: Class, above: BitSet) -> Bool {
  are_possible(branch.possible, fit, above)
    and branch.is_certain == (is_only(above, inherited) and is_only(branch.possible, branch.class))
    and branch.children.size == fit.children.size
    and every i in 0..branch.children.size {
      is_marked(branch.children[i], fit.children[i], branch.class, branch.possible)
    }
}

// A branch, with the subtree that it was handed down and what its parent passed to it.
spec data Visit { branch: Branch, fit: Fit, tree: Tree, inherited: Class, above: BitSet }

spec fn Visit.is_right(self, meaning: Meaning) -> Bool {
  is_in_table(@tree, meaning)
    and is_fit(@fit, @tree, meaning)
    and follows(@branch, @fit, @inherited)
    and is_marked(@branch, @fit, @inherited, @above)
    and @above.has(@inherited)
    and every class: Int {
      if @above.has(class) { is_word(meaning, class) }
    }
}

spec fn Visit.child(self, at: Int) -> Visit {
  if @tree is :family(children)
      and 0 <= at < min(children.size, min(@branch.children.size, @fit.children.size)) {
    Visit {
      branch: @branch.children[at],
      fit: @fit.children[at],
      tree: children[at],
      inherited: @branch.class,
      above: @branch.possible,
    }
  } else {
    self
  }
}

spec fn Visit.line(self, steps: [Int]) -> (Int, Int)? {
  line_at(@branch.history(), @inherited, steps)
}

proof fn what_may_be_taken_is_possible(
  visit: Visit,
  meaning: Meaning,
  parent: Class,
  class: Class,
) {
  require visit.is_right(meaning),
    visit.above.has(parent),
    may_take(visit.tree, meaning, parent, class)
  claim visit.branch.possible.has(class)

  has_a_best_class(visit.tree, meaning)
}

proof fn children_are_right(visit: Visit, meaning: Meaning, at: Int) {
  require visit.is_right(meaning), 0 <= at < visit.branch.children.size
  claim visit.tree is :family(children) and at < children.size and at < visit.fit.children.size
  claim visit.child(at).is_right(meaning)

  // The chosen class is one of those that the child is told its parent may have.
  has_a_best_class(visit.tree, meaning)
  what_may_be_taken_is_possible(visit, meaning, visit.inherited, visit.branch.class)
}

proof fn none_is_cheaper(history: History, tree: Tree, meaning: Meaning, inherited: Class) {
  require is_history(history, tree, meaning)
  claim changes(history) + Int(history.class != inherited) >= cost(tree, meaning, inherited)

  it_explains_the_table(history, tree, meaning)
  parsimony.cost_is_a_bound(history, tree, meaning, inherited)
}

proof fn it_explains_the_table(history: History, tree: Tree, meaning: Meaning) {
  require is_history(history, tree, meaning)
  claim parsimony.explains(history, tree, meaning)

  if tree is :family(children) {
    prove every i in 0..children.size {
      parsimony.explains(history.children[i], children[i], meaning)
    } by {
      it_explains_the_table(history.children[i], children[i], meaning)
    }
  }
}

// The children's changes are at least their costs, and if they're no more, each is at its own.
proof fn children_cost_at_least(
  histories: [History],
  children: [Tree],
  meaning: Meaning,
  class: Class,
) {
  require histories.size == children.size
  require every i in 0..children.size { is_history(histories[i], children[i], meaning) }

  spec total = histories.sum(child => changes(child) + Int(child.class != class))
  claim total >= family_cost(children, meaning, class)
  claim if total == family_cost(children, meaning, class) {
    every i in 0..children.size { is_shortest_under(histories[i], children[i], meaning, class) }
  }

  if children.size > 0 {
    last = children.size - 1
    children_cost_at_least(histories[..last], children[..last], meaning, class)
    none_is_cheaper(histories[last], children[last], meaning, class)
  }
}

proof fn a_shortest_has_shortest_parts(
  history: History,
  tree: Tree,
  meaning: Meaning,
  inherited: Class,
) {
  require is_in_table(tree, meaning), is_word(meaning, inherited)
  require is_shortest_under(history, tree, meaning, inherited)
  claim may_take(tree, meaning, inherited, history.class)
  claim has_shortest_parts(history, tree, meaning)

  if tree is :family(children) {
    children_cost_at_least(history.children, children, meaning, history.class)
  }
}

proof fn a_certain_line_is_shared(
  visit: Visit,
  meaning: Meaning,
  steps: [Int],
  other: History,
  parent: Class,
) {
  require visit.is_right(meaning),
    branch_at(visit.branch, steps) is some(found) and found.is_certain
  require visit.above.has(parent), is_shortest_under(other, visit.tree, meaning, parent)
  claim line_at(other, parent, steps) == visit.line(steps)
  decreases steps.size

  a_shortest_has_shortest_parts(other, visit.tree, meaning, parent)
  what_may_be_taken_is_possible(visit, meaning, parent, other.class)
  if steps.first() is some(at) {
    a_certain_line_is_shared(visit.child(at), meaning, steps[1..], other.children[at], other.class)
  }
}

// An uncertain line has a rival: a shortest history that lacks it, under some word of the parent's.
spec data Rival { parent: Class, history: History }

spec fn next_class(tree: Tree, meaning: Meaning, inherited: Class) -> Class {
  if may_take(tree, meaning, inherited, inherited) { inherited } else { best_class(tree, meaning) }
}

spec fn history_from(tree: Tree, meaning: Meaning, class: Class) -> History {
  claim result.class == class

  match tree {
    :language(_) => History { class, children: [] }
    :family(children) => History {
      class,
      children: children.map(
        child => history_from(child, meaning, next_class(child, meaning, class))
      ),
    }
  }
}

proof fn any_class_can_be_continued(tree: Tree, meaning: Meaning, class: Class) {
  require is_in_table(tree, meaning), is_word(meaning, class)
  claim has_shortest_parts(history_from(tree, meaning, class), tree, meaning)

  if tree is :family(children) {
    prove every child in children {
      is_shortest_under(
        history_from(child, meaning, next_class(child, meaning, class)),
        child,
        meaning,
        class,
      )
    } by {
      spec next = next_class(child, meaning, class)
      has_a_best_class(child, meaning)
      any_class_can_be_continued(child, meaning, next)
      parts_make_a_shortest(history_from(child, meaning, next), child, meaning, class)
    }
  }
}

// Finds one of the classes below `end` that isn't this class, if there is one.
spec fn other_than(classes: BitSet, class: Class, end: Size) -> Class {
  claim every other in 0..end {
    if classes.has(other) and other != class { classes.has(result) and result != class }
  }

  if end == 0 { return 0 }
  if classes.has(end - 1) and end - 1 != class {
    end - 1
  } else {
    other_than(classes, class, end - 1)
  }
}

// Finds one of the classes below `end` that isn't among the best, if there is one.
spec fn outside(classes: BitSet, best: BitSet, end: Size) -> Class {
  claim every other in 0..end {
    if classes.has(other) and not best.has(other) { classes.has(result) and not best.has(result) }
  }

  if end == 0 { return 0 }
  if classes.has(end - 1) and not best.has(end - 1) {
    end - 1
  } else {
    outside(classes, best, end - 1)
  }
}

spec fn Visit.parent_for(self, meaning: Meaning, class: Class) -> Class {
  if @above.has(class) and @fit.near.has(class) { return class }
  outside(@above, @fit.best, meaning.class_count)
}

proof fn what_is_possible_may_be_taken(visit: Visit, meaning: Meaning, class: Class) {
  require visit.is_right(meaning), visit.branch.possible.has(class)

  spec parent = visit.parent_for(meaning, class)
  claim visit.above.has(parent) and may_take(visit.tree, meaning, parent, class)

  has_a_best_class(visit.tree, meaning)
}

spec fn Visit.rival(self, meaning: Meaning, steps: [Int]) -> Rival {
  decreases steps.size

  if steps.first() is some(at) {
    below = @child(at).rival(meaning, steps[1..])
    others = history_from(@tree, meaning, below.parent).children
    children = if 0 <= at < others.size { others.with_item_at(at, below.history) } else { others }
    return Rival {
      parent: @parent_for(meaning, below.parent),
      history: History { class: below.parent, children },
    }
  }

  if is_only(@above, @inherited) {
    class = other_than(@branch.possible, @branch.class, meaning.class_count)
    return Rival {
      parent: @parent_for(meaning, class),
      history: history_from(@tree, meaning, class),
    }
  }

  parent = other_than(@above, @inherited, meaning.class_count)
  Rival { parent, history: history_from(@tree, meaning, next_class(@tree, meaning, parent)) }
}

proof fn an_uncertain_line_has_a_rival(visit: Visit, meaning: Meaning, steps: [Int]) {
  require visit.is_right(meaning)
  require branch_at(visit.branch, steps) is some(found) and not found.is_certain

  spec rival = visit.rival(meaning, steps)
  claim visit.above.has(rival.parent)
  claim is_shortest_under(rival.history, visit.tree, meaning, rival.parent)
  claim line_at(rival.history, rival.parent, steps) != visit.line(steps)

  decreases steps.size

  has_a_best_class(visit.tree, meaning)
  if steps.first() is some(at) {
    children_are_right(visit, meaning, at)
    an_uncertain_line_has_a_rival(visit.child(at), meaning, steps[1..])
    what_is_possible_may_be_taken(visit, meaning, rival.history.class)
  } else if is_only(visit.above, visit.inherited) {
    what_may_be_taken_is_possible(visit, meaning, visit.inherited, visit.branch.class)
    what_is_possible_may_be_taken(visit, meaning, rival.history.class)
  }

  any_class_can_be_continued(visit.tree, meaning, rival.history.class)
  parts_make_a_shortest(rival.history, visit.tree, meaning, rival.parent)
}

proof fn mark_is_true(top: Visit, meaning: Meaning, steps: [Int]) {
  require top.is_right(meaning), identical(top.above, top.fit.best)
  claim if branch_at(top.branch, steps) is some(branch) {
    branch.is_certain == is_in_every_shortest(top.branch, top.tree, meaning, steps)
  }

  has_a_best_class(top.tree, meaning)
  if branch_at(top.branch, steps) is some(branch) {
    if branch.is_certain {
      prove every other: History {
        if is_shortest(other, top.tree, meaning) {
          line_at(other, other.class, steps) == top.line(steps)
        }
      } by {
        none_is_cheaper(other, top.tree, meaning, other.class)
        a_certain_line_is_shared(top, meaning, steps, other, other.class)
      }
    } else {
      an_uncertain_line_has_a_rival(top, meaning, steps)
      spec rival = top.rival(meaning, steps)
      a_shortest_has_shortest_parts(rival.history, top.tree, meaning, rival.parent)

      // The rival inherits one of the root's best classes, so it keeps that, and is a shortest
      // history.
      prove rival.history.class == rival.parent and is_shortest(rival.history, top.tree, meaning)
    }
  }
}

proof fn marks_are_true(root: Branch, fit: Fit, tree: Tree, meaning: Meaning, inherited: Class) {
  spec top = Visit { branch: root, fit, tree, inherited, above: fit.best }

  require top.is_right(meaning)

  claim has_true_marks(root, tree, meaning)

  prove every place: Place {
    if branch_at(root, place.steps) is some(branch) {
      branch.is_certain == is_in_every_shortest(root, tree, meaning, place.steps)
    }
  } by {
    mark_is_true(top, meaning, place.steps)
  }
}
