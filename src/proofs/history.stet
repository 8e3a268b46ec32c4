// Why the sets of classes describe the shortest histories.
part of history

// The fewest changes below the top of a tree, if that has this class. A language can't have
// another's word, so that costs more than changing to its own.
spec fn cost_below(tree: Tree, meaning: Meaning, class: Int) -> Int {
  match tree {
    :language(language) => if may_have(meaning, language, class) { 0 } else { 2 }
    :family(children) => family_cost(children, meaning, class)
  }
}

spec fn is_word(meaning: Meaning, class: Int) -> Bool { 0 <= class < meaning.class_count }

spec fn best_class(tree: Tree, meaning: Meaning) -> Int {
  match tree {
    :language(language) => if parsimony.cell_of(meaning, language) is some([class, ..]) {
      class
    } else {
      0
    }
    :family(children) => parsimony.family_class(children, meaning, meaning.class_count - 1)
  }
}

// The score allows one more class, for a word that no language has kept.
proof fn a_lost_word_saves_nothing(tree: Tree, meaning: Meaning, class: Int) {
  require is_in_table(tree, meaning)
  claim cost(tree, meaning, class) <= cost(tree, meaning, meaning.class_count)

  if tree is :family(children) {
    prove every child in children {
      cost(child, meaning, class) <= cost(child, meaning, meaning.class_count)
    } by {
      a_lost_word_saves_nothing(child, meaning, class)
    }
  }
}

proof fn has_a_best_class(tree: Tree, meaning: Meaning) {
  require is_in_table(tree, meaning), meaning.class_count > 0
  claim is_word(meaning, best_class(tree, meaning))
  claim cost_below(tree, meaning, best_class(tree, meaning)) == minimum(tree, meaning)
  claim every class in 0..meaning.class_count {
    cost_below(tree, meaning, class) >= minimum(tree, meaning)
      and cost(tree, meaning, class)
        == min(cost_below(tree, meaning, class), minimum(tree, meaning) + 1)
  }

  spec best = best_class(tree, meaning)
  if tree is :family(children) {
    prove every child in children {
      cost(child, meaning, best) <= cost(child, meaning, meaning.class_count)
    } by {
      a_lost_word_saves_nothing(child, meaning, best)
    }
  }

  prove cost(tree, meaning, best) == minimum(tree, meaning)
}

spec fn is_fit(fit: Fit, tree: Tree, meaning: Meaning) -> Bool {
  has_sets_of(fit, tree, meaning) and match tree {
    :language(_) => fit.children.is_empty()
    :family(children) => fit.children.size == children.size
      and every i in 0..children.size { is_fit(fit.children[i], children[i], meaning) }
  }
}

spec fn has_sets_of(fit: Fit, tree: Tree, meaning: Meaning) -> Bool {
  (every class: Int {
    fit.best.has(class)
      == (is_word(meaning, class) and cost_below(tree, meaning, class) == minimum(tree, meaning))
  })
    and every class: Int {
      fit.near.has(class)
        == (is_word(meaning, class)
          and cost_below(tree, meaning, class) <= minimum(tree, meaning) + 1)
    }
}

spec fn misses_of(children: [Fit], class: Int) -> Int {
  children.count(child => not child.best.has(class))
}

spec fn has_at_most(classes: BitSet, children: [Fit], class_count: Int, limit: Int) -> Bool {
  every class: Int {
    classes.has(class) == (0 <= class < class_count and misses_of(children, class) <= limit)
  }
}

// `best` has the classes with the fewest misses, and `near` those with at most one more.
spec fn are_ranked(best: BitSet, near: BitSet, children: [Fit], class_count: Int) -> Bool {
  best.first_from(0) is some(top)
    and (every class in 0..class_count { misses_of(children, top) <= misses_of(children, class) })
    and has_at_most(best, children, class_count, misses_of(children, top))
    and has_at_most(near, children, class_count, misses_of(children, top) + 1)
}

proof fn cost_counts_misses(fits: [Fit], children: [Tree], meaning: Meaning, class: Int) {
  require fits.size == children.size, is_word(meaning, class)
  require every i in 0..children.size {
    is_in_table(children[i], meaning) and has_sets_of(fits[i], children[i], meaning)
  }

  claim family_cost(children, meaning, class)
    == children.sum(child => minimum(child, meaning)) + misses_of(fits, class)

  if children.size > 0 {
    last = children.size - 1
    cost_counts_misses(fits[..last], children[..last], meaning, class)
    has_a_best_class(children[last], meaning)
  }
}

proof fn family_fits(fit: Fit, tree: Tree, meaning: Meaning) {
  require is_in_table(tree, meaning), meaning.class_count > 0
  require tree is :family(children)
    and fit.children.size == children.size
    and every i in 0..children.size { is_fit(fit.children[i], children[i], meaning) }
  require are_ranked(fit.best, fit.near, fit.children, meaning.class_count)
  claim is_fit(fit, tree, meaning)

  has_a_best_class(tree, meaning)
  if tree is :family(children) {
    spec base = children.sum(child => minimum(child, meaning))
    prove every class in 0..meaning.class_count {
      cost_below(tree, meaning, class) == base + misses_of(fit.children, class)
    } by {
      cost_counts_misses(fit.children, children, meaning, class)
    }
  }
}

// Each branch keeps a class that's near, or else takes one of the best.
spec fn follows(branch: Branch, fit: Fit, inherited: Int) -> Bool {
  (if fit.near.has(inherited) { branch.class == inherited } else { fit.best.has(branch.class) })
    and branch.children.size == fit.children.size
    and every i in 0..branch.children.size {
      follows(branch.children[i], fit.children[i], branch.class)
    }
}

// Some shortest history has this class at the top of the tree, if it has `inherited` above that.
spec fn may_take(tree: Tree, meaning: Meaning, inherited: Int, class: Int) -> Bool {
  is_word(meaning, class)
    and cost_below(tree, meaning, class) + Int(class != inherited) == cost(tree, meaning, inherited)
}

spec fn is_shortest_under(history: History, tree: Tree, meaning: Meaning, inherited: Int) -> Bool {
  is_history(history, tree, meaning)
    and changes(history) + Int(history.class != inherited) == cost(tree, meaning, inherited)
}

spec fn has_shortest_parts(history: History, tree: Tree, meaning: Meaning) -> Bool {
  match tree {
    :language(_) => history.children.is_empty()
    :family(children) => history.children.size == children.size and every i in 0..children.size {
      is_shortest_under(history.children[i], children[i], meaning, history.class)
    }
  }
}

proof fn parts_make_a_shortest(history: History, tree: Tree, meaning: Meaning, inherited: Int) {
  require may_take(tree, meaning, inherited, history.class),
    has_shortest_parts(history, tree, meaning)
  claim is_shortest_under(history, tree, meaning, inherited)

  if tree is :family(children) {
    prove changes(history) == family_cost(children, meaning, history.class)
  }
}

proof fn chosen_is_shortest(
  branch: Branch,
  fit: Fit,
  tree: Tree,
  meaning: Meaning,
  inherited: Int,
) {
  require is_in_table(tree, meaning), is_word(meaning, inherited)
  require is_fit(fit, tree, meaning), follows(branch, fit, inherited)
  claim is_shortest_under(branch.history(), tree, meaning, inherited)

  has_a_best_class(tree, meaning)
  if tree is :family(children) {
    prove every i in 0..children.size {
      is_shortest_under(branch.children[i].history(), children[i], meaning, branch.class)
    } by {
      chosen_is_shortest(branch.children[i], fit.children[i], children[i], meaning, branch.class)
    }
  }

  parts_make_a_shortest(branch.history(), tree, meaning, inherited)
}
