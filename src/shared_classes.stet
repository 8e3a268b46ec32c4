// Why a table can be packed without the classes that only one language has. Nothing here is ever
// run. It ends in a proof that Fitch's rule on the rest gives the scorer's exact minimum.
import ./classes { Classes, has, is_known, joined, meet, need_a_change, shared_class, some_class }
import ./fitch { first_class }
import ./packed { length, root_set }
import ./parsimony { cell_of, cost, family_class, family_cost, minimum, root_class }
import ./tree { Tree, has_each_once }
import ./wordlist { Class, Meaning }

pub spec fn classes_of(meaning: Meaning, language: Int) -> [Class] {
  cell_of(meaning, language) else []
}

// How many times these languages have the class.
pub spec fn uses(meaning: Meaning, languages: [Int], class: Int) -> Int {
  claim result >= 0

  languages.sum(language => classes_of(meaning, language).count(word => word == class))
}

pub spec fn everyone(meaning: Meaning) -> [Int] { range_list(0, meaning.cell_indexes.size) }

pub spec fn is_shared(meaning: Meaning, class: Int) -> Bool {
  opaque

  0 <= class < meaning.class_count and uses(meaning, everyone(meaning), class) >= 2
}

// How many of the classes before this one are shared.
pub spec fn shared_before(meaning: Meaning, class: Int) -> Int {
  decreases class
  claim result >= 0
  claim every earlier in 0..class {
    shared_before(meaning, earlier) + Int(is_shared(meaning, earlier)) <= result
  }

  if class <= 0 {
    0
  } else {
    shared_before(meaning, class - 1) + Int(is_shared(meaning, class - 1))
  }
}

pub spec fn shared_count(meaning: Meaning) -> Int { shared_before(meaning, meaning.class_count) }

// The bit that a shared class is packed as.
pub spec fn bit_for(meaning: Meaning, class: Int) -> Int {
  first_class + shared_before(meaning, class)
}

pub spec fn has_bit_for(meaning: Meaning, words: [Class], bit: Int) -> Bool {
  any word in words { is_shared(meaning, word) and bit_for(meaning, word) == bit }
}

// The language's word is known, and is all its own.
pub spec fn is_loner(meaning: Meaning, language: Int) -> Bool {
  words = classes_of(meaning, language)
  not words.is_empty() and every word in words { not is_shared(meaning, word) }
}

pub spec fn loners(meaning: Meaning, languages: [Int]) -> Int {
  languages.sum(language => Int(is_loner(meaning, language)))
}

pub spec fn unavoidable(meaning: Meaning) -> Int {
  count = loners(meaning, everyone(meaning))
  count - Int(count > 0 and shared_count(meaning) == 0)
}

// Each language's set has the bits for its shared classes, and no others.
pub spec fn stand_for(words: [Classes], meaning: Meaning) -> Bool {
  words.size == meaning.cell_indexes.size
    and every language, set in words { stands_for(set, meaning, classes_of(meaning, language)) }
}

pub spec fn stands_for(set: Classes, meaning: Meaning, cell: [Class]) -> Bool {
  (every bit in 0..16 * set.size {
    if has(set, bit) { has_bit_for(meaning, cell, bit) }
  })
    and every word in cell {
      if is_shared(meaning, word) { has(set, bit_for(meaning, word)) }
    }
}

// The tree is one that a search could make for the meaning's table.
pub spec fn is_tree_for(tree: Tree, meaning: Meaning) -> Bool {
  tree.is_binary()
    and has_each_once(tree.leaves(), meaning.cell_indexes.size)
    and meaning.is_complete(meaning.cell_indexes.size)
}

pub proof fn packing_keeps_the_minimum(tree: Tree, meaning: Meaning, words: [Classes]) {
  require is_tree_for(tree, meaning), stand_for(words, meaning)
  claim minimum(tree, meaning) == length(tree, words) + unavoidable(meaning)

  counts_everyone(tree, meaning)
  costs_follow_the_sets(tree, meaning, words)
  spec set = root_set(tree, words)
  spec best = root_class(tree, meaning)
  prove has_cost(tree, meaning, words, best)
  if is_known(set) {
    spec class = class_for(meaning, some_class(set))
    prove is_shared(meaning, class) and has_cost(tree, meaning, words, class)
    prove shared_count(meaning) > 0
  } else {
    prove every class in 0..meaning.class_count { not is_shared(meaning, class) }
    none_are_shared(meaning, meaning.class_count)
    if everyone(meaning).first_where(language => is_loner(meaning, language)) is some(language) {
      spec class = classes_of(meaning, language)[0]
      prove classes_of(meaning, language).count(word => word == class) > 0
      prove uses(meaning, everyone(meaning), class) > 0 and loners(meaning, everyone(meaning)) > 0
      prove has_cost(tree, meaning, words, class)
    } else {
      prove every language in everyone(meaning) { classes_of(meaning, language).is_empty() }
      prove uses(meaning, everyone(meaning), best) == 0 and loners(meaning, everyone(meaning)) == 0
    }
  }
}

// Such a meaning costs the same on every tree, so it needs no lane.
pub proof fn one_shared_class_costs_nothing(tree: Tree, meaning: Meaning) {
  require is_tree_for(tree, meaning), shared_count(meaning) < 2
  claim minimum(tree, meaning) == unavoidable(meaning)

  spec words = everyone(meaning)
    .map(language => only_bit(has_bit_for(meaning, classes_of(meaning, language), first_class)))

  packing_keeps_the_minimum(tree, meaning, words)
  one_bit_needs_no_change(tree, words)
}

spec fn only_bit(is_set: Bool) -> Classes {
  opaque

  claim has_one_bit(result) and has(result, first_class) == is_set

  if is_set { [2] } else { [] }
}

spec fn has_one_bit(set: Classes) -> Bool {
  every bit in 0..16 * set.size {
    if has(set, bit) { bit == first_class }
  }
}

proof fn one_bit_needs_no_change(tree: Tree, words: [Classes]) {
  require every set in words { has_one_bit(set) }
  claim length(tree, words) == 0 and has_one_bit(root_set(tree, words))

  if tree is :family([left, right]) {
    one_bit_needs_no_change(left, words)
    one_bit_needs_no_change(right, words)
    spec (one, other) = (root_set(left, words), root_set(right, words))
    prove every bit in 0..16 * joined(one, other).size {
      if has(joined(one, other), bit) { bit == first_class }
    } by {
      classes.class_in_parent(one, other, bit)
    }

    prove if is_known(one) and is_known(other) {
      some_class(one) == first_class and some_class(other) == first_class
    }
  }
}

proof fn none_are_shared(meaning: Meaning, end: Int) {
  require every class in 0..end { not is_shared(meaning, class) }
  claim shared_before(meaning, end) == 0
}

spec fn languages_in(tree: Tree) -> [Int] { tree.leaves().map(language => Int(language)) }

proof fn counts_everyone(tree: Tree, meaning: Meaning) {
  require has_each_once(tree.leaves(), meaning.cell_indexes.size)
  claim loners(meaning, languages_in(tree)) == loners(meaning, everyone(meaning))
  claim every class in 0..=meaning.class_count {
    uses(meaning, languages_in(tree), class) == uses(meaning, everyone(meaning), class)
  }

  claim every language in languages_in(tree) { 0 <= language < meaning.cell_indexes.size }

  prove every language in languages_in(tree) + everyone(meaning) {
    languages_in(tree).count_of(language) == everyone(meaning).count_of(language)
  } by {
    counts_as_ints(tree.leaves(), language)
    counts_in_a_range(meaning.cell_indexes.size, language)
  }

  prove is_permutation(languages_in(tree), everyone(meaning))
}

proof fn counts_as_ints(languages: [Size], language: Size) {
  claim languages.map(each => Int(each)).count_of(language) == languages.count_of(language)
}

proof fn counts_in_a_range(end: Int, number: Int) {
  claim range_list(0, end).count_of(number) == Int(0 <= number < end)
}

// The shared class that a bit stands for.
spec fn class_for(meaning: Meaning, bit: Int) -> Int {
  opaque

  claim every class in 0..meaning.class_count {
    if is_shared(meaning, class) and bit_for(meaning, class) == bit { result == class }
  }

  range_list(0, meaning.class_count)
      .find_where(class => is_shared(meaning, class) and bit_for(meaning, class) == bit)
    else -1
}

spec fn has_only_shared(set: Classes, meaning: Meaning) -> Bool {
  every bit in 0..16 * set.size {
    if has(set, bit) {
      is_shared(meaning, class_for(meaning, bit))
        and bit_for(meaning, class_for(meaning, bit)) == bit
    }
  }
}

// What the tree costs under a parent of this class. Each loner costs one change, except that a tree
// with no shared word can keep one loner's.
spec fn has_cost(tree: Tree, meaning: Meaning, words: [Classes], class: Int) -> Bool {
  set = root_set(tree, words)
  least = length(tree, words) + loners(meaning, languages_in(tree))
  is_used = uses(meaning, languages_in(tree), class) > 0
  if not is_known(set) {
    cost(tree, meaning, class) == least - Int(is_used)
      and not (is_used and is_shared(meaning, class))
  } else if is_used and not is_shared(meaning, class) {
    cost(tree, meaning, class) >= least
  } else {
    cost(tree, meaning, class)
      == least + Int(not (is_shared(meaning, class) and has(set, bit_for(meaning, class))))
  }
}

spec fn has_costs(tree: Tree, meaning: Meaning, words: [Classes]) -> Bool {
  has_only_shared(root_set(tree, words), meaning)
    and every class in 0..=meaning.class_count { has_cost(tree, meaning, words, class) }
}

// No class that isn't shared is used twice.
spec fn fits(tree: Tree, meaning: Meaning) -> Bool {
  every class in 0..=meaning.class_count {
    is_shared(meaning, class) or uses(meaning, languages_in(tree), class) <= 1
  }
}

proof fn costs_follow_the_sets(tree: Tree, meaning: Meaning, words: [Classes]) {
  require tree.is_binary(),
    meaning.is_complete(words.size),
    stand_for(words, meaning),
    fits(tree, meaning)
  require every language in tree.leaves() { language < words.size }
  claim has_costs(tree, meaning, words)

  match tree {
    :language(language) => cost_of_a_language(tree, language, meaning, words)
    :family([left, right]) => {
      counts_add_up(tree, left, right, meaning)
      costs_follow_the_sets(left, meaning, words)
      costs_follow_the_sets(right, meaning, words)
      cost_of_a_pair(tree, left, right, meaning, words)
    }
    :family(_) => {}
  }
}

proof fn counts_add_up(tree: Tree, left: Tree, right: Tree, meaning: Meaning) {
  require tree == :family([left, right])
  claim tree.leaves() == left.leaves() + right.leaves()
  claim loners(meaning, languages_in(tree))
    == loners(meaning, languages_in(left)) + loners(meaning, languages_in(right))
  claim every class in 0..=meaning.class_count {
    uses(meaning, languages_in(tree), class)
      == uses(meaning, languages_in(left), class) + uses(meaning, languages_in(right), class)
  }
}

proof fn cost_of_a_language(tree: Tree, language: Size, meaning: Meaning, words: [Classes]) {
  require tree == :language(language),
    language < words.size,
    meaning.is_complete(words.size),
    stand_for(words, meaning)
  claim has_costs(tree, meaning, words)

  spec (set, cell) = (words[language], classes_of(meaning, language))
  prove every class in 0..=meaning.class_count { has_cost(tree, meaning, words, class) } by {
    prove (uses(meaning, languages_in(tree), class) > 0) == any word in cell { word == class }
    prove if is_shared(meaning, class) { class_for(meaning, bit_for(meaning, class)) == class }
    prove if is_shared(meaning, class) {
      has(set, bit_for(meaning, class)) == any word in cell { word == class }
    }

    prove if is_known(set) { has_bit_for(meaning, cell, some_class(set)) }
    prove every word in cell {
      if is_shared(meaning, word) { is_known(set) }
    } by {
      classes.class_in_parent(set, set, bit_for(meaning, word))
    }

    prove loners(meaning, languages_in(tree)) == Int(not cell.is_empty() and not is_known(set))
  }
}

proof fn cost_of_a_pair(tree: Tree, left: Tree, right: Tree, meaning: Meaning, words: [Classes]) {
  require tree == :family([left, right]),
    fits(tree, meaning),
    has_costs(left, meaning, words),
    has_costs(right, meaning, words)
  claim has_costs(tree, meaning, words)

  spec (one, other) = (root_set(left, words), root_set(right, words))
  spec set = joined(one, other)
  prove has_only_shared(set, meaning) by {
    prove every bit in 0..16 * set.size {
      if has(set, bit) { has(one, bit) or has(other, bit) }
    } by {
      classes.class_in_parent(one, other, bit)
    }
  }

  spec best = family_class([left, right], meaning, meaning.class_count)
  cost_before_a_change(tree, left, right, meaning, words, best)
  if is_known(set) {
    cost_before_a_change(tree, left, right, meaning, words, class_for(meaning, some_class(set)))
  }

  prove every class in 0..=meaning.class_count { has_cost(tree, meaning, words, class) } by {
    cost_before_a_change(tree, left, right, meaning, words, class)
  }
}

// The same for a fork that has the class itself.
proof fn cost_before_a_change(
  tree: Tree,
  left: Tree,
  right: Tree,
  meaning: Meaning,
  words: [Classes],
  class: Int,
) {
  require tree == :family([left, right]), fits(tree, meaning), 0 <= class <= meaning.class_count
  require has_cost(left, meaning, words, class), has_cost(right, meaning, words, class)

  spec set = root_set(tree, words)
  spec least = length(tree, words) + loners(meaning, languages_in(tree))
  spec is_used = uses(meaning, languages_in(tree), class) > 0
  spec total = family_cost([left, right], meaning, class)
  claim if not is_known(set) {
    total == least - Int(is_used) and not (is_used and is_shared(meaning, class))
  } else if is_shared(meaning, class) and has(set, bit_for(meaning, class)) {
    total == least
  } else {
    total >= least + Int(is_shared(meaning, class) or not is_used)
  }

  counts_add_up(tree, left, right, meaning)
  classes.class_in_parent(root_set(left, words), root_set(right, words), bit_for(meaning, class))
  classes.parent_is_known(root_set(left, words), root_set(right, words))
}
