import random
import ./samples { meaning_of, random_meanings, random_tree }

// Counts the changes in one history, in which each family takes its class from the next digit.
fn changes_in(tree: Tree, meaning: Meaning, parent: Int?, edit digits: Int) -> Int {
  match tree {
    :language(language) => {
      cell = meaning.cell(language)
      Int(not cell.is_empty() and cell.all(class => parent != class))
    }
    :family(children) => {
      class = digits % meaning.class_count
      digits /= meaning.class_count
      var total = Int(parent is some(inherited) and inherited != class)
      for child in children { total += changes_in(child, meaning, class, edit digits) }
      total
    }
  }
}

test "the score is the best of all the possible histories" (seed: u32) {
  var rng = random.new(seed)
  language_count = rng.between(2, 6)
  tree = random_tree(edit rng, language_count, max_children: 4)
  for meaning in random_meanings(edit rng, language_count, 3, 4) {
    counts = List.filled_by(meaning.class_count.pow(language_count - 1), history => {
      var digits: Int = history
      changes_in(tree, meaning, none, edit digits)
    })

    expect counts.min() == score(tree, [meaning])
  }
}

test "Fitch's rule agrees with the cost of every class" (seed: u32) {
  var rng = random.new(seed)
  language_count = rng.between(2, 30)
  tree = random_tree(edit rng, language_count)
  for meaning in random_meanings(edit rng, language_count, 3, 8) {
    expect fitch_rule(tree, meaning)?.changes == branch_costs(tree, meaning).min()
  }
}

// Gives each language a sister, whose number is higher by `offset`.
fn with_sisters(tree: Tree, offset: Size) -> Tree {
  match tree {
    :language(language) => :family([tree, :language(language + offset)])
    :family(children) => :family(children.map(child => with_sisters(child, offset)))
  }
}

test "languages with no known words leave the score as it was" (seed: u32) {
  var rng = random.new(seed)
  tree = random_tree(edit rng, 7, max_children: 3)
  var meanings = random_meanings(edit rng, 7, 5, 4)
  before = score(tree, meanings)
  for edit meaning in meanings {
    meaning = meaning_of(meaning.class_count, meaning.cells + List.filled(7, []))
  }

  expect score(with_sisters(tree, 7), meanings) == before
}

test "a meaning with no known words costs nothing" {
  expect score(:family([:language(0), :language(1)]), [meaning_of(0, [[], []])]) == 0
}
