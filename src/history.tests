import random
import ./parsimony
import ./samples { any_meanings, meaning_of, random_meanings, random_tree }
import ./wordlist { Language }

// An ancestor or a language. The plain model lists these with each parent before its children.
type Node { parent: Size?, language: Language? }

fn add_nodes(edit nodes: List<Node>, tree: Tree, parent: Size?) {
  at = nodes.size
  match tree {
    :language(language) => nodes.push(Node { parent, language })
    :family(children) => {
      nodes.push(Node { parent, language: none })
      for child in children { add_nodes(edit nodes, child, at) }
    }
  }
}

fn nodes_of(tree: Tree) -> List<Node> {
  var nodes = List<Node>()
  add_nodes(edit nodes, tree, none)
  nodes
}

fn may_take(node: Node, meaning: Meaning, class: Class) -> Bool {
  language = node.language else return true
  meaning.cell(language).is_empty() or meaning.cell(language).has(class)
}

fn length_of(history: [Class], nodes: [Node]) -> Int {
  var length = 0
  for at, node in nodes {
    length += Int(node.parent is some(up) and history[up] != history[at])
  }

  length
}

// Tries every way to give each node one of the column's words.
fn shortest_histories(nodes: [Node], meaning: Meaning) -> List<List<Class>> {
  classes = List.filled_by(meaning.class_count, class => Size(class))
  var histories: List<List<Class>> = [[]]
  for node in nodes {
    allowed = classes.filter(class => may_take(node, meaning, class))
    histories = histories.flat_map(history => allowed.map(class => history + [class]))
  }

  fewest = histories.map(history => length_of(history, nodes)).min()
  histories.filter(history => length_of(history, nodes) == fewest)
}

// Each node keeps its parent's word if a history that's left does, and otherwise takes the first.
fn plain_choice(nodes: [Node], shortest: [List<Class>]) -> List<Class> {
  var left = copy shortest
  for at, node in nodes {
    allowed = left.map(history => history[at])
    class = if node.parent is some(up) and allowed.has(left[0][up]) {
      left[0][up]
    } else {
      allowed.sorted()[0]
    }

    left.retain(history => history[at] == class)
  }

  left[0]
}

// In the same order as the nodes.
fn all_branches(branch: Branch) -> List<Branch> {
  [branch] + branch.children.flat_map(child => all_branches(child))
}

fn branches_of(tree: Tree, meaning: Meaning) -> List<Branch> {
  all_branches(choose(tree, meaning) else panic("the meaning has a word"))
}

test "the history is the one that's chosen from a list of all the shortest" (seed: u32) {
  var rng = random.new(seed)
  language_count = rng.between(2, 6)
  tree = random_tree(edit rng, language_count, max_children: rng.between(2, 5))
  nodes = nodes_of(tree)
  for meaning in random_meanings(edit rng, language_count, 4, 3) {
    shortest = shortest_histories(nodes, meaning)
    branches = branches_of(tree, meaning)
    expect branches.map(branch => branch.class) == plain_choice(nodes, shortest)
  }
}

test "a branch is certain just when all the shortest histories agree on both its ends" (seed: u32) {
  var rng = random.new(seed)
  language_count = rng.between(2, 6)
  tree = random_tree(edit rng, language_count, max_children: rng.between(2, 5))
  nodes = nodes_of(tree)
  for meaning in random_meanings(edit rng, language_count, 4, 3) {
    shortest = shortest_histories(nodes, meaning)
    for at, branch in branches_of(tree, meaning) {
      ends = shortest.map(history => (nodes[at].parent.map(up => history[up]), history[at]))
      expect branch.is_certain == ends.all(pair => pair == ends[0])
    }
  }
}

test "a large history ends in the known words, and is as long as the score" (seed: u32) {
  var rng = random.new(seed)
  language_count = rng.between(2, 60)
  tree = random_tree(edit rng, language_count, max_children: rng.between(2, 8))
  nodes = nodes_of(tree)
  meanings = any_meanings(edit rng, language_count, 2)
  for meaning in meanings + random_meanings(edit rng, language_count, 1, 200) {
    history = branches_of(tree, meaning).map(branch => branch.class)
    for at, node in nodes { expect may_take(node, meaning, history[at]) }
    expect length_of(history, nodes) == parsimony.score(tree, [meaning])
  }
}

test "a meaning that nobody knows has no history" {
  expect choose(:family([:language(0), :language(1)]), meaning_of(0, [[], []])) is none
}
