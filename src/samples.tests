// Random tables and trees for the other tests.
import random { Rng }
import ./audit
import ./groups { Groups }
import ./packing { Patterns }
import ./scored_tree { ScoredTree }
import ./subtrees { Subtrees }
import ./topology { End, Topology }
import ./tree { Tree }
import ./wordlist { Cell, Class, Language, Meaning, Wordlist }

// Takes a cell for each language.
pub fn meaning_of(class_count: Size, take cells: List<Cell>) -> Meaning {
  cell_indexes = List.filled_by(cells.size, language => u32(language))
  labels = List.filled_by(class_count, class => "w{class}")
  Meaning { heading: "meaning", labels, class_count, cells, cell_indexes }
}

// Some words are unknown and some languages have two, and meanings differ in their number of
// classes.
pub fn random_meanings(
  edit rng: Rng,
  language_count: Size,
  count: Size,
  max_classes: Size,
) -> List<Meaning> {
  List.filled_by(count, _ => {
    class_count = rng.between(1, max_classes)
    classes = List.filled_by(class_count, class => Size(class))
    unknown_share = rng.float().powi(4)
    cells = List.filled_by(language_count, _ => {
      word_count = if rng.chance(unknown_share) { 0 } else if rng.chance(0.15) { 2 } else { 1 }
      rng.sample(classes, word_count)
    })

    meaning_of(class_count, cells)
  })
}

pub fn random_tree(edit rng: Rng, language_count: Size, max_children: Size = 2) -> Tree {
  var trees = List.filled_by(language_count, language => Tree.language(language))
  while trees.size > 1 {
    rng.shuffle(edit trees)
    children = trees.split_off(trees.size - rng.between(2, min(max_children, trees.size)))
    trees.push(:family(children))
  }

  trees.remove(0)
}

// Returns the languages of each subtree, parents first.
pub fn subtrees_of(tree: Tree) -> List<List<Language>> {
  var found: List<List<Language>> = [tree.languages().sorted()]
  if tree is :family(children) { found.append(children.flat_map(child => subtrees_of(child))) }
  found
}

pub fn pack_unweighted(language_count: Size, meanings: [Meaning]) -> Subtrees {
  Patterns(language_count, meanings).pack(List.filled(meanings.size, 1))
}

pub fn random_topology(edit rng: Rng, language_count: Size) -> Topology {
  var topology = Topology(language_count, 0, 1)
  for language in 2..language_count { topology.add(language, rng.below(language)) }
  topology
}

pub fn scored(topology: Topology, meanings: [Meaning]) -> ScoredTree {
  ScoredTree(topology, pack_unweighted(topology.language_count, meanings))
}

pub fn packed_score(tree: ScoredTree) -> Int {
  audit.check(tree, Groups.empty(tree.topology.language_count)).score
}

// Returns every way to cut off a subtree and attach it somewhere else, as (subtree, target).
pub fn all_moves(topology: Topology) -> List<(End, End)> {
  var moves = List<(End, End)>()
  for fork in topology.language_count..topology.end_count() {
    (left, right) = topology.children(fork)
    for target in ends_inside(topology, left) + ends_inside(topology, right) {
      moves.push((topology.across(fork), target))
    }
  }

  moves
}

// Returns one end of each branch that's inside a subtree.
pub fn ends_inside(topology: Topology, end: End) -> List<End> {
  if topology.is_language(end) { return [] }
  (left, right) = topology.children(end)
  ends_inside(topology, left) + ends_inside(topology, right) + [left, right]
}

// Words that are handed down a random tree and sometimes replaced, so that they're confined to
// families as real ones are. A few are borrowed or unknown.
pub fn inherited_meanings(edit rng: Rng, tree: Tree, count: Size) -> List<Meaning> {
  language_count = tree.languages().size
  List.filled_by(count, _ => {
    var class_count: Size = 1, cells = List.filled(language_count, Cell())
    hand_down(edit rng, tree, 0, edit class_count, edit cells)
    meaning_of(class_count, cells)
  })
}

fn hand_down(
  edit rng: Rng,
  tree: Tree,
  inherited: Class,
  edit class_count: Size,
  edit cells: [Cell],
) {
  var class = inherited
  if rng.chance(0.15) {
    class = class_count
    class_count += 1
  } else if rng.chance(0.03) {
    class = rng.below(class_count)
  }

  match tree {
    :language(language) => if rng.chance(0.9) { cells[language].push(class) }
    :family(children) => for child in children {
      hand_down(edit rng, child, class, edit class_count, edit cells)
    }
  }
}

// Returns a table of either kind.
pub fn any_meanings(edit rng: Rng, language_count: Size, count: Size) -> List<Meaning> {
  if rng.chance(0.5) { return random_meanings(edit rng, language_count, count, 6) }
  tree = random_tree(edit rng, language_count)
  inherited_meanings(edit rng, tree, count)
}

// The languages are called L0, L1 and so on.
pub fn wordlist_of(language_count: Size, meanings: [Meaning]) -> Wordlist {
  var languages = Map<Text, Language>()
  for language in 0..language_count { languages.put("L{language}", language) }
  Wordlist { names: languages.keys(), languages, meanings }
}

// Fixes some subtrees of a random tree, which the words will seldom agree with. There may be none,
// or groups of one language or of all, or two with the same members.
pub fn random_groups(edit rng: Rng, language_count: Size) -> Groups {
  share = rng.float().powi(2) * 0.6
  var rows = List<Text>(), pending: List<Tree> = [random_tree(edit rng, language_count)]
  while pending.pop() is some(subtree) {
    members = subtree.languages().map(language => "L{language}").join(",")
    while rng.chance(share) { rows.push("G{rows.size},{members}") }
    if subtree is :family(children) { pending.extend(children) }
  }

  rng.shuffle(edit rows)
  groups.parse(rows.join("\n"), wordlist_of(language_count, []))
}
