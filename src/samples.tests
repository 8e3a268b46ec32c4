// Random tables and trees for the other tests.
import random { Rng }
import ./packing { Packed, Patterns }
import ./topology { End, Topology }
import ./tree { Tree }
import ./wordlist { Meaning }

// Some words are unknown and some languages have two, and meanings differ in their number of
// classes.
pub fn random_meanings(
  edit rng: Rng,
  language_count: Size,
  count: Size,
  max_classes: Size,
) -> List<Meaning> {
  List.filled_by(count, _ => {
    class_count = rng.between(1, max_classes)
    classes = List.filled_by(class_count, class => Size(class))
    unknown_share = rng.float().powi(4)
    cells = List.filled_by(language_count, _ => {
      word_count = if rng.chance(unknown_share) { 0 } else if rng.chance(0.15) { 2 } else { 1 }
      rng.sample(classes, word_count)
    })

    Meaning { class_count, cells }
  })
}

pub fn random_tree(edit rng: Rng, language_count: Size, max_children: Size = 2) -> Tree {
  var trees = List.filled_by(language_count, language => Tree.language(language))
  while trees.size > 1 {
    rng.shuffle(edit trees)
    children = trees.split_off(trees.size - rng.between(2, min(max_children, trees.size)))
    trees.push(:family(children))
  }

  trees.remove(0)
}

pub fn pack_unweighted(language_count: Size, meanings: [Meaning]) -> Packed {
  Patterns(language_count, meanings).pack(List.filled(meanings.size, 1))
}

// Returns every way to cut off a subtree and attach it somewhere else, as (subtree, target).
pub fn all_moves(topology: Topology) -> List<(End, End)> {
  var moves = List<(End, End)>()
  for fork in topology.language_count..topology.end_count() {
    (left, right) = topology.children(fork)
    for target in ends_inside(topology, left) + ends_inside(topology, right) {
      moves.push((topology.across(fork), target))
    }
  }

  moves
}

// Returns one end of each branch that's inside a subtree.
pub fn ends_inside(topology: Topology, end: End) -> List<End> {
  if topology.is_language(end) { return [] }
  (left, right) = topology.children(end)
  ends_inside(topology, left) + ends_inside(topology, right) + [left, right]
}
