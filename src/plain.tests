// The search in its plainest form, for the other tests to compare with. It makes every possible
// tree, scores it from scratch, and settles ties in the order that a seed's result depends on.
import random { Rng }
import ./groups { GroupId, Groups }
import ./parsimony
import ./topology { End, Topology }
import ./wordlist { Language, Meaning }

pub fn starting_tree(meanings: [Meaning], fixed: Groups, edit rng: Rng) -> Topology {
  var order = List.filled_by(fixed.of_language.size, language => Language(language))
  rng.shuffle(edit order)

  var tree: Topology? = none
  for group in 0..=fixed.largest_first.size {
    members = order.filter(language => fixed.of_language[language].has(group))
    founder = members[0]
    for language in members[1..] {
      if smallest_founded_group(language, order, fixed) != group { continue }
      tree = match tree {
        none => Topology(order.size, founder, language)
        some(before) => with_language(before, meanings, language, founder, group)
      }
    }
  }

  tree else panic("there are at least two languages")
}

// Returns the best of the trees that are one move away, if it's shorter than this one.
pub fn after_round(tree: Topology, meanings: [Meaning]) -> Topology? {
  var trees: List<Topology> = [tree]
  for fork in tree.language_count..tree.end_count() {
    (left, right) = tree.children(fork)
    group = tree.group_at(fork)
    for target in places_inside(tree, right, group) + places_inside(tree, left, group) {
      var moved = copy tree
      moved.move(tree.across(fork), target)
      trees.push(moved)
    }
  }

  best = first_shortest(trees, meanings, 0)
  if best == tree { none } else { best }
}

pub fn from_random_start(meanings: [Meaning], fixed: Groups, edit rng: Rng) -> Topology {
  var tree = starting_tree(meanings, fixed, edit rng)
  while after_round(tree, meanings) is some(shorter) { tree = shorter }
  tree
}

// The language's smallest group that has a member earlier in the order.
fn smallest_founded_group(language: Language, order: [Language], fixed: Groups) -> GroupId? {
  earlier = order[..order.find(language) else panic("the order has every language")]
  fixed.of_language[language].last_where(
    group => earlier.any(other => fixed.of_language[other].has(group))
  )
}

fn with_language(
  tree: Topology,
  meanings: [Meaning],
  language: Language,
  founder: Language,
  group: GroupId,
) -> Topology {
  var targets: List<End> = [founder]
  targets.append(places_inside(tree, tree.across(founder), group))
  trees = targets.map(target => {
    var grown = copy tree
    grown.add(language, target, group)
    grown
  })

  first_shortest(trees, meanings, founder)
}

// Returns the branches that can be reached through the group's own forks, each before those below
// it, and left before right.
fn places_inside(tree: Topology, end: End, group: GroupId) -> List<End> {
  var places = List<End>()
  if tree.is_language(end) or tree.group_at(end) != group { return places }
  (left, right) = tree.children(end)
  for child in [left, right] {
    places.push(child)
    places.append(places_inside(tree, child, group))
  }

  places
}

fn first_shortest(trees: [Topology], meanings: [Meaning], root: End) -> Topology {
  trees.min_by(tree => parsimony.score(tree.rooted_at(root), meanings)) else panic("there's a tree")
}
