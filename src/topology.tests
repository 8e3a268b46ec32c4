import random
import ./labeled { as_printed }
import ./samples { all_moves, random_topology }

fn shape(tree: Tree) -> Text {
  match tree {
    :language(language) => "{language}"
    :family(children) => "({children.map(child => shape(child)).join(" ")})"
  }
}

fn five_languages() -> Topology {
  var topology = Topology(5, 0, 1)
  for language in 2..5 { topology.add(language, language - 1) }
  topology
}

test "a tree can be rooted on any branch" {
  topology = five_languages()
  expect shape(as_printed(topology.rooted_at(0))) == "(0 (1 (2 (3 4))))"
  expect shape(as_printed(topology.rooted_at(2))) == "(((0 1) (3 4)) 2)"
}

test "a language is moved" {
  var topology = five_languages()
  topology.move(1, 4)
  expect shape(as_printed(topology.rooted_at(0))) == "(0 (((1 4) 3) 2))"
}

test "a family is moved" {
  var topology = five_languages()
  topology.move(topology.find_branch(BitSet.of([3, 4])) else panic("it's in the tree"), 1)
  expect shape(as_printed(topology.rooted_at(0))) == "(0 ((1 (3 4)) 2))"
}

test "a branch is found by the languages on either side of it" {
  topology = five_languages()
  expect topology.find_branch(BitSet.of([0, 1, 2, 3])) == 4
  expect topology.find_branch(BitSet.of([0])) == topology.across(0)
  expect topology.find_branch(BitSet.of([1, 2])) is none
}

// The claims about cuts and ties read the tree from their own branch, and take this for granted.
test "after any moves, the links spell one tree from every branch" (seed: u32) {
  var rng = random.new(seed)
  language_count = rng.between(4, 12)
  var topology = random_topology(edit rng, language_count)
  for _ in 0..10 {
    for end in 0..topology.end_count() {
      expect topology.across(topology.across(end)) == end
      if topology.is_language(end) { continue }
      (next, previous) = topology.beside(end)
      expect topology.children(end) == (topology.across(next), topology.across(previous))
    }

    (subtree, target) = rng.choice(all_moves(topology)) else panic("four languages allow a move")
    topology.move(subtree, target)
  }
}
