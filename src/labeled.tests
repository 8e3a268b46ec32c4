import random { Rng }
import ./newick
import ./samples { random_tree, subtrees_of, wordlist_of }
import ./wordlist { Wordlist }

// Labels each family with the list of its languages, so that a label on another family would show.
fn labeled_with_members(tree: Tree, words: Wordlist) -> Labeled {
  Labeled.of(tree, words.names, label_families(tree, family => "{family.list()}"))
}

// Parents come first, as in `subtrees_of`.
fn labels_of(tree: Labeled) -> List<Text> {
  [tree.label] + tree.children.flat_map(child => labels_of(child))
}

fn any_tree(edit rng: Rng) -> (Tree, Wordlist) {
  language_count = rng.between(2, 12)
  (random_tree(edit rng, language_count, 4), wordlist_of(language_count, []))
}

test "each label is on its own family, and stays there through Newick" (seed: u32) {
  var rng = random.new(seed)
  (tree, words) = any_tree(edit rng)
  shown = labeled_with_members(tree, words)
  expect labels_of(shown)
    == subtrees_of(tree).map(members => if members is [one] { "L{one}" } else { "{members}" })

  (read_back, labels) = newick.parse_with_labels(newick.write(shown), words)
  expect Labeled.of(read_back, words.names, labels) == shown
}

// Returns a tree with its children in the order that they'd be printed in.
pub fn as_printed(tree: Tree) -> Tree {
  words = wordlist_of(tree.languages().size, [])
  var shown = Labeled.of(tree, words.names, FamilyLabels())
  shown.put_in_order()
  newick.parse(newick.write(shown), words)
}

pub fn is_in_order(tree: Tree) -> Bool {
  :family(children) = tree else return true
  children.map(child => subtrees_of(child)[0][0]).is_sorted()
    and children.all(child => is_in_order(child))
}

test "a tree is put in order, and keeps its families and their labels" (seed: u32) {
  var rng = random.new(seed)
  (tree, words) = any_tree(edit rng)
  var shown = labeled_with_members(tree, words)
  shown.put_in_order()

  printed = newick.parse(newick.write(shown), words)
  expect is_in_order(printed) and subtrees_of(printed).sorted() == subtrees_of(tree).sorted()
  expect shown == labeled_with_members(printed, words)
}
