// A tree as it's printed, whether it came from a search or from a file.
import bitset { BitSet }
import ./tree { Tree }
import ./wordlist { Language }

// A language has no children, and a family's label may be empty.
pub data Labeled {
  label: Text,
  earliest: Language,  // of its languages, the one that comes first in the table
  children: List<Labeled> = [],
  notes: List<Text> = [],  // the lines that a drawing has under the label
  length: Int? = none,     // the length of the branch above, which only Newick shows
}

// A family is known by its first and last languages, from left to right. No other family of its
// tree has both, since each has at least two children. One that isn't listed has no label.
pub type FamilyLabels = Map<(Language, Language), Text>

// Asks for each family's label, given its languages.
pub fn label_families(tree: Tree, label_of: fn(BitSet) -> Text?) -> FamilyLabels {
  var labels = FamilyLabels(), seen = List<Language>(), everyone = BitSet()
  add_labels(edit labels, edit seen, edit everyone, tree, label_of)
  labels
}

// Adds the tree's languages to those that have been seen, and to its parent's.
fn add_labels(
  edit labels: FamilyLabels,
  edit seen: List<Language>,
  edit parent: BitSet,
  tree: Tree,
  label_of: fn(BitSet) -> Text?,
) {
  match tree {
    :language(language) => {
      seen.push(language)
      parent.add(language)
    }
    :family(subtrees) => {
      start = seen.size
      var family = BitSet()
      for subtree in subtrees {
        add_labels(edit labels, edit seen, edit family, subtree, label_of)
      }

      if label_of(family) is some(label) { labels.put(ends_of(seen[start..]), label) }
      parent.add_all(family)
    }
  }
}

pub fn ends_of(family: [Language]) -> (Language, Language) { (family[0], family[family.size - 1]) }

pub fn Labeled.of(tree: Tree, names: [Text], labels: FamilyLabels) -> Labeled {
  var seen = List<Language>()
  with_labels(edit seen, tree, names, labels)
}

// Adds the tree's languages to those that have been seen.
fn with_labels(
  edit seen: List<Language>,
  tree: Tree,
  names: [Text],
  labels: FamilyLabels,
) -> Labeled {
  match tree {
    :language(language) => {
      seen.push(language)
      Labeled { label: names[language], earliest: language }
    }
    :family(subtrees) => {
      start = seen.size
      children = subtrees.map(subtree => with_labels(edit seen, subtree, names, labels))
      first = children.min_by(child => child.earliest) else panic("a family has children")
      label = labels.get(ends_of(seen[start..])) else ""
      Labeled { label: printable(label), earliest: first.earliest, children }
    }
  }
}

pub fn Labeled.add_note(edit self, note: Str) { @notes.push(printable(note)) }

// Sorts each family's children by their earliest languages, so that one tree is always printed in
// one way.
pub fn Labeled.put_in_order(edit self) {
  @children.sort_by(child => child.earliest)
  for edit child in @children { child.put_in_order() }
}

// A line break would spoil the drawing, and other control characters could upset the terminal.
fn printable(text: Str) -> Text {
  var shown = ""
  for char in text.chars {
    shown.push_char(if char.is_unsafe_to_print() { ' ' } else { char })
  }

  shown
}
