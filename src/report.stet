// What a search prints.
import bitset { BitSet }
import ./analysis { Analysis }
import ./groups { Groups }
import ./newick
import ./tree { Labeled, Tree }
import ./wordlist { Wordlist }

// Each family is labeled with its support in percent, or with its name if it's a fixed group.
pub fn as_newick(analysis: Analysis, words: Wordlist, fixed: Groups) -> Text {
  (labeled, _) = with_labels(analysis.tree, words, family => {
    fixed.name_of(family)
      else analysis.support.percent_for(family).map(percent => "{percent}")
      else ""
  })

  newick.write(labeled)
}

// Also returns the tree's languages.
fn with_labels(tree: Tree, words: Wordlist, label_of: fn(BitSet) -> Text) -> (Labeled, BitSet) {
  match tree {
    :language(language) => (Labeled { label: words.names[language] }, BitSet.of([language]))
    :family(subtrees) => {
      var children = List<Labeled>(), family = BitSet()
      for subtree in subtrees {
        (child, languages) = with_labels(subtree, words, label_of)
        children.push(child)
        family.add_all(languages)
      }

      (Labeled { label: label_of(family), children }, family)
    }
  }
}
