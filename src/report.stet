// What a search prints.
import ./analysis { Analysis }
import ./newick
import ./tree { Labeled, Tree }
import ./wordlist { Wordlist }

pub fn as_newick(analysis: Analysis, words: Wordlist) -> Text {
  newick.write(with_labels(analysis.tree, words))
}

fn with_labels(tree: Tree, words: Wordlist) -> Labeled {
  match tree {
    :language(language) => Labeled { label: words.names[language] }
    :family(children) => Labeled {
      label: "",
      children: children.map(child => with_labels(child, words)),
    }
  }
}
