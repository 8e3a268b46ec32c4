// A rooted family tree, as the linguist reads and writes it.
import ./wordlist { Language }

// A search gives each family two children, but a tree from a file may have more.
pub type Tree = language(Language) | family(List<Tree>)

// A tree that's ready to print. A language has no children, and a family's label may be empty.
pub data Labeled { label: Text, children: List<Labeled> = [] }

// Returns the languages from left to right.
pub fn Tree.languages(self) -> List<Language> {
  match self {
    :language(language) => [language]
    :family(children) => children.flat_map(child => child.languages())
  }
}
