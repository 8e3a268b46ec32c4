// A rooted family tree, as the linguist reads and writes it.
import ./wordlist { Language }

// A search gives each family two children, but a tree from a file may have more.
pub type Tree = language(Language) | family(List<Tree>)

// Returns the languages from left to right.
pub fn Tree.languages(self) -> List<Language> {
  match self {
    :language(language) => [language]
    :family(children) => children.flat_map(child => child.languages())
  }
}
