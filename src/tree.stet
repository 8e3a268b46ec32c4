// A rooted family tree, as the linguist reads and writes it.
import ./wordlist { Language }

// A search gives each family two children, but there may be more in a tree from a file, or once
// weak branches are left out.
pub type Tree = language(Language) | family(List<Tree>)

// Returns the languages from left to right.
pub fn Tree.languages(self) -> List<Language> {
  claim result == @leaves()

  var languages = List<Language>()
  @add_languages(edit languages)
  languages
}

fn Tree.add_languages(self, edit languages: List<Language>) {
  claim languages == old languages + @leaves()

  match self {
    :language(language) => languages.push(language)
    :family(children) => for child in children { child.add_languages(edit languages) }
  }
}

pub spec fn Tree.leaves(self) -> [Language] {
  match self {
    :language(language) => [language]
    :family(children) => children.flat_map(child => child.leaves())
  }
}

pub spec fn pair(left: Tree, right: Tree) -> Tree {
  claim result.leaves() == left.leaves() + right.leaves()

  :family([left, right])
}

pub spec fn Tree.is_binary(self) -> Bool {
  match self {
    :language(_) => true
    :family([left, right]) => left.is_binary() and right.is_binary()
    :family(_) => false
  }
}

// Every language of the table is there exactly once, and there's nothing else.
pub spec fn has_each_once(languages: [Language], language_count: Int) -> Bool {
  every language: Language {
    languages.count_of(language) == Int(language < language_count)
  }
}

pub fn is_each_once(languages: [Language], language_count: Size) -> Bool {
  claim result == has_each_once(languages, language_count)

  var is_seen = List.filled(language_count, false)
  for at, language in languages {
    invariant every other: Language {
      languages[..at].count_of(other) == Int(other < language_count and is_seen[other])
    }

    if language >= language_count or is_seen[language] { return false }
    is_seen[language] = true
  }

  is_seen.all(seen => seen)
}
