// A whole search, from the table to a rooted tree. The fast code only proposes a tree. It's checked
// here, and scored again by the proved code, before anyone sees it.
import bitset { BitSet }
import ./input { Mistake, normalize }
import ./packing { Patterns }
import ./parsimony
import ./search
import ./tree { Tree }
import ./wordlist { Language, Wordlist }

pub data Settings { outgroup: Text?, seed: u64, starts: Int }

pub data Analysis { tree: Tree, score: Int }

pub fn analyze(words: Wordlist, settings: Settings) -> Analysis {
  claim if succeeds { has_each_once(result.tree.languages(), words.names.size) }
  claim if succeeds { result.score == parsimony.score(result.tree, words.meanings) }

  outgroup = find_outgroup(words, settings.outgroup)
  patterns = Patterns(words.names.size, words.meanings)
  packed = patterns.pack(List.filled(words.meanings.size, 1))
  found = search.best_of(packed, settings.seed, settings.starts)

  root = found.topology.find_branch(outgroup) else panic("the outgroup is one branch")
  tree = found.topology.rooted_at(root)
  if not has_each_once(tree.languages(), words.names.size) {
    panic("a language was lost or repeated")
  }

  if found.score != parsimony.score(tree, words.meanings) { panic("the packed score is wrong") }

  Analysis { tree, score: found.score }
}

fn find_outgroup(words: Wordlist, name: Text?) -> BitSet {
  given = name else return BitSet.of([0])
  language = words.languages.get(normalize(given))
    else fail Mistake { message: "the outgroup {given} isn't in the table" }
  BitSet.of([language])
}

fn has_each_once(languages: [Language], language_count: Size) -> Bool {
  languages.sorted() == List.filled_by(language_count, language => Language(language))
}
