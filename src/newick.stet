// Reads and writes trees in the Newick format, such as ((English,German),French);
import scan
import ./input { Mistake, normalize }
import ./labeled { FamilyLabels, Labeled, ends_of }
import ./tree { Tree, has_each_once }
import ./wordlist { Language, Wordlist }

// A label has to be in quotes if it has one of these.
const delimiters = ascii_set("()[]':;, \t\r\n")

pub fn write(tree: Labeled) -> Text {
  var text = ""
  add_tree(edit text, tree)
  text + ";\n"
}

fn add_tree(edit text: Text, tree: Labeled) {
  for i, child in tree.children {
    text.push(if i == 0 { '(' } else { ',' })
    add_tree(edit text, child)
  }

  if not tree.children.is_empty() { text.push(')') }
  if tree.label.find_in(delimiters) is none {
    text.add(tree.label)
  } else {
    text.add("'{tree.label.replace("'", "''")}'")
  }

  if tree.length is some(length) { text.add(":{length}") }
}

// Reads a tree that has each of the table's languages exactly once. Branch lengths, comments and
// the labels of families are ignored.
pub fn parse(text: Str, words: Wordlist) -> Tree {
  claim if succeeds { has_each_once(result.leaves(), words.names.size) }

  parse_with_labels(text, words).0
}

// Also returns the labels of the tree's families.
pub fn parse_with_labels(text: Str, words: Wordlist) -> (Tree, FamilyLabels) {
  claim if succeeds { has_each_once(result.0.leaves(), words.names.size) }

  var scanner = scan.new(text, scan.Comments { open: "[", close: "]" })
  (tree, languages, labels) = read_tree(edit scanner, words) catch error {
    fail Mistake { message: "line {error.line}, column {error.column}: {error.message}" }
  }

  var counts = List.filled(words.names.size, 0)
  for at, language in languages {
    invariant every other: Language {
      languages[..at].count_of(other) == (counts.get(other) else 0)
    }

    counts[language] += 1
  }

  for language, name in words.names {
    if counts[language] == 0 { fail Mistake { message: "{name} is missing from the tree" } }
    if counts[language] > 1 {
      fail Mistake { message: "{name} is in the tree more than once" }
    }
  }

  (tree, labels)
}

// This keeps its own stack, so that a file full of parentheses can't overflow the real one. For the
// same reason, it lists the languages as it goes.
fn read_tree(edit scanner: scan.Scanner, words: Wordlist) -> (Tree, List<Language>, FamilyLabels) {
  claim if succeeds { result.1 == result.0.leaves() }

  var open_families = List<List<Tree>>(), languages = List<Language>(), labels = FamilyLabels()
  var starts = List<Size>()  // where each open family begins among the languages
  loop {
    invariant languages == leaves_of(open_families)

    while scanner.eat_token("(") {
      invariant languages == leaves_of(open_families)

      open_families.push([])
      starts.push(languages.size)
    }

    language = read_language(edit scanner, words)
    languages.push(language)
    var finished = Tree.language(language)
    loop {
      invariant languages == leaves_of(open_families) + finished.leaves()

      skip_length(edit scanner)
      var children = open_families.pop() else {
        scanner.expect_token(";")
        scanner.expect_end()
        return (finished, languages, labels)
      }

      children.push(finished)
      if scanner.eat_token(",") {
        open_families.push(children)
        break
      }

      scanner.expect_token(")")
      label = read_label(edit scanner)
      start = starts.remove(starts.size - 1)
      if children.size > 1 and not label.is_empty() {
        labels.put(ends_of(languages[start..]), label)
      }

      finished = if children.size == 1 { children.remove(0) } else { :family(children) }
    }
  }
}

spec fn leaves_of(families: [List<Tree>]) -> [Language] {
  families.flat_map(children => children.flat_map(child => child.leaves()))
}

fn read_language(edit scanner: scan.Scanner, words: Wordlist) -> Language {
  _ = scanner.skip_to_token()
  start = scanner.offset()
  name = read_label(edit scanner)
  if name.is_empty() {
    fail scanner.error_at(start, "expected the name of a language")
  }

  // Many programs write a space as an underscore.
  found = words.languages.get(name) else words.languages.get(name.replace("_", " "))
  found else fail scanner.error_at(start, "{name} isn't in the table")
}

// Returns an empty text if there's no label. Inside quotes, two quotes stand for one.
fn read_label(edit scanner: scan.Scanner) -> Text {
  if not scanner.eat_token("'") { return normalize(scanner.eat_until_one_of(delimiters)) }

  var label = ""
  loop {
    label.add(scanner.eat_until('\''))
    if not scanner.eat("'") { fail scanner.error("a quote isn't closed") }
    if not scanner.eat("'") { return normalize(label) }
    label.push('\'')
  }
}

fn skip_length(edit scanner: scan.Scanner) {
  if scanner.eat_token(":") and read_label(edit scanner).to_float() is none {
    fail scanner.error("expected the length of a branch")
  }
}
