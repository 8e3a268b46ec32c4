// Lists the words that changed on each branch of the linguist's tree, and words the lines and the
// summary that `changes` prints.
import parallel
import ./history { Branch }
import ./input { Mistake, normalize }
import ./labeled { FamilyLabels, Labeled }
import ./parsimony { exact_score, is_in_table }
import ./report
import ./tree { Tree }
import ./wordlist { Meaning }

// The root's notes are its words, and every other branch's notes are its changes, whose number is
// its length.
pub data Listing { tree: Labeled, meaning_count: Size, change_count: Int, uncertain_count: Int }

pub fn Listing.summary(self, language_count: Size) -> Text {
  totals = report.totals(@change_count, language_count, @meaning_count)
  "{totals}, with {@uncertain_count.with_commas()} uncertain"
}

// Keeps the columns that have one of the headings, or all of them if none is given.
pub fn select(meanings: [Meaning], headings: [Text]) -> List<Meaning> {
  wanted = headings.map(heading => normalize(heading))
  for i, heading in wanted {
    if not meanings.any(meaning => meaning.heading == heading) {
      fail Mistake { message: "the meaning {headings[i]} isn't a heading in the table" }
    }
  }

  meanings.filter(meaning => wanted.is_empty() or wanted.has(meaning.heading))
}

pub fn list(tree: Tree, labels: FamilyLabels, names: [Text], meanings: [Meaning]) -> Listing {
  proved require every meaning in meanings { is_in_table(tree, meaning) }
  claim result.change_count == exact_score(tree, meanings)

  var labeled = Labeled.of(tree, names, labels)
  var change_count = 0, uncertain_count = 0
  for i, chosen in parallel.map(meanings, meaning => history.choose(tree, meaning)) {
    invariant change_count == exact_score(tree, meanings[..i])

    proof history.no_words_need_no_changes(tree, meanings[i])
    root = chosen else continue
    add_history(edit labeled, root, meanings[i])
    change_count += root.change_count()
    uncertain_count += root.uncertain_count()
  }

  set_lengths(edit labeled)
  Listing { tree: labeled, meaning_count: meanings.size, change_count, uncertain_count }
}

fn add_history(edit labeled: Labeled, root: Branch, meaning: Meaning) {
  // A word arises at the root, and in each change to it.
  var origins = List.filled(meaning.class_count, 0)
  origins[root.class] = 1
  count_origins(edit origins, root)

  word = meaning.labels[root.class]
  labeled.add_note("{meaning.heading}: {word}{marks(root.is_certain, false)}")
  add_changes(edit labeled, root, meaning, origins)
}

fn count_origins(edit origins: [Int], parent: Branch) {
  for branch in parent.children {
    if branch.class != parent.class { origins[branch.class] += 1 }
    count_origins(edit origins, branch)
  }
}

fn add_changes(edit labeled: Labeled, parent: Branch, meaning: Meaning, origins: [Int]) {
  for i, branch in parent.children {
    if branch.class != parent.class {
      change = "{meaning.labels[parent.class]} > {meaning.labels[branch.class]}"
      ending = marks(branch.is_certain, origins[branch.class] > 1)
      labeled.children[i].add_note("{meaning.heading}: {change}{ending}")
    }

    add_changes(edit labeled.children[i], branch, meaning, origins)
  }
}

table marks(is_certain: Bool, is_repeated: Bool) -> Str {
  true  | false => ""
  true  | true  => " (repeated)"
  false | false => " (uncertain)"
  false | true  => " (uncertain, repeated)"
}

fn set_lengths(edit labeled: Labeled) {
  for edit child in labeled.children {
    child.length = child.notes.size
    set_lengths(edit child)
  }
}
