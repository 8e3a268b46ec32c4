// The groups that the linguist has fixed. Each has to be one whole branch of the tree.
import bitset { BitSet }
import csv
import ./input { Mistake, looks_empty, normalize }
import ./tree { Tree }
import ./wordlist { Language, Wordlist, parse_name }

pub data Group { name: Text, members: BitSet }

// The linguist's groups are numbered from 1, largest first. Group 0 is the whole table.
pub type GroupId = Size
pub const whole_table: GroupId = 0

// Two groups either have no language in common, or the later one is inside the earlier. So some
// tree always keeps them all.
pub type Groups {
  pub readonly largest_first: List<Group>,
  pub readonly of_language: List<List<GroupId>>,  // each language's groups, largest first
}

const separators = ascii_set(",;\t")

pub fn Groups.empty(language_count: Size) -> Groups { Groups.of(language_count, []) }

fn Groups.of(language_count: Size, take groups: List<Group>) -> Groups {
  groups.sort_by(group => -group.members.count())
  var of_language = List<List<GroupId>>.filled(language_count, [whole_table])
  for i, group in groups {
    for language in group.members.iter() { of_language[language].push(i + 1) }
  }

  Groups { largest_first: groups, of_language }
}

// Each row has a group's name and then its members, which are languages or groups from earlier
// rows.
pub fn parse(text: Str, words: Wordlist) -> Groups {
  groups = read_rows(text, words) catch csv.ParseError(error) { fail Mistake.in_csv(error) }
  Groups.of(words.names.size, groups)
}

pub fn Groups.name_of(self, members: BitSet) -> Text? {
  @largest_first.first_where(group => group.members.key() == members.key())?.name
}

// The tree has all of the members, and no other language.
pub spec fn has_just(tree: Tree, members: BitSet) -> Bool {
  every language: Language { tree.leaves().has(language) == members.has(language) }
}

// The tree, or one of the subtrees inside it, has just the members.
pub spec fn is_whole_branch(tree: Tree, members: BitSet) -> Bool {
  has_just(tree, members)
    or (tree is :family(children) and any child in children { is_whole_branch(child, members) })
}

pub fn Groups.are_kept_by(self, tree: Tree) -> Bool {
  claim result == every group in @largest_first { is_whole_branch(tree, group.members) }

  @largest_first.all(group => is_family(tree, group.members))
}

// Returns the languages that the name of a language or a group stands for.
pub fn languages_named(name: Str, words: Wordlist, groups: [Group]) -> BitSet? {
  if words.languages.get(name) is some(language) { return BitSet.of([language]) }
  groups.first_where(group => group.name == name)?.members
}

fn read_rows(text: Str, words: Wordlist) -> List<Group> {
  // The library's guess needs a header, so this takes whatever ends the first name.
  guess = if text.find_in(separators) is some(at) { csv.Separator(text[at]) } else { ',' }
  separator = input.choose_separator(text, guess, rows => {
    [first, ..] = rows else return false
    _ = read_group(first, 1, words, []) catch _ { return false }
    true
  })

  var reader = csv.reader(text, separator), groups = List<Group>()
  while reader.next() {
    if reader.row.all(cell => looks_empty(cell)) { continue }
    group = read_group(reader.row, reader.line, words, groups)
    check_name(group.name, reader.line)
    if groups.first_where(earlier => overlap(earlier.members, group.members)) is some(other) {
      fail Mistake.on_line(
        reader.line,
        "{group.name} overlaps {other.name}, and neither is inside the other",
      )
    }

    groups.push(group)
  }

  groups
}

fn read_group(row: [Text], line: Int, words: Wordlist, earlier: [Group]) -> Group {
  name = parse_name(row[0], line)
  if languages_named(name, words, earlier) is not none {
    fail Mistake.on_line(line, "a row begins with a new name for its group, but {name} is taken")
  }

  var members = BitSet()
  for cell in row[1..] {
    member = normalize(cell)
    if member.is_empty() { continue }  // A spreadsheet pads its short rows.
    languages = languages_named(member, words, earlier)
      else fail Mistake.on_line(line, "{member} isn't a language or an earlier group")
    members.add_all(languages)
  }

  if members.is_empty() { fail Mistake.on_line(line, "{name} has no members") }
  Group { name, members }
}

// A group's name is printed where a branch's support would be. This is kept out of `read_group`, so
// that such a name is reported, and doesn't lead to another separator.
fn check_name(name: Str, line: Int) {
  if name.chars.all(char => char is '0'..='9' | '.' | '%') {
    fail Mistake.on_line(line, "a group can't be called {name}, which would look like support")
  }
}

fn overlap(one: BitSet, other: BitSet) -> Bool {
  one.has_any(other) and not one.has_all(other) and not other.has_all(one)
}

fn is_family(tree: Tree, members: BitSet) -> Bool {
  claim result == is_whole_branch(tree, members)

  var found = false
  _ = members_in(tree, members, edit found)
  found
}

// Returns a tree's languages unless it has an outsider, and notes any subtree that's exactly the
// group.
fn members_in(tree: Tree, members: BitSet, edit found: Bool) -> BitSet? {
  claim found == (old found or is_whole_branch(tree, members))
  claim (result is not none) == every language in tree.leaves() { members.has(language) }
  claim if result is some(inside) { has_just(tree, inside) }

  var inside = BitSet(), has_outsider = false
  match tree {
    :language(language) => if members.has(language) { inside.add(language) } else { return none }
    :family(children) => for at, child in children {
      spec done = children[..at].flat_map(one => one.leaves())

      invariant found == (old found or any one in children[..at] { is_whole_branch(one, members) })
      invariant has_outsider != every language in done { members.has(language) }
      invariant has_outsider
        or every language: Language { inside.has(language) == done.has(language) }

      match members_in(child, members, edit found) {
        some(languages) => inside.add_all(languages)
        none => has_outsider = true
      }
    }
  }

  if has_outsider { return none }
  if inside.has_all(members) { found = true }
  inside
}
