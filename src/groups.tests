import random
import ./newick

fn words() -> Wordlist { wordlist.parse("language,dog\nA,x\nB,x\nC,y\nD,y") }

fn mistake_in(text: Str) -> Text {
  known = words()
  _ = parse(text, known) catch mistake { return mistake.message }
  "none"
}

test "a group may contain an earlier one" {
  text = "West,A, B,\n,,,\n\nNorth,West,D,A\n".replace(",", each(",", ";", "\t"))
  listed = parse(text, words()).largest_first.map(group => "{group.name} {group.members.list()}")
  expect listed == ["North [0, 1, 3]", "West [0, 1]"]
}

test mistake_in {
  ""             => "none"
  "West,A,Z"     => "line 1: Z isn't a language or an earlier group"
  "West"         => "line 1: West has no members"
  "A,B,C"        => "line 1: a row begins with a new name for its group, but A is taken"
  "X,A,B\nX,C,D" => "line 2: a row begins with a new name for its group, but X is taken"
  "X,A,B\nY,B,C" => "line 2: Y overlaps X, and neither is inside the other"
  "X,\"A"        => "line 1: a quote isn't closed"
}

fn keeps_a_with_b(tree: Str) -> Bool {
  parse("West,A,B\nAll,A,B,C,D\nAlone,D", words()).are_kept_by(newick.parse(tree, words()))
}

test keeps_a_with_b {
  "(((B,A),C),D);" => true
  "(((A,C),B),D);" => false
  "((A,B,C),D);"   => false
  "(A,(B,(C,D)));" => false
}

test "one member twice doesn't make up for another" {
  twice = Tree.family([:language(0), :language(0)])
  others = Tree.family([:language(1), :language(2)])
  expect not parse("West,A,B", words()).are_kept_by(:family([twice, others]))
}

test "the first group's name may have another separator in it" {
  text = each("\"West, far\";A;B", "West, far\tA\tB", "\t\n\"West, far\",A,B")
  expect parse(text, words()).name_of(BitSet.of([0, 1])) == "West, far"
}

test "no support that's printed could be a group's name" {
  sign = each("", "%")
  for percent in 0..=100 {
    name = "{percent}{sign}"
    expect mistake_in("West,A,B\n{name},C,D")
      == "line 2: a group can't be called {name}, which would look like support"
  }
}

test "a name is refused just if it has only digits, full stops and percent signs" (seed: u32) {
  var rng = random.new(seed)
  numeric = "0123456789.%".char_list()
  others = "Ae-+/:$&\u{663}\u{ff11}".char_list()
  var chars = List.filled_by(rng.between(1, 5), _ => numeric[rng.below(numeric.size)])
  has_other = each(false, true)
  if has_other {
    chars.insert(rng.between(0, chars.size), others[rng.below(others.size)])
  }

  name = chars.map(char => "{char}").join("")

  // The empty row has a separator that the file doesn't use.
  padding = ["", " ", "\u{200b}"][rng.below(3)]
  text = "\t\n{padding}{name}{padding},A,B".replace(",", [",", ";"][rng.below(2)])
  if has_other {
    expect parse(text, words()).name_of(BitSet.of([0, 1])) == name
  } else {
    expect mistake_in(text)
      == "line 2: a group can't be called {name}, which would look like support"
  }
}
