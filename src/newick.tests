import ./wordlist

fn words() -> Wordlist { wordlist.parse("language,dog\nA,x\nOld B,x\nK'iche',y") }

fn mistake_in(text: Str) -> Text {
  known = words()
  _ = parse(text, known) catch mistake { return mistake.message }
  "none"
}

test "lengths, labels, comments and families of one make no difference" {
  text = each(
    "((A,Old_B),'K''iche''');",
    "[&R] ( (A:0.1, 'Old B' : 2e-3)West:1 ,\n 'K''iche''' [note] )'the root';\n",
    "((((A),Old_B)95),'K''iche''');",
  )
  expect parse(text, words()) == :family([:family([:language(0), :language(1)]), :language(2)])
}

test "a family may have more than two children" {
  expect parse("(Old_B,A,'K''iche''');", words())
    == :family([:language(1), :language(0), :language(2)])
}

fn read_labeled(text: Str) -> Labeled {
  (tree, labels) = parse_with_labels(text, words())
  Labeled.of(tree, words().names, labels)
}

// Lists the families' labels, each after those inside it.
fn family_labels(tree: Labeled) -> List<Text> {
  if tree.children.is_empty() { return [] }
  tree.children.flat_map(child => family_labels(child)) + [tree.label]
}

fn labels_in(text: Str) -> List<Text> { family_labels(read_labeled(text)) }

// A family of one gives way to its child, and takes its label with it.
test labels_in {
  "((A,Old_B)West_1:2,'K''iche''')' the root';" => ["West_1", "the root"]
  "(((A,Old_B)inner)outer,('K''iche''')one);"   => ["inner", ""]
  "((((A,Old_B))outer,'K''iche''')88)top;"      => ["", "88"]
}

test mistake_in {
  ""                         => "line 1, column 1: expected the name of a language"
  "(A,,Old_B);"              => "line 1, column 4: expected the name of a language"
  "(A,\n Z);"                => "line 2, column 2: Z isn't in the table"
  "(A,'Old B);"              => "line 1, column 12: a quote isn't closed"
  "(A:,Old_B);"              => "line 1, column 4: expected the length of a branch"
  "(A,Old_B;"                => "line 1, column 9: expected `)`"
  "(A,Old_B);"               => "K'iche' is missing from the tree"
  "(A,Old_B,A,'K''iche''');" => "A is in the tree more than once"
}

test "a second tree is refused" {
  expect mistake_in("(A,Old_B,'K''iche''');\n".repeat(2)).starts_with("line 2, column 1: ")
}

test "deep nesting doesn't overflow the stack" {
  text = "{"(".repeat(100_000)}A,Old_B,'K''iche'''{")".repeat(100_000)};"
  expect parse(text, words()).languages() == [0, 1, 2]
}

test "labels are quoted only if they need it" {
  shape = Tree.family([:family([:language(0), :language(1)]), :language(2)])
  tree = Labeled.of(shape, words().names, Map.of_pairs([((0, 1), "95")]))
  expect write(tree) == "((A,'Old B')95,'K''iche''');\n"
}

test "any name that a table allows reads back the same" (text: Text) {
  name = wordlist.parse_name(text + each("x", "_x", "(,):;", "[x]", "'"), 1) catch _ { return }
  table_of_one = Wordlist { names: [name], languages: Map.of_pairs([(name, 0)]), meanings: [] }
  expect parse(write(Labeled { label: name, earliest: 0 }), table_of_one) == :language(0)
}

test "a language that's repeated at every level of a deep tree is refused" {
  set_time_limit(120s)
  text = "{"(".repeat(2_000_000)}A{",A)".repeat(2_000_000)};"
  expect mistake_in(text) == "A is in the tree more than once"
}

test "a deep tree is refused whichever way it leans, and however it ends" {
  set_time_limit(120s)
  (before, after) = each(("(A,", ")"), ("(A,", ",A)"))
  (ending, mistake) = each((";", "A is in the tree more than once"), ("", "expected `;`"))
  text = "{before.repeat(2_000_000)}A{after.repeat(2_000_000)}{ending}"
  expect mistake_in(text).ends_with(mistake)
}

test "an underscore stays one if the table has it" {
  both = wordlist.parse("language,dog\nOld B,x\nOld_B,y")
  expect parse("(Old_B,'Old B');", both) == :family([:language(1), :language(0)])
}
