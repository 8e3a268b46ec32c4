// What `changes` prints.
import server/scenarios { CommandResult, run_command, write_file }
import ../main {
  best_of_four, four_rows, refusal, repeated_row, run_changes_on, run_score_on, with_program,
}

const dogs_and_moons = """
  language,dog,moon
  Greek,kwon,mens
  English,dog,mens
  French,kwon,luna
  Italian,kwon,luna
  Russian,sobaka,luna
  Czech,pes,mens
  """

const six_languages = "(Greek,English,(French,Italian)Romance,(Russian,Czech)88);"

test "each branch shows its changes, and which are uncertain or repeated" with scenarios {
  drawing = """
    5 changes for 6 languages and 2 meanings, with 2 uncertain

    ┐
    │ dog: kwon
    │ moon: mens
    ├── Greek
    ├── English
    │   dog: kwon > dog
    ├─┐ Romance
    │ │ moon: mens > luna (repeated)
    │ ├── French
    │ └── Italian
    └─┐ 88
      ├── Russian
      │   dog: kwon > sobaka (uncertain)
      │   moon: mens > luna (repeated)
      └── Czech
          dog: kwon > pes (uncertain)

    """
  with_program(() => {
    expect run_changes_on(dogs_and_moons, six_languages) == CommandResult { stdout: drawing }
  })
}

test "changes are drawn in the table's order, with control characters as spaces" with scenarios {
  drawing = """
    1 change for 4 languages and 1 meaning, with 0 uncertain

    ┐ all of us
    │ big river: u
    ├─┐ 88
    │ ├── A
    │ │   big river: u > v [0m w
    │ └── D
    ├── B
    └── C

    """
  with_program(() => {
    words_text = "language,\"big\nriver\"\nA,v\u{1b}[0m\u{202e}w\nB,u\nC,u\nD,u\n"
    expect run_changes_on(words_text, "(C,B:1,((D,A)88)outer)'all\tof\nus';")
      == CommandResult { stdout: drawing }
  })
}

test "an unknown word takes any of its column's, and supplies none" with scenarios {
  words_text = """
    language,one,two,three,four
    A,p,p,?,z/?
    B,p,q/p,-,p
    C,x,q,,?
    D,?,r/q,x/?,?
    E,p,p,?,?
    """
  drawing = """
    2 changes for 5 languages and 4 meanings, with 2 uncertain

    ┐
    │ one: p
    │ two: p
    │ four: p
    ├── A
    ├─┐
    │ ├── B
    │ └─┐
    │   │ two: p > q (uncertain)
    │   ├── C
    │   │   one: p > x (uncertain)
    │   └── D
    └── E

    """
  with_program(() => {
    expect run_changes_on(words_text, "(A,(B,(C,D)),E);") == CommandResult { stdout: drawing }
  })
}

test "changes gives no warning, and no lines for a meaning that nobody knows" with scenarios {
  with_program(() => {
    expect run_changes_on("language,dog\nA,?\nB,x/?\n", "(B,A);") == CommandResult {
      stdout: "0 changes for 2 languages and 1 meaning, with 0 uncertain\n\n┐\n├── A\n└── B\n",
    }
  })
}

test "a tie goes to the word that's written first" with scenarios {
  words_text = """
    language,big,wet,dry
    A,z/b,z/b,k
    B,m,b/z,k
    C,b,m,n/e
    D,c,m,e/n
    """
  drawing = """
    4 changes for 4 languages and 3 meanings, with 2 uncertain

    ┐ top
    │ big: b
    │ wet: z (uncertain)
    │ dry: k (uncertain)
    ├─┐
    │ ├── A
    │ └── B
    │     big: b > m
    └─┐ inner
      │ wet: z > m (uncertain)
      │ dry: k > n (uncertain)
      ├── C
      └── D
          big: b > c

    """
  with_program(() => {
    expect run_changes_on(words_text, "(((D:2,C:0.5)inner)outer,((B),A))top;")
      == CommandResult { stdout: drawing }
  })
}

test "a change back to the root's word is repeated" with scenarios {
  words_text = """
    language,head,leaf
    A,x,x
    B,x,x
    C,y,y
    D,y,y
    E,y,x
    F,x,x
    """
  drawing = """
    4 changes for 6 languages and 2 meanings, with 2 uncertain

    ┐
    │ head: x
    │ leaf: x
    ├── A
    └─┐
      ├── B
      └─┐
        │ head: x > y
        ├── C
        │   leaf: x > y (uncertain, repeated)
        └─┐
          ├── D
          │   leaf: x > y (uncertain, repeated)
          └─┐
            ├── E
            └── F
                head: y > x (repeated)

    """
  with_program(() => {
    expect run_changes_on(words_text, "(A,(B,(C,(D,(E,F)))));") == CommandResult { stdout: drawing }
  })
}

test "the counts of changes are written with commas" with scenarios {
  with_program(() => {
    words_text = "language{",m".repeat(1001)}\nA{",x".repeat(1001)}\nB{",y".repeat(1001)}\n"
    expect run_changes_on(words_text, "(A,B);").stdout.lines()[0]
      == "1,001 changes for 2 languages and 1,001 meanings, with 1,001 uncertain"
  })
}

test "--meaning keeps each column with that heading once, in the table's order" with scenarios {
  words_text =
    "language,bark,sun,bark,\"big\nriver\"\nA,p,s,x,u\nB,p,t,x,u\nC,q,t,x,u\nD,q,s,y,\"v\tw\"\n"
  drawing = """
    3 changes for 4 languages and 3 meanings, with 0 uncertain

    ┐
    │ bark: p
    │ bark: x
    │ big river: u
    ├── A
    ├── B
    └─┐
      │ bark: p > q
      ├── C
      └── D
          bark: x > y
          big river: u > v w

    """
  options = "--meaning 'big\nriver' --meaning bark{each("", " --meaning bark")}"
  with_program(() => {
    expect run_changes_on(words_text, "(A,B,(C,D));", options) == CommandResult { stdout: drawing }
  })
}

test "a heading is found however a file or the keyboard encodes it" with scenarios {
  (heading, typed) = each(("\u{101} ", "a\u{304}"), ("a\u{304}", " \u{101}\u{200b}"))
  with_program(() => {
    expect run_changes_on(
      "language,a,{heading}\nA,x,p\nB,y,p",
      "(A,B);",
      "--meaning '{typed}'",
    ).stdout
      == "0 changes for 2 languages and 1 meaning, with 0 uncertain\n\n┐\n│ \u{101}: p\n├── A\n└── B\n"
  })
}

test "a meaning that's no heading is refused" with scenarios {
  with_program(() => {
    for name in ["Moon", "language", "luna", ""] {
      expect run_changes_on(dogs_and_moons, six_languages, "--meaning dog --meaning '{name}'")
        == refusal("the meaning {name} isn't a heading in the table")
    }

    expect run_changes_on(
      dogs_and_moons,
      "(Greek,English,(French,Italian),Russian);",
      each("", "--meaning Moon"),
    ) == refusal("t.nwk: Czech is missing from the tree")
  })
}

test "in Newick, a branch's length is its number of changes" with scenarios {
  words_text = dogs_and_moons.replace("Russian", "Old Russian")
  tree_text = "(Greek:3,English,(Italian,French)'Western Romance':0.25,(Czech,Old_Russian)88);"
  with_program(() => {
    expect run_changes_on(words_text, tree_text, "--newick") == CommandResult {
      stdout: "(Greek:0,English:1,(French:0,Italian:0)'Western Romance':1,('Old Russian':2,Czech:1)88:0);\n",
      stderr: "5 changes for 6 languages and 2 meanings, with 2 uncertain\n",
    }
  })
}

test "Newick counts just the chosen meanings, and gives a labeled root no length" with scenarios {
  tree_text = six_languages.replace(";", "'Indo\nEuropean':7;")
  with_program(() => {
    expect run_changes_on(dogs_and_moons, tree_text, "--meaning moon --newick") == CommandResult {
      stdout: "(Greek:0,English:0,(French:0,Italian:0)Romance:1,(Russian:1,Czech:0)88:0)'Indo European';\n",
      stderr: "2 changes for 6 languages and 1 meaning, with 0 uncertain\n",
    }
  })
}

test "changes refuses files as score does" with scenarios {
  with_program(() => {
    for (words_text, tree_text) in [
      (repeated_row, best_of_four),
      (four_rows, "(English,German,French);"),
      (four_rows, repeated_row),
    ] {
      refused = run_changes_on(words_text, tree_text)
      expect refused.exit_code == 2 and refused == run_score_on(words_text, tree_text)
    }

    write_file("t.nwk", best_of_four)
    refused = run_command("changes missing.csv t.nwk")
    expect refused.exit_code == 2 and refused == run_command("score missing.csv t.nwk")
  })
}
