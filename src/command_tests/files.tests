// How the commands read their files, and which tables they refuse.
import server/scenarios { CommandResult, run_command }
import ../cell_text { not_a_word }
import ../main {
  best_of_four, four_rows, refusal, repeated_row, run_changes_on, run_score_on, run_search_on,
  with_program,
}

fn expect_all_to_refuse(words_text: Str, message: Str) {
  refused = refusal("t.csv: {message}")
  for options in ["", "--newick"] { expect run_search_on(words_text, options) == refused }
  expect run_score_on(words_text, best_of_four) == refused
  expect run_changes_on(words_text, best_of_four) == refused
}

test "a mistake is reported with its file" with scenarios {
  with_program(() => {
    expect run_score_on(repeated_row, best_of_four) == refusal("t.csv: line 3: A already has a row")
    expect run_command("score missing.csv t.nwk") == refusal("missing.csv: no such file or folder")
  })
}

test "a name is found however a file or the keyboard encodes it" with scenarios {
  words_text = "\u{feff}{four_rows.replace("French", "Fran\u{e7}ais")}"
  tree_text = "\u{feff}((English,German),('Franc\u{327}ais',Italian));\r\n"
  with_program(() => {
    expect run_score_on(words_text, tree_text) == CommandResult { stdout: "3\n" }
    expect run_search_on(words_text, "--newick --outgroup Franc\u{327}ais").stdout
      == "(((English,German)67,Italian),Fran\u{e7}ais);\n"
  })
}

test "a spreadsheet's mark, line endings, padding and accents are read together" with scenarios {
  rows = "Fran\u{e7}ais,\u{101},,p,\r\n,,,,\r\nB,a\u{304},,q,\r\nC,\u{100},,q,\r\n"
  with_program(() => {
    expect run_score_on("\u{feff}language,dog,,hand,\r\n{rows}", "((Franc\u{327}ais,B),C);\n")
      == CommandResult { stdout: "2\n" }
  })
}

test "a table may have bars, and a tree may come from another program" with scenarios {
  words_text = "language|dog|hand\nOld Norse|a|p\nK'iche'|b|q\nGothic|a|p\nLatin|b|p\nGreek|c|q\n"
  tree_text = "[my tree] (Old_Norse:0.1,Gothic:2e-1,('K''iche''',Latin,Greek)South:1);\n"
  with_program(() => {
    expect run_score_on(words_text, tree_text) == CommandResult { stdout: "4\n" }
  })
}

test "only a slash separates two words" with scenarios {
  rows = "Irish\tmadra, kwon\tmadra/kwon\nWelsh\tkwon\tkwon\nBreton\tkwon\tkwon\n"
  drawing = """
    1 change for 3 languages and 2 meanings, with 0 uncertain

    ┐
    │ dog: kwon
    │ hound: kwon
    ├── Irish
    │   dog: kwon > madra, kwon
    ├── Welsh
    └── Breton

    """
  with_program(() => {
    expect run_changes_on("language\tdog\thound\n{rows}", "(Breton,Welsh,Irish);\n")
      == CommandResult { stdout: drawing }
  })
}

test "a table with no header is refused, and doesn't lose its first language" with scenarios {
  words_text = """
    English,dog,pisk,hand
    Irish,madra,pisk,lam
    Welsh,kwon,pisk,lam
    German,kwon,pisk,hand
    """
  with_program(() => {
    expect run_search_on(words_text) == refusal(
      "t.csv: line 1: a header begins with language, doculect, taxon or an empty cell, not English"
    )
  })
}

test "a tree is only scored on a table with a header" with scenarios {
  with_program(() => {
    rows = "English,dog,hand\nGerman,kwon,hand\nWelsh,kwon,lam\n"
    expect run_score_on("Sprache,dog,hand\n{rows}", "((English,German),Welsh);\n") == refusal(
      "t.csv: line 1: a header begins with language, doculect, taxon or an empty cell, not Sprache"
    )

    with_tabs = " DOCULECT ,dog,hand\n{rows}Irish,madra,lam\n".replace(",", "\t")
    expect run_score_on(with_tabs, "((English,German),(Irish,Welsh));\n")
      == CommandResult { stdout: "3\n" }
  })
}

test "a header that's repeated lower down is refused" with scenarios {
  pasted = """
    language,dog,hand
    English,dog,hand
    German,kwon,hand
    Language,dog,hand
    Irish,madra,lam
    Welsh,kwon,lam
    """
  with_program(() => {
    expect_all_to_refuse(
      pasted,
      "line 4: Language begins a header, and only the first row can be one",
    )
  })
}

test "four ditto marks don't make a language vanish" with scenarios {
  typed = """
    language,dog,eye,two
    German,hund,auge,zwei
    Dutch,hund,",zwei
    Danish,",","
    Welsh,ci,llygad,dau
    Breton,ci,llygad,dau
    """
  words_text = typed.replace(",", each(",", "\t", ";"))
  with_program(() => expect_all_to_refuse(words_text, "line 3: a quote runs on into a later row"))
}

test "a header whose lines could each be a row is refused" with scenarios {
  words_text = "language,\"big,\nlarge\",\"fat, grease\"\nA,x,p\nB,x,p\n"
  with_program(() => expect_all_to_refuse(words_text, "line 1: a quote runs on into a later row"))
}

test "ditto marks that a spreadsheet saved aren't taken for related words" with scenarios {
  dittos = `,""""`.repeat(3)
  words_text = "language,a,b,c\nA,1,1,1\nB{dittos}\nC,2,2,2\nD{dittos}\nE,2,2,2\n"
  with_program(() => expect_all_to_refuse(words_text, not_a_word(3, "\"")))
}

test "other marks for an unknown word aren't taken for related words" with scenarios {
  mark = each("N/A", "??", "–")
  words_text = "language,a,b,c\nA,1,1,1\nB,1,{mark},{mark}\nC,2,{mark},{mark}\nD,2,2,2\nE,1,1,1\n"
  with_program(() => {
    expect_all_to_refuse(words_text, not_a_word(3, mark))
    expect_all_to_refuse("language,a,b\nA,1,1\nB,1,-\nC,2,2/–\nD,2,2\n", not_a_word(4, "2/–"))
  })
}

test "labels, names and headings that only look like such marks are read" with scenarios {
  rows = "A,a/n,NA,*kwon-\nB,n,NA,犬\nC,a,0,犬\nD,a/?,0,-\n"
  with_program(() => {
    expect run_score_on("language,N/A,\"big,\nlarge\",??\n{rows}", "((A,B),(C,D));\n")
      == CommandResult { stdout: "3\n" }
    expect run_score_on("language,dog\nN/A,x\n??,y\n", "(N/A,??);\n")
      == CommandResult { stdout: "1\n" }
  })
}
