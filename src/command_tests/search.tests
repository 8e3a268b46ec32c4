// The tree that `search` prints, with its root and its fixed groups.
import server/scenarios { CommandResult }
import ../main { four_rows, refusal, run_search_on, with_program }

test "a search draws its tree" with scenarios {
  drawing = """
    3 changes for 4 languages and 3 meanings, with support from 100 resamples

    ┐
    ├── English
    └─┐
      ├─┐ 67%
      │ ├── French
      │ └── Italian
      └── German

    """
  with_program(() => {
    expect run_search_on(four_rows) == CommandResult { stdout: drawing }
  })
}

// Only "hand" shows the branch, and 70% of resamples have it. With the default seed, 67 of 100 do.
test "a search prints the best tree, rooted at the outgroup" with scenarios {
  with_program(() => {
    expect run_search_on(four_rows, "--newick") == CommandResult {
      stdout: "(English,((French,Italian)67,German));\n",
      stderr: "3 changes for 4 languages and 3 meanings, with support from 100 resamples\n",
    }

    expect run_search_on(four_rows, "--outgroup Italian --threads 2 --newick").stdout
      == "(((English,German)67,French),Italian);\n"
    expect run_search_on(four_rows, "--outgroup Basque")
      == refusal("the outgroup Basque isn't a language or a fixed group")
  })
}

test "a fixed group stays together against the words, and no root may split it" with scenarios {
  groups_text = "Channel,English,French\nAll,Channel,German,Italian"
  with_program(() => {
    expect run_search_on(four_rows, "--newick", groups_text).stdout
      == "((English,French)Channel,(German,Italian))All;\n"
    expect run_search_on(four_rows, "--newick --outgroup German", groups_text).stdout
      == "(((English,French)Channel,Italian),German)All;\n"
    expect run_search_on(four_rows, "--newick --outgroup French", groups_text)
      == refusal("a root at French would split the fixed group Channel")
    expect run_search_on(four_rows, "--newick --outgroup All", groups_text)
      == refusal("the outgroup All has every language in it")
  })
}

const germanic_and_celtic = """
  language,dog,hand,two
  Swedish,hund,hand,tva
  Irish,madra,lam,do
  German,hund,hand,zwei
  Danish,hund,hand,tva
  Welsh,ci,lam,do
  """

test "by default, the root is above the first row's largest group" with scenarios {
  groups_text = "Nordic;Swedish;Danish\nGermanic;Nordic;German\n"
  drawing = """
    5 changes for 5 languages and 3 meanings, with support from 100 resamples

    ┐
    ├─┐ Germanic
    │ ├─┐ Nordic
    │ │ ├── Swedish
    │ │ └── Danish
    │ └── German
    └─┐
      ├── Irish
      └── Welsh

    """
  with_program(() => {
    expect run_search_on(germanic_and_celtic, "", groups_text) == CommandResult { stdout: drawing }
    expect run_search_on(germanic_and_celtic, "--outgroup Nordic", groups_text)
      == refusal("a root at Nordic would split the fixed group Germanic")
  })
}

test "groups that overlap are refused" with scenarios {
  with_program(() => {
    expect run_search_on(germanic_and_celtic, "", "Nordic,Swedish,Danish\nBaltic,Danish,German\n")
      == refusal("g.csv: line 2: Baltic overlaps Nordic, and neither is inside the other")
  })
}

test "a group can't have a name that looks like support, but a language can" with scenarios {
  words_text = ",a,b\nDuala,1,1\n100,1,1\nLundu,2,2\nMbo,2,2\n"
  with_program(() => {
    expect run_search_on(words_text, "--newick", "100.0,Lundu,Mbo\n")
      == refusal("g.csv: line 1: a group can't be called 100.0, which would look like support")

    printed = run_search_on(words_text, "--newick", "A10,Lundu,Mbo\n")
    expect printed.exit_code == 0 and printed.stdout == "(Duala,(100,(Lundu,Mbo)A10));\n"
  })
}
