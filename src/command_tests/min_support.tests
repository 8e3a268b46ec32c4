// `search --min-support`, which leaves out the branches with little support.
import server/scenarios { CommandResult, run_command, write_file }
import ../main { four_rows, refusal, run_score_on, run_search_on, with_program }

const six_rows = """
  language,big,bird,dog,eat,fire,hand
  Greek,a,a,a,a,a,a
  Swedish,b,b,b,a,a,a
  French,a,a,a,b,b,b
  Danish,b,b,b,a,a,c
  Italian,a,a,a,b,b,b
  Norwegian,b,b,b,?,a,a
  """

const nine_rows = """
  language,big,bird,dog,eat,fire,hand
  Greek,a,a,a,a,a,a
  Swedish,b,b,b,a,a,a
  French,a,a,a,b,b,b
  Danish,b,b,b,a,a,a
  Italian,a,a,a,b,b,b
  Norwegian,b,b,b,a,a,a
  Faroese,b,b,b,a,a,a
  Icelandic,b,b,b,a,a,a
  Spanish,a,a,a,b,b,b
  """

test "a weak family's children become its parent's" with scenarios {
  drawing = """
    7 changes for 6 languages and 6 meanings, with support from 100 resamples

    ┐
    ├── Greek
    └─┐
      ├─┐ 99%
      │ ├── Swedish
      │ ├── Danish
      │ └── Norwegian
      └─┐ 99%
        ├── French
        └── Italian

    """
  with_program(() => {
    expect run_search_on(six_rows, "--min-support 50") == CommandResult { stdout: drawing }
  })
}

test "a branch with exactly the minimum support stays" with scenarios {
  with_program(() => {
    expect run_search_on(six_rows, "--min-support 99 --newick") == CommandResult {
      stdout: "(Greek,((Swedish,Danish,Norwegian)99,(French,Italian)99));\n",
      stderr: "7 changes for 6 languages and 6 meanings, with support from 100 resamples\n",
    }
  })
}

test "weak branches inside one another all go, and the root stays where it was" with scenarios {
  with_program(() => {
    expect run_search_on(nine_rows, "--outgroup French --min-support 1 --newick") == CommandResult {
      stdout: "(((Greek,(Swedish,Danish,Norwegian,Faroese,Icelandic)99)99,Italian,Spanish),French);\n",
      stderr: "6 changes for 9 languages and 6 meanings, with support from 100 resamples\n",
    }
  })
}

test "a fixed group shows no support, so it stays" with scenarios {
  drawing = """
    6 changes for 9 languages and 6 meanings, with support from 100 resamples

    ┐
    ├── Greek
    └─┐
      ├─┐ 99%
      │ ├── Swedish
      │ ├── Danish
      │ ├── Norwegian
      │ └─┐ Insular
      │   ├── Faroese
      │   └── Icelandic
      └─┐ 99%
        ├── French
        ├── Italian
        └── Spanish

    """
  with_program(() => {
    expect run_search_on(nine_rows, "--min-support 70", "Insular,Faroese,Icelandic\n")
      == CommandResult { stdout: drawing }
  })
}

test "the root's branch stays when all the others go" with scenarios {
  drawing = """
    1 change for 5 languages and 2 meanings, with support from 100 resamples

    ┐
    ├── Irish
    └─┐
      ├── Welsh
      ├── Breton
      ├── Cornish
      └── Manx

    """
  with_program(() => {
    words_text = "language,dog,moon\nIrish,a,a\nWelsh,a,a\nBreton,a,b\nCornish,a,a\nManx,a,a\n"
    expect run_search_on(words_text, "--min-support 100") == CommandResult { stdout: drawing }
  })
}

// Without their own ancestor, French and Italian each have to change to "manus".
test "the stated score is that of the printed tree, which may need more changes" with scenarios {
  with_program(() => {
    printed = run_search_on(four_rows, "--min-support 68 --newick")
    expect printed == CommandResult {
      stdout: "(English,(French,German,Italian));\n",
      stderr: "4 changes for 4 languages and 3 meanings, with support from 100 resamples\n",
    }

    expect run_search_on(four_rows, "--min-support 90 --newick") == printed
    expect run_score_on(four_rows, printed.stdout).stdout == "4\n"
    expect run_search_on(four_rows, "--min-support 68").stdout.starts_with(printed.stderr)
    expect run_search_on(four_rows, "--min-support 67") == run_search_on(four_rows)
  })
}

test "without resamples, the minimum support can only be 0" with scenarios {
  with_program(() => {
    expect run_search_on(six_rows, "--resamples 0 --min-support 0 --newick") == CommandResult {
      stdout: "(Greek,(((Swedish,Danish),Norwegian),(French,Italian)));\n",
      stderr: "7 changes for 6 languages and 6 meanings\n",
    }

    expect run_search_on(six_rows, "--min-support {each(1, 50)} --resamples 0")
      == refusal("--min-support has no support to go by with --resamples 0 (see --help)")
  })
}

test "a minimum support that isn't a whole number from 0 to 100 is refused" with scenarios {
  with_program(() => {
    write_file("t.csv", four_rows)
    for value in ["101", "-1", "50.5", "50%", "half", "18446744073709551616", "''", ""] {
      for file in ["t.csv", "missing.csv"] {
        refused = run_command("search {file} --min-support {value}".trim())
        expect refused.exit_code == 2 and refused.stdout == ""
        expect refused.stderr.contains("--min-support")
      }
    }
  })
}
