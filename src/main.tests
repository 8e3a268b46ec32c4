// These tests run the real main on a simulated machine.
import random
import server/scenarios { CommandResult, run_command, write_file }
import ./samples

pub const four_rows = """
  language,hand,dog,water
  English,hand,dog,water
  French,manus,hound,aqua
  German,hand,hound,water
  Italian,manus,hound,?
  """

pub const best_of_four = "((English,German),(French,Italian));"
pub const repeated_row = "language,dog\nA,x\nA,y"

// The machine starts with no files.
pub fn with_program(scene: fn()) { scenarios.run(main, autostart: false, scene) }

// These three save the table as t.csv, the groups as g.csv and the tree as t.nwk.
pub fn run_search_on(
  words_text: Str,
  options: Str = "",
  groups_text: Str? = none,
) -> CommandResult {
  write_file("t.csv", words_text)
  var command = "search t.csv"
  if groups_text is some(text) {
    write_file("g.csv", text)
    command.add(" --groups g.csv")
  }

  run_command("{command} {options}".trim())
}

pub fn run_score_on(words_text: Str, tree_text: Str) -> CommandResult {
  write_file("t.csv", words_text)
  write_file("t.nwk", tree_text)
  run_command("score t.csv t.nwk")
}

pub fn run_changes_on(words_text: Str, tree_text: Str, options: Str = "") -> CommandResult {
  write_file("t.csv", words_text)
  write_file("t.nwk", tree_text)
  run_command("changes t.csv t.nwk {options}".trim())
}

pub fn refusal(message: Str) -> CommandResult {
  CommandResult { exit_code: 2, stderr: "famtree: {message}\n" }
}

test "a tree is scored" with scenarios {
  with_program(() => {
    expect run_score_on(four_rows, best_of_four) == CommandResult { stdout: "3\n" }
    expect run_score_on(four_rows, "((English,French),(German,Italian));")
      == CommandResult { stdout: "4\n" }
  })
}

// Only "hand" shows the branch, and 70% of resamples have it. With the default seed, 67 of 100 do.
test "a search prints the best tree, rooted at the outgroup" with scenarios {
  with_program(() => {
    expect run_search_on(four_rows, "--newick") == CommandResult {
      stdout: "(English,((French,Italian)67,German));\n",
      stderr: "3 changes for 4 languages and 3 meanings, with support from 100 resamples\n",
    }

    expect run_search_on(four_rows, "--outgroup Italian --threads 2 --newick").stdout
      == "(((English,German)67,French),Italian);\n"
    expect run_search_on(four_rows, "--outgroup Basque")
      == refusal("the outgroup Basque isn't a language or a fixed group")
  })
}

test "a number that's out of range is refused" with scenarios {
  with_program(() => {
    for option in [
      "--starts 0",
      "--resamples -1",
      "--threads 0",
      "--seed -1",
      "--seed 18446744073709551616",
    ] {
      expect run_search_on(four_rows, option).exit_code == 2
    }
  })
}

test "a fixed group stays together against the words, and no root may split it" with scenarios {
  groups_text = "Channel,English,French\nAll,Channel,German,Italian"
  with_program(() => {
    expect run_search_on(four_rows, "--newick", groups_text).stdout
      == "((English,French)Channel,(German,Italian))All;\n"
    expect run_search_on(four_rows, "--newick --outgroup German", groups_text).stdout
      == "(((English,French)Channel,Italian),German)All;\n"
    expect run_search_on(four_rows, "--newick --outgroup French", groups_text)
      == refusal("a root at French would split the fixed group Channel")
    expect run_search_on(four_rows, "--newick --outgroup All", groups_text)
      == refusal("the outgroup All has every language in it")
  })
}

test "a search draws its tree" with scenarios {
  drawing = """
    3 changes for 4 languages and 3 meanings, with support from 100 resamples

    ┐
    ├── English
    └─┐
      ├─┐ 67%
      │ ├── French
      │ └── Italian
      └── German

    """
  with_program(() => {
    expect run_search_on(four_rows) == CommandResult { stdout: drawing }
  })
}

test "more starts find a shorter tree in noise" {
  var rng = random.new(1)
  noise = samples.wordlist_of(30, samples.random_meanings(edit rng, 30, 40, 4))
  scores = [1, 20].map(starts => {
    options = SearchOptions { ..plain_options(), starts: Positive(starts), resamples: 0 }
    printed = results(noise, Groups.empty(30), options)
    parsimony.score(newick.parse(printed.output, noise), noise.meanings)
  })

  expect scores[1] < scores[0]
}

test "another seed draws other resamples for the same tree" {
  printed = results(wordlist.parse(four_rows), Groups.empty(4), SearchOptions {
    ..plain_options(),
    seed: 2,
  })

  expect printed.output.starts_with("(English,((French,Italian)")
  expect not printed.output.contains("67")
}

fn plain_options() -> SearchOptions {
  SearchOptions { groups: none, outgroup: none, newick: true, threads: none }
}

test "a group can't have a name that looks like support, but a language can" with scenarios {
  words_text = ",a,b\nDuala,1,1\n100,1,1\nLundu,2,2\nMbo,2,2\n"
  with_program(() => {
    expect run_search_on(words_text, "--newick", "100.0,Lundu,Mbo\n")
      == refusal("g.csv: line 1: a group can't be called 100.0, which would look like support")

    printed = run_search_on(words_text, "--newick", "A10,Lundu,Mbo\n")
    expect printed.exit_code == 0 and printed.stdout == "(Duala,(100,(Lundu,Mbo)A10));\n"
  })
}

const five_rows = """
  language,dog,hand
  English,dog,hand
  Irish,madra,lam
  Welsh,kwon,lam
  Swedish,kwon,hand
  Icelandic,kwon,hand
  """

fn with_two_files_of_groups(scene: fn()) {
  with_program(() => {
    write_file("a.csv", "Islands,English,Irish\n")
    write_file("b.csv", "Nordic,Swedish,Icelandic\n")
    scene()
  })
}

fn given_twice(option: Str) -> CommandResult {
  refusal("{option} can only be given once (see --help)")
}

test "a second --groups or --outgroup doesn't replace the first" with scenarios {
  with_two_files_of_groups(() => {
    expect run_search_on(five_rows, "--groups a.csv --groups b.csv") == given_twice("--groups")
    expect run_search_on(five_rows, "--outgroup=Irish --newick --outgroup Welsh")
      == given_twice("--outgroup")
  })
}

test "each group and outgroup that's given is obeyed, or else refused" (seed: u32) with scenarios {
  var rng = random.new(seed)

  // Each has an option, a value, and what the tree then has in it.
  choices = [
    ("--groups", "a.csv", "(English,Irish)Islands"),
    ("--groups", "b.csv", "(Swedish,Icelandic)Nordic"),
    ("--outgroup", "Welsh", ",Welsh);"),
    ("--seed", "2", ""),
    ("--starts", "3", ""),
  ]
  given = List.filled_by(rng.between(1, 4), _ => choices[rng.below(choices.size)])
  options = given.map(((option, value, _)) => option + ["=", " "][rng.below(2)] + value).join(" ")
  repeated = ["--groups", "--outgroup"].filter(option => given.count(one => one.0 == option) > 1)
  with_two_files_of_groups(() => {
    printed = run_search_on(five_rows, "--newick --resamples 0 {options}")
    if repeated.is_empty() {
      expect printed.exit_code == 0 and given.all(((_, _, part)) => printed.stdout.contains(part))
    } else {
      expect repeated.any(option => printed == given_twice(option))

      // The mistake comes before any in a file.
      expect run_search_on(repeated_row, options) == printed
      expect run_command("search missing.csv {options}") == printed
    }
  })
}

test "of any other option, the last value still counts" with scenarios {
  with_program(() => {
    first = "--seed 5 --starts 1 --resamples 7 --min-support 100 --threads 1 --newick"
    last = "--seed 2 --starts 3 --resamples 50 --min-support 10 --threads 2 --newick"
    printed = run_search_on(four_rows, "{first} {last}")
    expect printed.exit_code == 0 and printed == run_search_on(four_rows, last)
  })
}

test "a file or a name that looks like an option isn't a second one" with scenarios {
  with_program(() => {
    write_file("--outgroup", "language,dog\nA,x\nB,x\n--outgroup,x\n")
    printed = run_command("search --newick --outgroup=--outgroup -- --outgroup")
    expect printed.exit_code == 0 and printed.stdout == "((A,B),--outgroup);\n"
  })
}
